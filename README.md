# Curds and Whey

A pot of milk, cut open so that you can see its specks of protein and golden beads of fat. It's written in Stet, and drawn in the browser by WebGPU.

A beginning cheesemaker works through five recipes, a minute or so each, until you touch the pot or pick a tool.

- **Drip** (D) rennet in, and **stir** (S). Specks that meet it turn sticky, and join into a web that traps the fat. When the web reaches from wall to wall the pot is set, and a chain that spans it lights up blue. Stirring after that tears it.
- **Cut** (C) when you think it's firm. The pieces tighten, weep whey and sink. Cut early, and the fat slips out and floats to the top.
- **Lift** (L) the curd with the sieve to see your yield. When you cut, how finely, and how long you waited decide which of five cheeses it is.
- **Fresh milk** (F) begins again, and a cheese that has been weighed goes on the shelf. **Watch** (W) gives her the tools and a fresh pot.

```
stet run                # serves it at http://127.0.0.1:8080
stet prove --thorough   # proves the claims
stet test --thorough    # runs the tests, some of them in Chromium
```

## The rules that it keeps

**Protein and fat add up.** It's proved that, whatever is done to a pot, its curd and whey together hold 330 g of protein and 360 g of fat. Each figure is the weight of the specks or beads that are counted there, and those are the figures that the notebook is given. Which side a speck or a bead is counted on is only tested: a piece of twelve or more specks is curd, as is the fat that it holds, and the sieve lifts out just those. The water in the curd is an estimate, and is outside this rule.

**The pot is set only when one web reaches from wall to wall.** It's proved that the pot is only reported as set while an unbroken chain of bonds joins a speck that clings to one wall with a speck that clings to the other, and that a search finds such a chain if there is one. The search runs ten times a second, so a new set can be reported a moment late. It's only tested that the notebook names a new stage at once, that a clinging speck really touches its wall, and that a stirred pot does set.

**The notebook doesn't tell you to wait for a pot that's past knitting.** Nobody can tell for sure whether a pot will set, so the rule is a simple one. A pot is past knitting if it has been set at any time in this batch, however briefly, or if at least 95% of its protein has been in the curd for the last ten seconds. The notebook never says "Knitting" or "Turning sticky" of such a pot. It says "Cut and weeping" if the knife has broken a bond in this batch, and otherwise "Broken curd", which you can cut or lift as it is. If a web does span the pot later, it's called set. Fresh milk and Watch begin with none of this remembered.

It's proved that a new pot remembers nothing, that each tick and each stroke keep its record of those three facts right, and that the stage that's reported follows from them as above, until the sieve goes in. It's only tested that the other tools leave that record alone, that Fresh milk and Watch bring a new pot, and that the page shows the stage's words.

**The knife breaks only the bonds that it crosses.** It's proved that a stroke removes exactly the bonds that it crosses, or none once the sieve is in. Two segments that count as crossing are proved to have a point in common, and two that meet at an angle, away from their ends, are proved to count. Places are first rounded, to about a thousandth of the gap between two specks. That step, and turning the pointer's moves into strokes, are only tested.

The proofs are about calls that return, so they don't rule out a panic. Everything else is only tested, or only looked at. Tests cover the currents, the spread of rennet, tearing, tightening, the loss of fat from an early cut, each recipe, and batches that are handled at random. Page tests make a batch by hand on a software GPU, stir another apart, look for each kind of thing in the picture, and read the notebook. It hasn't been run on a real GPU.

## The code

It's all in site/src. The world moves on the CPU, and the GPU draws it, with no images or meshes.

- rules/ has the ledger, the web, the search and the knife's geometry, in whole numbers, with their proofs.
- pot/ has the motion. Start with pot.stet.
- scene/ has the shaders. Start with scene.stet.
- dairy.stet joins the pot to the hand and the cheesemaker, session.stet runs it, and app.stet and notebook.stet are the page.

The page uses Stet's look, icons, tooltips, shortcuts and data table. It leaves out dialogs and toasts, which might have announced the set and the yield, because they'd cover the pot or the notebook just when there's most to see.
