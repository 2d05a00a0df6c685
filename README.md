# Curds and Whey

A pot of milk, cut open so that you can see its specks of protein and golden beads of fat. It's written in Stet, and drawn in the browser by WebGPU.

A beginning cheesemaker works through six recipes, a minute or so each, until you touch the pot, pick a tool or turn the dial. In the sixth she cooks the curd.

- **Drip** (D) rennet in, and **stir** (S). Specks that meet it turn sticky, and join into a web that traps the fat. When the web reaches from wall to wall the pot is set, and a chain that spans it lights up blue. Stirring after that tears it.
- **Cut** (C) when you think it's firm. The pieces tighten, weep whey and sink. Cut early, and the fat slips out and floats to the top.
- **Heat** (+ and -) is the dial, from 20 to 60 °C. The flame is tall while the pot warms and out while it cools, and there's steam above 40. Warm milk sets sooner, cool milk can't knit, and scalding kills rennet, which turns gray. Cooking dries cut curd, but too much heat costs fat.
- **Lift** (L) the curd with the sieve to see your yield. When you cut, how finely, how hot it got and how long you waited decide which of five cheeses it is.
- **Fresh milk** (F) begins again, and a cheese that has been weighed goes on the shelf. **Watch** (W) gives her the tools and a fresh pot, or stops her if she's at work.

The notebook leaves each heading up for at least two seconds, so that you can read it, unless you lift, begin again, or the web stops spanning the pot.

A letter's key is pressed without Shift. + and - work whether or not it takes Shift to type them, and repeat while they're held. With Ctrl or ⌘ they're left to the browser, which zooms by them.

```
stet run                # serves it at http://127.0.0.1:8080
stet prove --thorough   # proves the claims
stet test --thorough    # runs the tests, some of them in Chromium
```

## Open questions

- **Should a set's heading stay up after its web has broken?** It doesn't, since SPEC.md says that the pot is declared set only when one web reaches from wall to wall. So a set that's stirred apart can still be headed so for a single frame, though the "Broken curd" after it gets its two seconds. The cheesemaker's "Set, and partly cut" lasts under half a second, as it did before.
- **May "Knitting" stay up over a pot that has just set?** It does, for what's left of its two seconds, since news of a new set may come late. That's the one exception to the rule that it's never said of a pot that's past knitting.

## Limits

- Fresh milk and Watch empty the pot without asking first.
- A reload clears the shelf and the list of batches.
- The tools need a pointer. The keys pick one, but can't drip, stir or cut with it.
- Two fingers on the dial itself are left to the browser.
- After a mouse's release is lost, the dial waits for the mouse to move over the picture.

## The rules that it keeps

Lengths here are in units of about the gap between two specks, and the pot is 66 wide. Times are the pot's own, which has 60 ticks to a second, and slows down if the page gets fewer than 15 frames.

**Protein and fat add up.** It's proved that, whatever is done to a pot, its curd and whey together hold 330 g of protein and 360 g of fat. Each speck and bead is counted once, at a weight that never changes, and those are the figures that the notebook is given. It's also proved that the curd's fat is just the beads that are trapped, and that nothing changes sides once the sieve has drained. It's only tested that a piece of twelve or more specks is curd, that a trapped bead is really in the curd, that the sieve lifts out just those, and that the page shows the figures. The water in the curd is an estimate, and is outside this rule.

**The pot is set only when one web reaches from wall to wall.** It's proved that the pot is only reported as set, under any of its three headings, while an unbroken chain of bonds joins a speck that touches one wall with a speck that touches the other, both under the rim, at the places that are given to the picture. It's also proved that every sixth tick searches for a chain between specks that cling to the walls, and finds one if there is one. So such a web is found and lit within a tenth of a second, though one that comes and goes between two searches is missed. Its heading may wait up to two seconds for the last one to be read. A set is only withdrawn when no such chain is left, and the sieve takes the web off the walls.

The proof of touching takes the walls to be straight. It's only tested that a clinging speck isn't sunk in a rounded corner, that a stirred pot does set, and that the page lights the chain and shows the heading.

**The notebook doesn't tell you to wait for a pot that's past knitting.** Nobody can tell for sure whether a pot will set, so the rule is a simple one. A pot is past knitting if it has been set at any time in this batch, however briefly, or if at least 95% of its protein has been in the curd for the last ten seconds. The notebook never says "Knitting" or "Turning sticky" of such a pot, except while that heading is being left up and the pot is set. It says "Cut and weeping" if the knife has broken a bond in this batch, and otherwise "Broken curd", which you can cut or lift as it is. If a web does span the pot later, it's called set. Fresh milk and Watch begin with none of this remembered.

It's proved that Fresh milk and Watch bring a pot that remembers nothing, that each tick and each stroke keep its record of those three facts right, that dripping, stirring and lifting leave the record alone, and that the stage that's reported follows from it as above, until the sieve goes in. It's only tested that the page shows the stage's words.

**Nor does it have you wait for a pot that's nicked, or short of rennet.** A set pot is "Set, and partly cut" if the knife has broken a bond in this batch, whatever its grip, and you're told to draw the knife right through. While a pot is "Turning sticky" or "Knitting", drops are left, and the latest was forty seconds ago or more, the advice is "It's slow to set. Drip in more rennet.", unless there's a warning of the heat, as below.

It's proved that just those pots are reported as partly cut or slow to set, and that the time of the latest drop is set by each drop and by nothing else. The words on the page are only tested.

**The knife breaks only the bonds that it crosses.** Each move of a pressed knife is a straight stroke. The tip cuts along it once, at the next tick, even if the knife has been let go by then. While the knife is pressed, its tip also cuts any bond that drifts over it. The first pointer to come down keeps the tool until it's lifted or canceled, and one that comes down meanwhile doesn't drip, stir or cut until it comes down afresh. The buttons ignore other pointers meanwhile too, but not the keyboard. If a release is lost, the pointer's next press is a new one, and a move with no button down lets go.

It's proved that:

- while one pointer has the tool, no other on the pot can take it, move it or let it go.
- each move of a pressed knife makes one stroke, from where the hand was to where it is, and nothing else makes any. So the knife cuts nothing on its way to a new press.
- the knife breaks exactly the bonds that a stroke crosses or that drift over its pressed tip, or none once the sieve is in.
- a knife that's been let go breaks nothing after the tick that cuts its last move.
- two segments that count as crossing have a point in common, and two that meet at an angle, away from their ends, do count.
- a bond only counts as drifting over the tip if it has moved, and the tip is inside the box round its old and new places.
- places are rounded for this by less than two thousandths of a unit. That holds out to 10,000 units, beyond which a stroke would be bent.

It's only tested that the page passes each pointer's events on, at the place in the pot that's under it, that it notices a lost release, that the buttons ignore a second pointer, and that the bonds which count as drifting over the tip are just those that do. Tests also check that a knife drawn right through, at any of four paces, leaves no strand across its cut. They set the bonds that whole drags break beside their paths, and put two fingers on the page.

**A cut stays cut.** While the knife is pressed, two specks can't join if its tip has gone between them and hasn't come back between them, however far they've drifted since. Other specks go on joining. So one drag from above the rim to below the floor leaves the pot not set, and two pieces that both have cut faces don't join again. A cut that's let go halfway may still knit up. One within about three units of a wall at most shaves the web off it, and if the web clings there again, the pot is called set.

The knife keeps a record of which specks it has parted. It's proved that no bond forms between two that the record says are parted, and that there's a record just while the knife is pressed. It's also proved that a new record parts nothing, and that a move of the tip or of the specks changes it for just those pairs whose line meets the tip, unless an end of the stroke or of the line is exactly in line with the other. It's only tested that the hand gives the record every move since the press, that other specks go on joining, and that a pot which is cut right through, in up to ten seconds, isn't set then or five seconds later.

**Apart from the knife, a bond only breaks if it's overstretched.** It's proved that in each tick, whoever has the tools, a bond only goes if the knife crosses it or it tears. It never tears unless it's at least 0.85 longer than when it formed, and until the sieve is in, it always does if it's more than 5 longer. That's its length as it's pulled, partway through the tick, and it's only tested that it also looks stretched as it's drawn. It's proved that no bond forms or breaks once the sieve is in, and that the sieve stays in until there's fresh milk.

**The pot follows the dial.** It stays from 20 to 60 °C, and moves only toward the dial, warming a degree a second or cooling half a degree. Every rule about heat goes by the notebook's figure, which is rounded down. Fresh milk and Watch bring both to 32, and a batch that's left there turns out as it did before there was a dial. Turning the dial takes over from the cheesemaker, but leaves a visitor's tool alone. While a pointer has the tool, no other can take hold of the dial, though the keyboard still works it. Once the sieve is in, the dial does nothing, the temperature holds, and the curd drains as it would at 32.

It's proved that the pot keeps to that range and those rates, that only a tick moves it, that it never passes the dial, and that the notebook is given its figure rounded down. It's also proved that fresh milk is at 32, that a turn of the dial stops the cheesemaker and leaves a visitor's hand just as it was, and that neither the dial nor the temperature changes once the sieve is in. The slider, its keys, its ignoring a second pointer, and the draining are only tested. So is a batch at 32: a test holds the first five recipes to their old yields, and to the old places of their specks.

**Dead rennet never works again.** At 50 or more, all the rennet in the milk dies, and so does the whole of any drop that lands. Specks keep their stickiness and go on joining, but get no stickier until live rennet from a later drop meets them. A drop that's still in the air is alive.

It's proved that at 50 or more no speck gets stickier, the milk has no live rennet, and the specks forget the rennet that they've met. It's also proved that none gets stickier after that until there's live rennet in the milk, and that there's none until there's another live drop. It's only tested that dead rennet stays dead beside a later drop, that such a drop only works on the specks that it meets, and that it does work.

**Heat changes the curd.** Specks turn sticky faster in warmer milk, up to 49. Below 25 no bond forms, and old ones stay. Above 32, cut curd tightens faster and farther in, and it doesn't swell again as it cools. Heat doesn't dry uncut curd. Above 40, the grip on fat falls instead of growing, and the fat slips out as it always does, when the curd tightens or is lifted. So an uncut pot that has lost its grip keeps its fat until then.

It's proved that no bond forms below 25. The rest is only tested.

**The notebook warns of the heat.** Milk that has had no live rennet is "Warm milk", or "Cool milk" below 25, or "Hot milk" from 50. The first of these that applies replaces the advice, even "It's slow to set":

1. Milk, sticky or knitting, at 50 or more: it's hot enough to kill rennet.
2. Those stages, below 25: it's too cool to knit.
3. Those stages, when drops were given and all have died: the heat killed the rennet, and you're told to drip in more if there's any left.
4. "Set, but soft" or "Set and firm", above 40: the heat is loosening the fat.

A Lean tomme is blamed on the heat if its pot went above 40, and the list of batches gives each one's highest temperature.

It's proved that those four warnings are reported in just those cases, and that milk is called cool or hot at just those temperatures. It's only tested that the page shows their words in place of the advice, and what it says of a weighed cheese's heat.

**A heading stays up for two seconds.** The rules above say which heading and advice are reported, as those that fit the pot. Once a heading appears, it's left up for at least two seconds. Then the one that fits at that moment is shown, and any that came and went meanwhile are skipped. If that's the same heading, it doesn't start another two seconds. So a heading that no longer fits is gone within two seconds, and news of the heat, the rennet, a nick or a new set may be that late. While a heading fits, its advice changes at once, and while it's only being left up, it keeps the advice that it last had. The figures, the bars, the buttons and the picture never wait for it.

In three cases the heading that fits appears at once, and starts its own two seconds:

- There's a lift or a new pot, whether it's a visitor's or the cheesemaker's.
- The heading calls the pot set, and no web spans it any more.
- The heading is "Turning sticky" or "Knitting", and the pot is past knitting and isn't set.

It's proved that, each time the heading is brought up to date, it changes in just those cases or once its two seconds are over, that nothing else restarts them, and that it keeps or changes the report behind its advice as above. It's also proved that a heading which is left up is less than two seconds old and belongs to this pot, never calls it set without a chain from wall to wall, and never says "Knitting" or "Turning sticky" of a pot that's past knitting and isn't set. It's only tested that the page does this at every frame and shows the words, and that the figures and buttons don't wait.

The proofs are about calls that return, so they don't rule out a panic. They stop at the values that are given to the page and the GPU, and no rule is left to a check at run time. Everything else is only tested, or only looked at. Tests cover the currents, the spread of rennet, which specks join, tightening, the loss of fat from an early cut, each recipe, and batches that are handled at random, at 32 and at other heats. Page tests make a batch by hand on a software GPU, stir another apart, heat and chill a third, look for each kind of thing in the picture, and read the notebook. They also type each key that a tooltip offers, and measure the picture and the table of batches in windows of many sizes. It hasn't been run on a real GPU or a real touch screen.

## The code

It's all in site/src. The world moves on the CPU, and the GPU draws it, with no images or meshes.

- rules/ has the ledger, the web, the search, the knife's geometry and its wake, in whole numbers, with their proofs.
- pot/ has the motion and the heat. Start with pot.stet, whose claims hold of every pot.
- scene/ has the shaders. Start with scene.stet.
- dairy.stet joins the pot to the hand and the cheesemaker, and session.stet runs it. pointers.stet chooses among fingers, heading.stet leaves each heading up, and app.stet and notebook.stet are the page.

The page uses Stet's look, icons, tooltips, shortcuts and data table. The dial is the browser's own slider, since Stet's has two thumbs. The page leaves out dialogs and toasts, which might have announced the set and the yield, because they'd cover the pot or the notebook just when there's most to see.
