# Curds and Whey

A pot of milk, cut open so that you can see its specks of protein and golden beads of fat. It's written in Stet, and drawn in the browser by WebGPU.

A beginning cheesemaker works through six recipes, a minute or so each, until you touch the pot, pick a tool or turn the dial. In the sixth she cooks the curd.

- **Drip** (D) rennet in, and **stir** (S). Specks that meet it turn sticky, and join into a web that traps the fat. When the web reaches from wall to wall the pot is set, and a chain that spans it lights up blue. Stirring after that tears it.
- **Cut** (C) when you think it's firm. The pieces tighten, weep whey and sink. Cut early, and the fat slips out and floats to the top.
- **Heat** (+ and -) is the dial, from 20 to 60 °C. The flame is tall while the pot warms and out while it cools, and there's steam above 40. Warm milk sets sooner, cool milk can't knit, and scalding kills rennet, which turns gray. Cooking dries cut curd, but too much heat costs fat.
- **Lift** (L) the curd with the sieve to see your yield. When you cut, how finely, how hot it got and how long you waited decide which of five cheeses it is.
- **Fresh milk** (F) begins again, and a cheese that has been weighed goes on the shelf. **Watch** (W) gives her the tools and a fresh pot, or stops her if she's at work.

The notebook leaves each heading up for at least two seconds, so that you can read it, unless you lift, begin again, or the web stops spanning the pot.

A button's tooltip opens above it, clear of the dial, and a press goes through it to the pot. In a window too short for that, it isn't shown.

A letter's key is pressed without Shift. + and - work whether or not it takes Shift to type them, and repeat while they're held. With Ctrl or ⌘ they're left to the browser, which zooms by them.

```
stet run                # serves it at http://127.0.0.1:8080
stet prove --thorough   # proves the claims
stet test --thorough    # runs the tests, some of them in Chromium
```

## Limits

- Fresh milk and Watch empty the pot without asking first. A cheese that's still draining is lost, and gets no row.
- A reload clears the shelf and the list of batches.
- A weighed cheese's remark names only the likeliest cause. Heat gets the blame for a Lean tomme even if the milk had cooled before it curdled. A young web gets it even if half the milk never curdled. A firm pot that's cut very small is Crumbs, and you're told to stir in rennet and wait for the set.
- Rennet that's all dripped at one side, and not stirred, may take four minutes or more to set the pot. You're told to let it rest, though a stir would be quicker.
- In a pot that's stirred for long, "Set, but soft" may only flash by. The "Broken curd" that follows says that it may never set, though it often sets again within seconds.
- In a web that the spoon has torn, the flame's current may push a loose flap a little above the milk. The pot stays set, and loses nothing by it.
- The tools need a pointer. The keys pick one, but can't drip, stir or cut with it.
- A tool stays pressed until the last of the mouse's buttons is up.
- Two fingers on the dial itself are left to the browser. A finger that's already on the dial goes on turning it while another has the tool.
- After a mouse's release is lost, the dial waits for the mouse to move over the picture.
- In a short, wide window, such as 1400 by 400, the tools hide the flame.
- In a high-contrast theme both bars vanish, though their figures remain.

## The rules that it keeps

Lengths here are in units of about the gap between two specks, and the pot is 66 wide. Times are the pot's own, which has 60 ticks to a second, and slows down if the page gets fewer than 15 frames a second.

Three gaps apply to all the proofs below:

- **They stop short of the page.** It's only tested that the page shows the right figures, words and picture, and that it passes on what the pointers, the keys and the slider do.
- **They don't cover every choice of heading.** It's only tested that the notebook chooses rightly between a soft set and a firm one, and between "Lifting" and "Weighed". So is its choice among milk, "Turning sticky", "Knitting" and "Cut and weeping" while a pot may still set. The proofs about advice take those choices as given.
- **They don't rule out a panic,** since they're about calls that return. No rule is left to a check at run time.

**Protein and fat add up.** It's proved that, whatever is done to a pot, the notebook's figures for the curd and the whey add up to 330 g of protein and 360 g of fat. Each speck and bead is counted once, at a weight that never changes. It's also proved that the curd's fat is just the beads that are trapped, and that nothing changes sides once the sieve has drained.

It's only tested that a piece of twelve or more specks is curd, that a trapped bead is really in the curd, and that the sieve lifts out just those. The water in the curd is an estimate, and is outside this rule.

**The pot is set only when one web reaches from wall to wall.** It's proved that none of the three "Set" headings is given unless an unbroken chain of bonds runs from a speck that touches one wall to a speck that touches the other, both under the rim.

Touching isn't enough for a set, though. The chain's ends have to cling to the walls, and a speck doesn't cling if it has tightened or is less than half sticky. It's proved that a chain which clings to both walls for a tenth of a second is found, and that the pot then stays set until no such chain is left. The sieve takes the web off the walls.

The proof takes the walls to be straight. It's only tested that a clinging speck isn't sunk in a rounded corner, and that a stirred pot does set.

**A firm, uncut pot can be left alone, at any heat.** It stays set, in the milk and just as moist, and keeps its fat. A speck that clings to a wall only slides along it in a current of half a unit a second or more, which in a firm pot takes a spoon.

It's proved that, in any slower current, a tick leaves a speck that goes on clinging at the same height. It's only tested that the flame's currents are that slow, and that a pot which is left for up to ten minutes stays set, in the milk, and with all its fat.

**The notebook doesn't tell you to wait for a pot that's past knitting.** Nobody can tell for sure whether a pot will set, so the rule is a simple one. A pot is past knitting if it has been set at any time in this batch, however briefly, or if at least 95% of its protein has been in the curd for the last ten seconds. While such a pot isn't set, the notebook never says "Knitting" or "Turning sticky". It says "Cut and weeping" if the knife has broken a bond in this batch, and otherwise "Broken curd", which you can cut or lift as it is. If a web does span the pot later, it's called set. Fresh milk and Watch begin with none of this remembered.

It's proved that the pot remembers those facts rightly, and that its heading follows from them like this until the sieve goes in.

**Nor does it have you wait for a pot that's short of rennet.** A pot that's "Turning sticky" or "Knitting" gets the advice "It's slow to set. Drip in more rennet." if drops are left and the latest was forty seconds ago or more.

It's proved that just those pots count as slow to set, and that only a new drop restarts the forty seconds.

**A nicked pot is only told to wait while it may grow firmer.** A set pot is "Set, and partly cut" if the knife has broken a bond in this batch, whatever its grip. While the grip reads below 80% and the first such bond broke less than thirty seconds ago, you're told to wait a little before you cut on. Otherwise you're told to draw the knife right through.

It's proved that just those pots count as partly cut, or as ones that may grow firmer. It's also proved that a second nick doesn't restart the thirty seconds, and that a new pot begins without them.

**The knife breaks only the bonds that it crosses.** Each move of a pressed knife is a straight stroke. The tip cuts along it once, at the next tick, even if the knife has been let go by then. While the knife is pressed, its tip also cuts any bond that drifts over it.

It's proved that:

- each move of a pressed knife makes one stroke, from where the hand was to where it is, and nothing else makes any. So the knife cuts nothing on its way to a new press.
- the knife breaks exactly the bonds that count as crossing a stroke or as drifting over its pressed tip, or none once the sieve is in.
- a knife that's been let go breaks nothing after the tick that cuts its last move.
- a stroke and a bond only count as crossing if they meet, and always do if they meet at an angle, away from their ends.
- places are rounded for this by less than two thousandths of a unit. That holds out to 10,000 units, beyond which a stroke would be bent.

Less is proved of drifting: the bond must have moved, and the tip must be inside the box round its old and new places. It's only tested that just the right bonds count, and that a knife drawn right through, at any of four paces, leaves no strand across its cut.

**The first pointer to come down keeps the tool** until it's lifted or canceled. One that comes down meanwhile doesn't drip, stir or cut until it comes down afresh. The buttons and the dial ignore other pointers' presses meanwhile too, but not the keyboard. If a release is lost, the pointer's next press is a new one, and a move with no button down lets go.

It's proved that no other pointer on the pot can take the tool, move it or let it go. The buttons, the dial and lost releases are only tested.

**A cut stays cut.** While the knife is pressed, two specks can't join if its tip has gone between them and hasn't come back between them, however far they've drifted since. Other specks go on joining. Two pieces that both have cut faces don't join again. So one drag through a set pot, from above the rim to below the floor, leaves it not set. A cut that's let go halfway may still knit up. One within about three units of a wall may only shave the web off it, and if the web clings there again, the pot is called set.

Only part of this is proved. While it's pressed, the knife keeps a record of which specks it has parted, and it's proved that no bond forms between those. It's also proved that the record starts empty, and takes in each move that it's given rightly, unless the tip and the two specks, or a speck and a stroke, are exactly in line. It's only tested that the record is given every move, that other specks go on joining, and that cut pieces stay apart. So is the result: a pot that's cut right through, in up to ten seconds, isn't set then or five seconds later.

**Apart from the knife, a bond only breaks if it's overstretched.** It's proved that a bond only goes if the knife crosses it or it tears, whoever has the tools. It never tears unless it's stretched by at least 0.85, and until the sieve is in, it always does if it's stretched by more than 5. It's also proved that no bond forms or breaks once the sieve is in, and that the sieve stays in until there's fresh milk.

The stretch is measured partway through a tick, from the length that was noted when the bond formed. It isn't proved that this length was noted rightly, and it's only tested that a bond which tears also looks stretched as it's drawn.

**The pot follows the dial.** It stays from 20 to 60 °C, and moves only toward the dial, warming a degree a second or cooling half a degree. Every rule about heat goes by the notebook's figure, which is rounded down. Fresh milk and Watch bring the pot and the dial to 32. Turning the dial takes over from the cheesemaker, but leaves a visitor's tool alone. Once the sieve is in, the dial does nothing, the temperature holds, and the curd drains as it would at 32.

It's proved that the pot keeps to that range and those rates, never passes the dial, and starts at 32, and that the notebook's figure is rounded down. It's also proved that a turn of the dial stops the cheesemaker and leaves a visitor's hand as it was, and that neither the dial nor the temperature changes once the sieve is in. The draining is only tested. A test also pins the yields and the specks' places of the first five recipes, which stay at 32.

**Dead rennet never works again.** At 50 or more, all the rennet in the milk dies, and so does the whole of any drop that lands. Specks keep their stickiness and go on joining, but get no stickier until live rennet from a later drop meets them. A drop that's still in the air is alive.

It's proved that at 50 or more the milk has no live rennet and no speck gets stickier, and that none does afterward until a live drop lands. It's only tested that dead rennet stays dead beside a later drop, that such a drop only works on the specks that it meets, and that it does work.

**Heat changes the curd.** Specks turn sticky faster in warmer milk, up to 49. Below 25 no bond forms, and old ones stay. Above 32, cut curd tightens faster and farther in, and it doesn't swell again as it cools. Heat doesn't dry uncut curd. Above 40, the grip on fat falls instead of growing, and the fat slips out as it always does, when the curd tightens or is lifted. So an uncut pot that has lost its grip keeps its fat until then.

It's proved that no bond forms below 25, and the rule below covers uncut curd. The rest is only tested.

**Curd never tightens or dries until the knife has broken a bond or the sieve is in.** The spoon may tear it, and a piece of under twelve specks then goes back to the whey with any fat that it held.

It's proved that until then no speck tightens and no bead is squeezed out, whatever the tools and the dial do. It's only tested that the moisture figure follows from how tight the specks are.

**The notebook warns of the heat.** Milk that has had no live rennet is "Warm milk", or "Cool milk" below 25, or "Hot milk" from 50. The first of these warnings that applies replaces any other advice, in the cheesemaker's pot too:

1. Milk, "Turning sticky" or "Knitting", at 50 or more: it's hot enough to kill rennet.
2. Those headings, below 25: it's too cool to knit.
3. Those headings, when drops were given and all have died: the heat killed the rennet, and you're told to drip in more if there's any left.
4. Any of the three "Set" headings or "Broken curd", above 40: the heat is loosening the fat.
5. "Cut and weeping", above 40: the heat dries the pieces but loosens their fat, so lift them soon or turn it down to 40.

A Lean tomme is blamed on the heat if its pot went above 40, and the list of batches gives each one's highest temperature.

It's proved that those five warnings apply in just those cases, and that a pot which is headed as milk is called cool or hot at just those temperatures. It's also proved that, above 40 and until it's lifted, a pot that's set, broken or called cut has a warning, unless its heading appeared less than two seconds ago. What's said of a weighed cheese's heat is only tested.

**A heading stays up for two seconds.** The rules above say which heading and advice fit the pot. Once a heading appears, it's left up for at least two seconds. Then the one that fits at that moment is shown, and any that came and went meanwhile are skipped. If that's the same heading, it doesn't start another two seconds. So a heading that no longer fits is gone within two seconds, and news of the heat, the rennet, a nick or a new set may be that late. While a heading fits, its advice changes at once, and while it's only being left up, it keeps the advice that it last had. The figures, the bars, the buttons and the picture never wait for it.

In three cases the heading that fits appears at once, and starts its own two seconds:

- There's a lift or a new pot, whether it's a visitor's or the cheesemaker's.
- The heading calls the pot set, and no web spans it any more. So a set that's stirred apart may be headed so for a single frame.
- The heading is "Turning sticky" or "Knitting", and the pot is past knitting and isn't set. Over a pot that has just set, it stays for the rest of its two seconds.

It's proved that the heading and its advice change in just this way each time they're brought up to date. So a heading that's left up never calls the pot set without a chain from wall to wall, and never tells you to wait for an unset pot that's past knitting. It's only tested that the page brings them up to date at every frame, and that the figures and buttons don't wait.

**Everything else is only tested, or only looked at.** Tests cover the currents, the spread of rennet, which specks join, tightening, the loss of fat from an early cut, each recipe, and batches that are handled at random, at 32 and at other heats. Page tests make a batch by hand on a software GPU, stir another apart, heat and chill a third, put two fingers on the page, look for each kind of thing in the picture, and read the notebook. They also type each key that a tooltip offers, and measure the picture, the tooltips and the table of batches in windows of many sizes. It hasn't been run on a real GPU or a real touch screen.

## The code

It's all in site/src. The world moves on the CPU, and the GPU draws it, with no images or meshes.

- rules/ has the ledger, the web, the search, the knife's geometry and its wake, in whole numbers, with their proofs.
- pot/ has the motion and the heat. Start with pot.stet, whose claims hold of every pot.
- scene/ has the shaders. Start with scene.stet.
- dairy.stet joins the pot to the hand and the cheesemaker, and session.stet runs it. pointers.stet chooses among fingers, heading.stet leaves each heading up, and app.stet and notebook.stet are the page.

The page uses Stet's look, icons, tooltips, shortcuts and data table. The dial is the browser's own slider, since Stet's has two thumbs. The page leaves out dialogs and toasts, which might have announced the set and the yield, because they'd cover the pot or the notebook just when there's most to see.
