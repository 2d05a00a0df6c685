# Curds and Whey

Curds and Whey shows a beginner how milk becomes cheese. You see a pot of milk cut open, with its specks of protein and golden beads of fat. Rennet makes the specks sticky, and they join into a web that traps the fat. You choose when to cut the web, and a sieve then shows what the curd held. It's written in Stet, and drawn in the browser by WebGPU.

## Run it, and make a first cheese

Run `stet run`, and open http://127.0.0.1:8080 in a browser that has WebGPU. A cheesemaker will already be at work. To make your own cheese, follow these steps, and watch the notebook beside the pot.

1. Press **Fresh milk**. The notebook reads "Warm milk".
2. Press **Drip**. Hold the mouse down over the pot, and move it slowly from one wall to the other, until "Drops left" reads 0. That takes about five seconds.
3. Press **Stir**, and drag the spoon round the milk for about four seconds.
4. Wait until the notebook reads "Set and firm" and "Grip on fat" has reached 90%, which takes about half a minute. A blue chain now runs from wall to wall.
5. Press **Cut**, and drag the knife from above the rim to below the floor three times, to make four even slices. The notebook reads "Cut and weeping".
6. Wait twenty seconds, while the pieces tighten and sink.
7. Press **Lift**. Twelve seconds later, the notebook names your cheese. It's a Gouda of about 1,100 g, though each pot of milk differs a little.

Next time, cut as soon as the pot sets, and see the fat escape.

## What is proved, and what is only tested

`stet prove --thorough` proves the claims, and `stet test --thorough` runs the tests, some of them in Chromium.

These things are proved, whatever is done to a pot:

- **Nothing is lost.** The figures for the curd and the whey add up to the milk's protein and fat. The curd's fat is just the beads that are trapped, and nothing changes sides once the sieve has drained.
- **A set is real.** No heading calls the pot set unless a chain of bonds runs from a speck that touches one wall to a speck that touches the other. A chain that clings to both for a tenth of a second is found, and the pot stays set until none is left. No gentle current moves a clinging speck up or down its wall.
- **The knife breaks just the bonds that count as crossing its strokes, or as drifting over its pressed tip.** With their places finely rounded, a bond and a stroke only count if they meet, and always do if they meet at an angle, away from their ends. No bond forms between specks that the pressed knife's record shows as parted. Any other bond that breaks was overstretched, and none forms or breaks in the sieve.
- **Uncut curd stays slack.** Before the knife or the sieve, no speck tightens and no bead is squeezed out.
- **The pot follows the dial,** at its set rates, until the sieve is in. No bond forms below 25 °C. No speck gets stickier at 50 or more, or afterward until a live drop lands.
- **The notebook keeps its rules** for a pot that's past knitting or partly cut, for cool and hot milk, for the numbered advice below, and for how long a heading stays up.
- **No other pointer on the pot can take the tool,** move it or let it go.

Everything else is only tested, or only looked at. These are the main gaps:

- No proof covers the page. Tests check its figures, words and picture, its pointers, keys and dial, and that it brings the heading up to date at each frame.
- It's only tested that the notebook chooses rightly between a soft set and a firm one, and between "Lifting" and "Weighed". So is its choice among milk, "Turning sticky", "Knitting" and "Cut and weeping" while a pot may still set. The proofs about advice take those choices as given.
- It's only tested that the right specks count as curd, that a trapped bead is really in it, and that the sieve lifts out just those.
- It's only tested that a stirred pot sets, that the flame's currents are gentle, and that a firm pot can be left for ten minutes.
- It's only tested that just the right bonds count as drifting over the knife, that its record is given every move, and that a pot which is cut right through stays cut.
- The spread of rennet, the other effects of heat, the moisture, each recipe and the first cheese above are only tested too.

The proofs are about calls that return, so they don't rule out a panic, but no rule is left to a check at run time. They take the walls to be straight, and a bond's first length to be rightly noted, and they measure its stretch partway through a tick. The knife's record isn't proved where the tip and two specks, or a speck and a stroke, are exactly in line. The page has never been run on a real GPU or a real touch screen.

## The rules in full

Lengths are in units of about the gap between two specks, and the pot is 66 wide. Temperatures are in °C. Times are the pot's own. It has 60 ticks to a second and takes at most four in a frame, so it slows down below 15 frames a second.

The first three rules are those of SPEC.md.

### Protein and fat add up

The curd and the whey always hold 330 g of protein and 360 g of fat between them. Each speck and bead is counted once, at a weight that never changes. A piece of twelve or more specks is curd, and so are the beads that it traps. A smaller piece goes back to the whey, with any fat that it held. The water in the curd is an estimate, and is outside this rule.

### The pot is set only when one web reaches from wall to wall

An unbroken chain of bonds has to cling to both walls, under the rim. It's found within a tenth of a second and lights up blue, and the pot stays set until no such chain is left. A speck doesn't cling if it has tightened or is less than half sticky. The sieve takes the web off the walls.

### The knife breaks only the bonds that it crosses

Each move of a pressed knife is one straight stroke, so it cuts nothing on its way to a new press. The tip cuts along a stroke once, at the next tick, even if the knife has been let go by then. While it's pressed, the tip also cuts any bond that drifts over it. Places are rounded for this by less than two thousandths of a unit.

A cut stays cut. While the knife is pressed, two specks can't join if its tip has gone between them and hasn't come back between them, however far they've drifted since. Other specks go on joining. Two pieces that both have cut faces never join again. So one drag from above the rim to below the floor leaves a set pot not set. A cut that's let go halfway may still knit up. One within about three units of a wall may only shave the web off it, and the pot is set again if the web clings there once more.

Apart from the knife, a bond only breaks if it's overstretched, as it may be by stirring. It never tears unless it's 0.85 longer than when it formed, and until the sieve is in, it always does if it's more than 5 longer.

### Curd only tightens after the knife or the sieve

Once the knife has broken a bond, the pieces tighten, weep whey and sink. If their grip on the fat is weak, as it is soon after the set, the fat slips out and floats. Until then, or until the sieve is in, curd never tightens, dries or squeezes out fat, whatever the spoon and the dial do.

So a firm, uncut pot can be left alone at any heat. It stays set, in the milk and just as moist, and keeps its fat. A clinging speck only slides along its wall in a current of half a unit a second or more, which in a firm pot takes a spoon.

### The sieve ends the batch

The sieve stays in until there's fresh milk, and meanwhile no bond forms or breaks. It lifts out just the curd, and the yield is final once it has drained. When you cut, how finely, how hot it got and how long you waited decide which of five cheeses it is, unless it's only Crumbs. It gets a row in the table of batches, with its highest temperature, and goes on the shelf with the next fresh milk if it weighs anything. A Lean tomme is blamed on the heat if its pot went above 40.

### Heat

The dial runs from 20 to 60, and both it and the pot start each batch at 32. The pot moves toward the dial and never past it, warming a degree a second or cooling half a degree. The flame is tall while it warms, and out while it cools. Once the sieve is in, the dial does nothing, the temperature holds, and the curd drains as it would at 32.

Every rule goes by the notebook's figure, which is rounded down.

- **Below 25,** no bond forms, though old ones stay.
- **Up to 49,** specks turn sticky faster the warmer the milk is.
- **Above 32,** cut curd tightens faster and farther in, and it doesn't swell again as it cools.
- **Above 40,** the pot steams, and the grip on fat falls instead of growing. The fat only slips out when the curd tightens or is lifted, so an uncut pot keeps it until then.
- **At 50 or more,** all the rennet in the milk dies and turns gray, and so does the whole of any drop that lands. A drop that's still in the air is alive. Dead rennet never works again. Specks keep their stickiness and go on joining, but get no stickier until live rennet from a later drop meets them.

### The notebook's heading and advice

The first of these headings that fits is the pot's:

- A pot in the sieve is "Lifting", and once it's weighed, it's headed by its cheese.
- A set pot is "Set, and partly cut" if the knife has broken a bond in this batch. Otherwise it's "Set, but soft" until its grip reads 80%, and then "Set and firm".
- A pot that's past knitting is "Cut and weeping" if the knife has broken a bond, and otherwise "Broken curd", which you can cut or lift as it is. It's past knitting if it has ever been set in this batch, however briefly, or if at least 95% of its protein has been in the curd for the last ten seconds.
- Any other pot is "Cut and weeping" if the knife has laid twenty specks bare, "Knitting" if over a tenth of its protein is curd, and "Turning sticky" if it has had live rennet.
- Plain milk is "Cool milk" below 25, "Hot milk" from 50, and otherwise "Warm milk".

Each heading has its usual advice. The first of these that applies replaces it, in the cheesemaker's pot too:

1. At 50 or more, a pot that's headed as milk, "Turning sticky" or "Knitting" is hot enough to kill rennet.
2. Below 25, such a pot is too cool to knit.
3. If such a pot was given drops and all have died, the heat killed the rennet. You're told to drip in more if there's any left.
4. Above 40, the heat is loosening the fat of a set pot or of "Broken curd".
5. Above 40, the heat dries "Cut and weeping" pieces but loosens their fat. You're told to lift them soon, or turn it down to 40.
6. A pot that's "Turning sticky" or "Knitting" is slow to set if drops are left and the latest was forty seconds ago or more. You're told to drip in more.
7. A pot that's "Set, and partly cut" may grow firmer while its grip reads below 80% and the knife broke its first bond less than thirty seconds ago. You're told to wait a little, and after that, to draw the knife right through.

A heading stays up for at least two seconds, so that you can read it. Then the one that fits at that moment is shown, and any that came and went meanwhile are skipped. If that's the same heading, it doesn't start another two seconds. So news of the heat, the rennet, a nick or a new set may be two seconds late. While a heading fits, its advice changes at once, and while it's only being left up, it keeps the advice that it last had. The figures, the bars, the buttons and the picture never wait for it.

In three cases, the heading that fits appears at once and starts its own two seconds:

- There's a lift or a new pot, whether it's a visitor's or the cheesemaker's.
- The heading calls the pot set, and no web spans it any more. So a set that's stirred apart may be headed so for a single frame.
- The heading is "Turning sticky" or "Knitting", and the pot is past knitting and isn't set. Over a pot that has just set, it stays for the rest of its two seconds.

### The cheesemaker

She works through six recipes, a minute or so each, and in the sixth she cooks the curd. Every weighed batch moves her on a recipe, including yours. She stops when you touch the pot, pick a tool or turn the dial. **Watch** gives her the tools and a fresh pot, or stops her if she's at work. A new pot, whether from Watch or **Fresh milk**, remembers nothing of the last.

### The controls

The keys D, S, C, L, F and W work Drip, Stir, Cut, Lift, Fresh milk and Watch, and are pressed without Shift. + and - turn the dial whether or not it takes Shift to type them, and repeat while they're held. With Ctrl or ⌘ they're left to the browser, which zooms by them. Turning the dial leaves a visitor's tool alone.

The first pointer to come down keeps the tool until it's lifted or canceled. One that comes down meanwhile doesn't drip, stir or cut until it comes down afresh. The buttons and the dial ignore other pointers' presses meanwhile too, but not the keyboard. If a release is lost, the pointer's next press is a new one, and a move with no button down lets go.

A button's tooltip opens above it, clear of the dial, and a press goes through it to the pot. In a window too short for that, it isn't shown.

## Limits

- Fresh milk and Watch empty the pot without asking first. A cheese that's still draining is lost, and gets no row.
- A reload clears the shelf and the list of batches.
- A weighed cheese's remark names only the likeliest cause. Heat gets the blame for a Lean tomme even if the milk had cooled before it curdled. A young web gets it even if half the milk never curdled. A firm pot that's cut very small is Crumbs, and you're told to stir in rennet and wait for the set.
- Rennet that's all dripped at one side, and not stirred, may take four minutes or more to set the pot. You're told to let it rest, though a stir would be quicker.
- In a pot that's stirred for long, "Set, but soft" may only flash by. The "Broken curd" that follows says that it may never set, though it often sets again within seconds.
- In a web that the spoon has torn, the flame's current may push a loose flap a little above the milk. The pot stays set, and loses nothing by it.
- A stroke that goes more than 10,000 units from the pot is bent.
- The tools need a pointer. The keys pick one, but can't drip, stir or cut with it.
- A tool stays pressed until the last of the mouse's buttons is up.
- Two fingers on the dial itself are left to the browser. A finger that's already on the dial goes on turning it while another has the tool.
- After a mouse's release is lost, the dial waits for the mouse to move over the picture.
- In a short, wide window, such as 1400 by 400, the tools hide the flame.
- In a high-contrast theme both bars vanish, though their figures remain.

## A map of the code

It's all in site/src. The world moves on the CPU, and the GPU draws it, with no images or meshes.

- **rules/** has the ledger, the web, the search, and the knife's geometry and its wake, in whole numbers, with their proofs.
- **pot/** has one batch of milk. Start with pot.stet, whose claims hold of every pot, and whose `Pot.step` lays out a tick. knitting.stet forms bonds, tugging.stet pulls and tears them, and clinging.stet holds specks to the walls. heat.stet has the temperatures that matter, and memory.stet has what a pot remembers.
- **dairy.stet** joins the pot to the tools in hand.stet and to the cheesemaker in maker.stet. cheese.stet weighs and names a batch.
- **report.stet** chooses the heading and the advice, and heading.stet leaves each heading up.
- **session.stet** runs the dairy frame by frame, and pace.stet turns frames into ticks.
- **app.stet** and notebook.stet are the page, and pointers.stet chooses among fingers.
- **scene/** has the shaders. Start with scene.stet.

A module's tests lie beside it. They share the helpers in pot/making.tests, handling.tests, visiting.tests and dragging.tests. The page's tests are in **page_tests/**, with a file for each subject, and their helpers are in playing.tests, reading.tests and looking.tests. Claims and the tests' plain models repeat the code's figures on purpose, so that one slip can't change both.

The page uses Stet's look, icons, tooltips, shortcuts and data table. The dial is the browser's own slider, since Stet's has two thumbs. The page leaves out dialogs and toasts, which might have announced the set and the yield, because they'd cover the pot or the notebook just when there's most to see.
