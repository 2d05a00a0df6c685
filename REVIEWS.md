# Reviews

## 2027-01-08, at 65dcd42

Two bugs, both in a set pot that's left alone for a few minutes. Each was seen on the page, in Chromium with a software GPU. Times count from Fresh milk.

### 1. An uncut pot that nobody touches loses all its fat

**Input.** Click Fresh milk, drip twelve drops across the pot, and stir for four seconds. At "Set and firm", turn the dial to 60. Then touch nothing for three minutes. In a page test:

```
tab = playing.open(1280, 720); playing.drip_across(tab); playing.stir(tab)
wait(25s); tab.type("Heat", "60"); wait(110s)
```

Without the page: `var v = Visit(1); v.stir(5); v.wait_for("Set and firm"); v.perform(:turn_dial(60)); v.rest(180)`.

**Right answer.** The grip falls to 0%, but the curd still holds its 360 g of fat, and turning down the heat can still save the batch. README.md says that fat slips out "when the curd tightens or is lifted. So an uncut pot that has lost its grip keeps its fat until then", and that "Heat doesn't dry uncut curd". In SPEC.md, curd tightens after the knife.

**What it did.** At 2:14 the notebook read "Curd 360.0 g" of fat. At 2:24 it read "Curd 0.0 g, Whey 360.0 g", still under "Set, but soft". The uncut web then shrank, and every bead floated to the top. Eight of eight other pots at 60 lost all their fat by 3:15, and one at 50 did by 4:00.

### 2. A firm pot that's left at 32 climbs over the rim, shrinks, and can turn into "Broken curd"

**Input.** Drip and stir as above, leave the dial alone, and touch nothing for five minutes. Every pot shrinks, but only some lose their set. This one does:

```
tab = playing.open(1280, 720)
for _ in 0..8 { tab.click("Fresh milk"); wait(200ms) }
playing.drip_across(tab); playing.stir(tab); wait(140s)
```

**Right answer.** It stays in the pot, "Set and firm", at 78% moisture, until she cuts, stirs or lifts it. In SPEC.md, she chooses when to cut, "after which the pieces tighten and squeeze out the watery whey".

**What it did.** In 20 of 20 pots, the web crept up a wall, out of the milk, and passed the rim after two or three minutes. It then tightened and lost about 400 g of whey, from 3,280 g to about 2,880 g. In 7 of 41 pots, left for five to ten minutes, it also came off a wall and lost its set. By 2:29, the pot above read "Broken curd. The web is in pieces and may never set. You can cut it, or lift it as it is. Stirring too long does this." Its web was whole, and nobody had stirred it since before it set. In the six others, all 1,650 specks were still in one piece.

### For the owner to decide

The first five follow README.md's rules and limits, but could mislead a visitor or cost her a batch.

- **A nicked young pot is told that it "won't grow much firmer", and it does.** Two seconds after "Set, but soft", draw the knife from above the rim to just under the surface. In six pots, the grip then rose from 14–23% to 65–71% in thirty seconds. Making three cuts at once, as advised, gave a Lean tomme with 12–25% of the fat and the remark "Let it grow firm first". Making them after those thirty seconds gave a Gouda with 68–77%.
- **There's no warning of the heat after a nick.** A firm pot that was nicked and turned up to 60 fell to 35% grip in a minute, and lost 29% of its fat. Its advice was then "Cook them gently".
- **Heat gets the blame for fat that it didn't lose.** Warm plain milk to 41, cool it to 32, and only then add rennet. Cut as soon as it sets, and the remark is "Heat loosened its fat", though there was no curd while it was warm.
- **Fresh milk drops a cheese that's still draining,** without asking. Pressed eleven seconds after Lift, with the curd already hanging over the pot, it leaves no row and no cheese.
- **The tools need a pointer,** so someone with only a keyboard can't make a cheese.
- **A firm pot that's cut very small gets the wrong advice.** Cut 24 by 12, it's Crumbs, with "Stir in rennet, and wait for the set", though she did both.
- **In a short, wide window the tools hide the flame,** as at 1400 by 400.

### What else was tried, and held

- **The proved rules:** 60 batches handled at random, at any heat, and stirred and cut through the lift. The sums held at every tick, each blue chain ended on both walls, and the sieve held just what was counted as curd.
- **Cuts:** 336 drags right through young and older webs, slanted, upward, zigzag, sawing and looped, from a flick to twelve seconds. None was set in the next fifteen seconds. Nor were twelve pots, ten seconds after a cut beside a wall.
- **Batches:** one to twelve drops, with and without stirring, a cut before the set, grids from 2 by 1 to 24 by 12, and the six recipes eight times over.
- **The page:** keys while the focus is on a control that has been disabled, Caps Lock, the dial just before Fresh milk, Watch twice, a release outside the picture, a hidden tab, 144 frames a second, sorting the table, random steps and small windows.

Not tried: a real GPU or touch screen, or any browser but Chromium.

## 2027-01-08, again, at 4ac5a5a

No new bug. This review looked where the one above didn't. The code hasn't changed, so its two bugs stand.

Whoever fixes them should also try the spoon, which makes an uncut pot tighten in seconds. Ten seconds of wide circles, at two seconds a turn, took about 200 g from nine of ten firm pots. At 42, it cost seven of ten soft pots 10–17% of their fat. That may be fair for a pot that's been stirred, so it isn't counted as a bug.

### For the owner to decide

- **Rennet that all goes in at one side gets the wrong advice, twice.** Click Fresh milk, hold the dropper for five seconds a sixth of the way across, and don't stir. The notebook says "Let it rest" for minutes: seven of eight pots set between 2:44 and 4:10, and one hadn't by 5:00. A five-second stir at 1:00 set the same pots between 1:23 and 2:40. Lifted at 1:00, each was a Lean tomme, whose remark is "The web was too young to keep its fat". But the web kept most of what it held (159 of 177 g, on the page), and nearly half the protein had never curdled.
- **"Set, but soft" still flashes by in most pots that are stirred for long.** This is README.md's first open question. With twelve drops and fifteen seconds of stirring, it lasted under two seconds in 20 of 30 pots, and under half a second in 14. The heading that could be read was "Broken curd", with "may never set. You can cut it, or lift it as it is", yet all 20 were headed as set again within four seconds. None of 180 pots that were stirred for eight seconds or less did this.
- **Where the dial takes a second row, a button's tooltip covers it and can swallow a drag.** At 1024 by 768, rest the mouse on Cut for a second, move briskly down to where the thumb was, and drag. The dial stays at 32. A second drag works, as does the first after a slow move or a click on Cut. It's the same at 1150 by 720 and 768 by 1024.
- **In a high-contrast theme, both bars vanish** (`forced-colors: active`). Their figures remain.
- **The tool stays pressed until the mouse's last button is up.** Press the dropper, press the right button too, and let go of the left: it dripped on, and had spent six drops after two seconds.
- **A finger that's already on the dial goes on turning it** while another has the tool, though README.md says that the dial ignores other pointers then. It did no harm.

### What else was tried, and held

- **Cuts, for longer:** 24 pots that were cut from top to bottom weren't set again in ninety seconds. Nor, in a minute, were 24 that had set with much of their milk uncurdled, even with more rennet after the cut. Twelve that were cut from side to side lost their set in about three seconds or less.
- **Cut curd:** stirred hard for thirty seconds, left for five minutes, and hung in the sieve for five more. Its yield didn't change once it was weighed.
- **Heat before the set:** pots dosed at 25, 40, 45 and 49, one held at 20 for a minute and then warmed, and rennet that was killed partway through its work.
- **The cheesemaker:** 72 more batches, in which each recipe always made the same kind of cheese.
- **The page:** scrolling a table of 30 batches and one of 105, an uncut curd in the sieve, and a GPU that's lost twice in one batch.
- **The built site, in real time, with Chromium's own input and no GPU:** drags on to the notebook and the tools, drags with text selected, Lift while the dial is held, the dial's right arrow and End keys, and a palm on Lift or the dial.

Not tried: a real GPU or touch screen, a screen reader, or any browser but Chromium.
