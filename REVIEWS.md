# Reviews

## 2027-01-08, after Hint here (fb5bf98)

**No bug found.**

### What was tried

All of it was in Chromium, on the page as it's served. No screen reader or real phone was used.

- 218 games were played to the end by Hint and Hint here: the tour, Crossed Wires, daily towns, and random and hard ones of every size. A separate search, which reads only the map, found one answer in each.
- Those games pressed Hint here about 8,900 times. Each hint was true, new and about the open block, changed no mark, and left the block open. In half of the games, the meter, the choice of the block's own loop and every "no hint" also matched a separate model. The other half had random guesses, mistakes, trials, Undo and Redo.
- Shift+H on a fresh page, with Caps Lock, in a lit town and after Next town. Keys while Rules is open, dragging a hand far off its dial, and a double press of Hint here at 360 px.
- Two tabs in one town, and in two towns at once. A frozen tab, Back to a cached page, killing the browser in a trial, and full storage, which the page reports.
- Start over and Drop with Undo and reloads, a 101st town, and odd addresses such as `city-07`, `hard-village-1`, `2027-02-29` and `9999-12-31`.

### For the owner to decide

README.md allows each of these, but a player could be hurt by it.

1. **Hint here leaves out right work that was reasoned in another order.** The ticket says "from the clues and my work so far". It can then say that there's no hint, with nothing to show that the cause is in another block.
   - In Crossed Wires, set the dials to `. 11 6 . 5 6 . . 1 8 . .`, and pencil in Hint here's hint for block A1–B2. Point C1–C2 at C2, which is what the lesson's supposition settles. Block B1–C2 now has three of its four arrows, and Hint here says "There's no hint for this block right now." Set A1 to 12, which isn't on that block, and it says "C2 leads B2", by the block's own loop.
   - In Great Voltham, pencil in Hint here's first two hints for block C1–E2. Block C2–D3 has no number and no dial, so Hint here has nothing for it, but it now closes in just one way, as Rules teaches: +3, −5, +4, −2. Choose those steps. Block A2–C3's own loop then settles "C2 leads B2", but Hint here there passes over that meter, and says "B3 leads C3".
2. **Start over doesn't ask, and only that tab's Undo brings the marks back.** Set two dials in `city-5`, press Start over and reload, and they're gone for good. A second tab on that town loses its marks and its Undo too.
3. **A town with only a hint can push out a half-done one.** Set two dials in `city-5`, and then press Hint once in each of 100 villages. The city's marks are dropped, and Carry on is empty.
4. **A town that was once lit never comes back to Carry on.** Light `village-900`, start over and make a mark. It isn't listed, so only its address leads back to it.
5. **Large towns on a phone.** At 360 px, a Capital's meters are 25 px targets, with no zoom of their own. With the processor slowed four times, `hard-capital-84088` took 4 s to open.

## 2027-01-08, a second look (b55d066)

**One small bug found.** It loses no work, and one more press mends the mark.

### The bug

**The map moves between the two presses of a meter, so a hint that's marked by hand comes out backward.** A meter takes two presses to point left or up. The first closes the hint, and the map then grows under the pointer.

- **Input.** In a window of 1366×650, 1440×800 or 1920×950, open `?town=hard-borough-8` with nothing saved. Press Hint and "Pencil it in" 19 times over, and then Hint, which says "A3 leads B3. Suppose B3 led." Click the middle of meter A3–B3 twice, without moving the mouse.
- **The right answer.** A3 leads, since a second press turns a meter round. The same two clicks do that when no hint is on show.
- **What it did.** The meter dropped 57 px after the first click, and the second landed on block A2–B3. The meter was left at "B3 leads", which the hint had just ruled out. The hint was gone, and nothing was red.
- **How often.** In 61 hard towns at 1366×650, 30 first suppositions needed two presses, and 25 of those ended backward. Plain hints do it too on a phone held sideways (844×390): 6 of 16 in Great Voltham. They didn't at 1366×650, 1024×690 or 390×750.

### What was tried

The page was the one that `stet release` builds, served from a subfolder, in Chromium. No screen reader or real phone was used.

- Clicks and taps at fixed points of the screen, with double presses of meters, Suppose, Keep, Drop, Start over, "Pencil it in", "Set 3 dials" and a town's tile.
- Twelve window sizes from 320×568 to 2560×1300, with a supposition or a long block on show. Nothing scrolled sideways, and every control could be reached. Forced colors were readable.
- Keys after the focused button is disabled or goes, the number pad, and French, German and Russian layouts.
- A script that comes 3 s late, blocked storage, which the page reports, a notebook cut short, Back in the middle of a drag, and Today's town at UTC+14 and UTC−11.
- Outside the browser, 1,800 hard towns were each finished by taking their steps in a random order, and again by Hint from a map with eight made-up marks. Both ways gave the same answer. Every daily town from 2027 to 2056 was planned.

### For the owner to decide

These are besides the five above.

1. **A supposition's steps vanish as soon as you try them.** In Crossed Wires, get the hint "C2 leads C1. Suppose C1 led.", press Suppose, and press meter C1–C2. The steps and their numbers on the map go with that first mark. Point it at C1 and press Hint to read them again, and it counts another hint and says "One of your marks is off."
2. **On a short phone, Hint here's answer can be off the screen.** At 360×560, open Great Voltham's block C1–E2, scroll to the foot of the page and press Hint here. "E1 leads E2" is above the top edge, and only the end of its reason shows. It fits at 360×640.
3. **Shift and an arrow key mark a meter far from the open block.** In Great Voltham, click A1, click block E4–F5 and press Shift+Right. Meter A1–B1 gets an arrow, though A1 no longer shows as selected.
4. **A notebook that can't be read is set aside without a word.** With its last five characters cut off by hand, First Light opened blank, and the next move began a new notebook. The old text stays in storage, but the page offers no way to it. No way was found for play to cause this.
5. **The keys for 11 and 12 suit only some keyboards.** They go by the characters `-` and `=`. On a French one, the 6 key without Shift sets 11, and the key after 0 does nothing.
