# Reviews

## 2027-01-08, after Hint here (fb5bf98)

**No bug found.**

### What was tried

All of it was in Chromium, on the page as it's served. No screen reader or real phone was used.

- 218 games were played to the end by Hint and Hint here: the tour, Crossed Wires, daily towns, and random and hard ones of every size. A separate search, which reads only the map, found one answer in each.
- Those games pressed Hint here about 8,900 times. Each hint was true, new and about the open block, changed no mark, and left the block open. In half of the games, the meter, the choice of the block's own loop and every "no hint" also matched a separate model. The other half had random guesses, mistakes, trials, Undo and Redo.
- Shift+H on a fresh page, with Caps Lock, in a lit town and after Next town. Keys while Rules is open, dragging a hand far off its dial, and a double press of Hint here at 360 px.
- Two tabs in one town, and in two towns at once. A frozen tab, Back to a cached page, killing the browser in a trial, and full storage, which the page reports.
- Start over and Drop with Undo and reloads, a 101st town, and odd addresses such as `city-07`, `hard-village-1`, `2027-02-29` and `9999-12-31`.

### For the owner to decide

README.md allows each of these, but a player could be hurt by it.

1. **Hint here leaves out right work that was reasoned in another order.** The ticket says "from the clues and my work so far". It can then say that there's no hint, with nothing to show that the cause is in another block.
   - In Crossed Wires, set the dials to `. 11 6 . 5 6 . . 1 8 . .`, and pencil in Hint here's hint for block A1–B2. Point C1–C2 at C2, which is what the lesson's supposition settles. Block B1–C2 now has three of its four arrows, and Hint here says "There's no hint for this block right now." Set A1 to 12, which isn't on that block, and it says "C2 leads B2", by the block's own loop.
   - In Great Voltham, pencil in Hint here's first two hints for block C1–E2. Block C2–D3 has no number and no dial, so Hint here has nothing for it, but it now closes in just one way, as Rules teaches: +3, −5, +4, −2. Choose those steps. Block A2–C3's own loop then settles "C2 leads B2", but Hint here there passes over that meter, and says "B3 leads C3".
2. **Start over doesn't ask, and only that tab's Undo brings the marks back.** Set two dials in `city-5`, press Start over and reload, and they're gone for good. A second tab on that town loses its marks and its Undo too.
3. **A town with only a hint can push out a half-done one.** Set two dials in `city-5`, and then press Hint once in each of 100 villages. The city's marks are dropped, and Carry on is empty.
4. **A town that was once lit never comes back to Carry on.** Light `village-900`, start over and make a mark. It isn't listed, so only its address leads back to it.
5. **Large towns on a phone.** At 360 px, a Capital's meters are 25 px targets, with no zoom of their own. With the processor slowed four times, `hard-capital-84088` took 4 s to open.
