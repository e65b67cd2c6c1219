# Generators Out of Step

This is a logic puzzle that you play in a web page. Every generator in a dark town stands at one of twelve positions, like the hand of a clock, and only the golden one is known. A meter on each wire shows the gap between two neighbors, but not which is ahead. Some blocks show how many full turns the steps round them make. When you've set every dial, the lights come on.

There's a tour of twelve towns, whose first four teach the game, a town for each day, and random towns in four sizes. Hard towns come in three sizes, after a lesson called Crossed Wires. You can share any town by its address.

## Start the page

You need Stet, and Node 22.15 or later. Run this in the project's folder:

    stet run

Then open <http://127.0.0.1:8080/?town=1>, which is First Light.

## Light your first town

First Light has six dials, seven meters and two blocks. A1 is known to be at 12.

         A         B         C
    1   12 ── 1 ── ? ── 4 ── ?
         │         │         │
         3   +1    3    0    5
         │         │         │
    2    ? ── 5 ── ? ── 4 ── ?

1. The left block is already open on the workbench, which is the panel beside the map. It shows +1, so the steps clockwise round it make one full turn, and total +12. Its meters read 1, 3, 5 and 3, so every step has to go forward. From the top row down, press **+1**, **+3**, **+5** and **+3**.
2. Press **Set 3 dials**. B1 is now at 1, B2 at 4, and A2 at 9.
3. Click the right block on the map. It shows 0, so its steps cancel out. The step from B2 to B1 is already −3, which leaves +3 for the other three. From the top row down, press **+4**, **−5** and **+4**.
4. Press **Set 2 dials**. C1 is at 5 and C2 at 12, and the page says "The lights are on in First Light".

Later towns call for the other controls too.

- Select a dial to set it, or to mark its *maybes*, which are the positions that it might be at. With a mouse, you can also drag its hand.
- Press a meter to point it at the generator that leads. Your dials, maybes and arrows are your *marks*.
- **Suppose** opens a *trial*, whose marks you then **Keep** or **Drop**.
- **Hint** gives one deduction with its reason, and **Hint here** gives one about the open block.
- **Towns** lists the towns, and its **Carry on** leads back to those off the tour that are half done. **Rules** has pictures and the keys.

## The rules that it keeps

### Towns

- Positions are numbered 1 to 12, as on a clock, and a gap is a whole number of steps from 0 to 5.
- Turns are counted clockwise round a block, and have a sign. Every town shows one that isn't 0, since nothing else tells the answer from its mirror image.
- Every town has one answer, which can be reached without a guess. It usually starts from a block that shows a turn, beside the known generator. If a meter of 0 touches that generator, the first such block may be elsewhere, and the advice under the map then says to copy the generator across that meter first.
- A *plain step* is one arrow or dial that follows straight from the marks. A *supposition* points one meter, takes at most six plain steps, and reaches a conflict, which settles that meter the other way. The conflict is a shown loop that can't close, or a meter whose gap or arrow disagrees with its two dials.
- A hard town can be finished by plain steps and suppositions, never one inside another. Plain steps alone can't finish it, even if every block with no number counts as a shown loop. Its first arrow is always at the known generator, and a random one needs no supposition of more than four steps. Every other town needs only plain steps.

### Marks and trials

- Red means that marks disagree with a clue or with each other. A few lit windows mean that a block agrees with its own clues, though it may still be wrong for the town.
- Drop brings back exactly the marks from when Suppose was pressed. Keep, Start over and lighting the town also end a trial. Suppose, Keep and Drop count as moves, for Undo and for other tabs.
- A mark is supposed if it differs from what was there when the trial opened, so one that's changed and changed back isn't. A meter that's pointed by its two dials counts as an arrow.
- Start over asks first, with the focus on Cancel. While it asks, no key makes a move, and the second half of a double press doesn't answer. Undo takes back "Clear them".

### What a hint says

- A hint settles which generator leads only when the opposite choice conflicts with a shown loop or dial. It may also just count along an arrow to set a dial. SPEC.md doesn't say whether a block with no number is a shown loop. Here it counts only once one of its dials is set, and the hint names that dial.
- Hints never look at the answer. They retrace the reasoning from the known generator, and correct a wrong mark when they come to it. A mark that they can't retrace might be a guess, so they leave it out, right or wrong. They treat supposed marks like any others.
- Hint uses a supposition only when its reasoning has no plain step left, and gives no step that the conflict doesn't need. It takes the shortest one, unless another corrects a mistake, and goes on from any that you've made. A supposition is one hint, and pencilling it in draws only its conclusion.
- In a trial, a supposition says "One of your marks is off" only if it did when it was given or the trial opened, and only while that mark is still off.
- Hint here (Shift+H) points a meter of the open block by one plain step, and never one that already points that way. It takes the first such meter clockwise from the block's top left corner, even if a later one would correct a mistake. Its reason is the block's own loop if that will do, and otherwise a dial or the block across the meter. It changes no mark, and the block stays open.
- Hint here retraces your marks even past dials that you haven't counted out. It leaves out a supposition's conclusion while some meter is still left for a plain step to point. When it has nothing to give, it says so until the marks, the selection or the town change, and nothing is counted or saved.
- Each hint adds one to the town's count, unless it's the one on show, which means the same conclusion from the same loop or dial. Starting over doesn't reset that count.

### When a hint stays or goes

A hint always goes when it's pencilled in, when Hint or Hint here replaces it, on Start over, when the town is lit, and when another tab makes a move in that town. It stays if Hint here has nothing to give. The rest depends on whether it's being *tried*, which means that it's a supposition and a trial is open.

- A hint that isn't being tried stays through Suppose and Keep, and goes with any other move, Undo or Redo.
- One that's being tried stays with its words and numbers, even if its conclusion is marked, until a mark that it builds on is lost or changed. Those are all the marks that Hint retraced to reach it, and not just the ones that it names. Once Keep, Drop, Undo or Redo ends the trial, it's an ordinary hint again: it goes if its conclusion is on the map, and it corrects the opposite arrow.

### The keys and the layout

- While a dial on the map has the focus, no number key or Backspace changes another dial. While a block is open they change none, and Shift and an arrow key point no meter.
- When Hint or Hint here gives a hint, the page scrolls just far enough to show all of it, or to put its start at the top if it's taller than the window. A hint never scrolls within itself: a long one shrinks the map, and then lengthens the page.
- The focus doesn't follow a hint. But if it was on a dial and the hint selects one, it moves there, and the page doesn't scroll to that dial.
- Pressing a meter never moves or resizes the map. If the press closes a hint, the strip under the map keeps that hint's room until the next hint or town. It gives up that room while the lights are on, and takes it back if Undo puts them out.

### Saving and other tabs

- The browser keeps the marks and trials of the whole tour and of the last 100 other towns, and which towns were ever lit, even through a crash. An older town that's still open in a tab keeps its marks there, and its next move saves them again.
- A move, an Undo or a hint counts as playing a town, so a town with only a hint takes one of the 100 places. Opening a town or looking at Carry on changes nothing that's saved.
- Carry on lists every kept town off the tour that was never lit and has a mark of yours, or one that Drop would bring back. The most recently played comes first.
- A move in another tab clears this tab's Undo for that town.

## Limits that you may meet

- Stet's pages are experimental. This one has only been tried in Chromium, and never with a screen reader or on a real phone.
- The largest towns are small on a phone, and the map has no zoom of its own. On a slow phone, a hard town may take four seconds to open.
- Undo doesn't outlast a reload or a change of town, so after either, the marks that Start over cleared are gone for good.
- Hint here may say that there's no hint, or pass over a meter, because you reasoned out some right marks in an order that it can't retrace.
- The keys for 11 and 12 go by the characters `-` and `=`, which suits only some keyboards. On a French one, the 6 key without Shift sets 11.
- If what the browser has saved can't be read, the page starts afresh without saying so, and offers no way back to it.

## What's proved

The claims are in site/src/rules, apart from one in app.stet: no button or key starts over without a yes. None says that a search ends, or that nothing panics.

- **Every town is fair.** Its blocks cover it exactly, each ringed once by wires, and no meter reads six. Its lights come on exactly when its clues are matched. It has one answer, and shows a turn other than 0. That rests on a check of every town as it's made: the solver has to finish it, supposing only if it's hard, and at most one meter in twenty may read 0. A hard town is also checked to need a supposition.
- **A hint is true,** whatever mistakes you've made, and isn't marked yet when it's given. It builds only on right marks that are on the map, and never calls one off while all are right. That rests on a check of each hint's reason as it's given.
- **A hint argues fairly.** A plain one never argues from a block with neither a number nor a dial. A supposition has at most six steps, all plain, and comes only when Hint finds no plain step from the marks that it builds on. Of the open block's meters that Hint here finds a plain step for, it takes the first clockwise, and prefers the block's own loop.
- **The hint on show stays true,** and every move, Undo and Redo keeps or closes it as the rules above say. That rests on a check, at each Undo and Redo, that the town is the same. Unless it's being tried, it calls a mark off exactly when that mark disagrees with it. Asking changes no mark, and the count of hints follows its rule.
- **A move changes only the marks that it's about,** except that lighting the town clears its maybes and arrows. The known generator never moves. A lit town has no red meter, and no move but starting over changes it. Undo straight after a move takes it back, and Redo makes it again.
- **Drop brings back the marks** from before Suppose, whatever moves and hints came in between. Suppose and Keep change no mark, and only the moves listed above end a trial.
- **Another tab's save** takes away this tab's marks, hint or Undo only if it has different marks or a different trial for this town. If it has, there's nothing left to undo.
- **Red means a mistake.** While all your dials and arrows are right, nothing is red, and an open block's steps lead only to right positions. If a block's dials are all set and miss one of its clues, it or one of its meters is red.
- **Saving one town changes no other,** except that off the tour, the one played longest ago makes way for a 101st. A town that was lit stays recorded as lit. Opening a saved town loses only marks that aren't on its map, a lit town's arrows, and a trial if the town is lit or Drop would light it.
- **Carry on lists just the towns that its rule names,** each once and in order, by an address that names that same town. This assumes that saved marks include the known generator, as all that the page saves do.

## What's only tested

- **A link or a saved game goes on naming the same town.** Every clue is pinned for the tour, Crossed Wires, 23 random towns of each kind and size, and 17 daily ones.
- **The planner finishes,** with a town of the right size and shape whose opening advice leads to a first arrow. A brute-force search confirms the one answer of 87 towns, and a slow one that plain steps fall short in hard towns.
- **There's a hint until the town is lit.** Slow searches confirm that every supposition is found in its fewest steps, and that Hint here misses no meter, starts at the top left, and matches each step to its meter and loop. Tests also cover how much of your work a hint builds on, and that trying a supposition doesn't make it call a mark off.
- **A hint's words are true to the map.** A separate reader checks their figures and their conflict, through 80 plain towns, the suppositions of 90 hard ones, and every block of 40 more.
- **The page passes each press to the game, and saves the result.** Two tabs play at random beside a plain model, which covers trials, reloads and long runs of Undo. Other tests cover what each move marks, telling the tour's towns by their names, a crash, and the first release's saved games.
- **All that the page draws and says** is only tested, as are the keys, the focus, dragging, the still map, the scrolling and fitting a phone. One test plays the example above.

That a hard town opens within two seconds was measured by hand, and no test repeats it. All 300,000 were planned, and in Chromium the slowest, Hard Capital no. 84088, took 1.5 s.

## Work on the code

    stet run --watch    # serves the page, and follows your edits
    stet prove          # proves the claims
    stet test           # runs the tests, some of them in Chromium
    stet release        # writes the site to site/dist

| In site/src | What it has |
|-|-|
| rules/ | This has towns, marks, deduction, hints, the planner and a tab's game, with their claims and no views. |
| game.stet, saving.stet, travel.stet | They hold the game in progress, the browser's notebook and the address. |
| selection.stet, keys.stet, focus.stet | They follow what's selected, the keyboard and its focus. |
| hinting.stet, steady_map.stet | They bring a hint into view, and keep the map still when a meter closes it. |
| app.stet, map/, bench/, guide/ | They draw the page, the town, the workbench, and the hints and rules. |
| steps.tests, rules/samples.tests | They have the helpers that the tests share. |

Saved marks and links name a town by its seed, so a change to the planner or the deductions can change people's towns. rules/pinned.tests is there to catch that.

The page uses Stet's look, icons, dialog, toasts, tooltips, shortcuts and extra/undo. It leaves out extra/zoomable, which would need the drag and the arrow keys that work the dials. It also leaves out widgets/list_keys, which moves along a list and not over a grid. Carry on's entries are a grid of plain buttons, like the rest of Towns, with no columns for extra/data_table to sort.
