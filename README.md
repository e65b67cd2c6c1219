# Generators Out of Step

A logic puzzle in HTML and SVG. Every generator in a dark town stands at one of twelve positions, like the hand of a clock, and only one is known. Meters show the gap between neighbors, but not which is ahead. Some blocks show how many full turns the steps round them make. Set every dial, and the lights come on.

- **Select a block** to choose the signs of its steps, and watch them wind round a dial. Once the loop closes, one button sets its dials.
- **Select a dial** to set it or to mark its maybes. A mouse can also drag its hand.
- **Press a meter** to point it at the generator that leads.
- **Suppose** opens a trial, whose marks you then **Keep** or **Drop**.
- **Hint** gives one deduction, with the reason for it, and **Hint here** gives one about the open block. **Rules** has pictures and the keys.

There's a tour of twelve towns, whose first four teach the game, a town for each day, and random towns in four sizes. Hard towns come in three sizes, after a lesson called Crossed Wires. A town's address can be shared, and **Carry on**, in Towns, leads back to the towns off the tour that are half done.

It's written in Stet, whose pages are experimental, and has only been tried in Chromium.

    stet run --watch    # serves the page, and needs Node 22.15 or later
    stet prove          # proves the claims
    stet test           # runs the tests, some of them in Chromium
    stet release        # writes the site to site/dist

## The rules that it keeps

- A gap is a whole number of steps from 0 to 5. Positions are numbered 1 to 12, as on a clock.
- Turns are counted clockwise round a block, and have a sign. Every town shows one that isn't 0, since nothing else tells the answer from its mirror image.
- Every town has one answer, which can be reached without a guess. It usually starts from a block that shows a turn, beside the known generator. If a meter of 0 touches that generator, the first such block may be elsewhere. The advice under the map then says to copy the generator across that meter first.
- A hint settles which generator leads only when the opposite choice conflicts with a shown loop or dial. The brief doesn't say whether a block with no number is a shown loop. Here it counts only once one of its dials is set, and the hint names that dial.
- Hints never look at the answer. They retrace the reasoning from the known generator, and correct a wrong mark when they come to it. A hint may also just count along an arrow to set a dial.
- A *plain step* is one arrow or dial that follows straight from the marks. A *supposition* points one meter, takes at most six plain steps, and reaches a conflict, which settles that meter the other way. The conflict is a shown loop that can't close, or a meter whose gap or arrow disagrees with its two dials.
- A hard town can be finished by plain steps and suppositions, never one inside another. Plain steps alone can't finish it, even if every block with no number counts as a shown loop. Its first arrow is always at the known generator, and the random ones can be finished by suppositions of four steps or fewer. Every other town needs only plain steps.
- A hint uses a supposition only when its reasoning has no plain step left, and gives no step that the conflict doesn't need. It takes the shortest one, unless another corrects a mistake, and goes on from any that the player has made. It's one hint, and pencilling it in draws only its conclusion.
- Hint here (Shift+H) points a meter of the open block by one plain step, and never one that the map already shows pointing that way. It takes the first such meter clockwise from the block's top left corner, even if a later one would correct a mistake. Its reason is the block's own loop if that will do, and otherwise a dial or the block across the meter. It changes no mark, and the block stays open.
- Hint here builds on the marks that it can retrace from the known generator, even past dials that the player hasn't counted out. Like Hint, it can't tell any other mark from a guess, so it leaves that out, right or wrong. That includes a supposition's conclusion, while some meter is still left for a plain step to point.
- When Hint here has nothing to give, it says so until the marks, the selection or the town change. Nothing is counted or saved, and a hint on show stays.
- Hint and Hint here replace each other's hint. Each counts as a hint unless it gives the one on show, which is the same conclusion from the same loop or dial.
- Drop brings back exactly the marks from when Suppose was pressed. Keep, Start over and lighting the town also end a trial. Suppose, Keep and Drop are moves, for Undo and for other tabs, and a trial is saved with the marks. Hints treat supposed marks like any others.
- A hint on show goes with the next move, Undo or Redo, though it stays through Suppose and Keep. The exception is a supposition while a trial is open, which stays with its words and numbers, even if its conclusion is marked. It goes when it's pencilled in or replaced, on Start over, when the town is lit, or when a mark that it builds on is lost or changed. Those are all the marks that Hint retraced to reach it, and not just the ones that it names.
- Once Keep, Drop, Undo or Redo has ended the trial, that supposition is an ordinary hint: it goes if its conclusion is on the map, and corrects the opposite arrow.
- In a trial, a supposition says "One of your marks is off" only if it did when it was given or the trial opened, and only while that mark is still off.
- A mark is supposed if it differs from what was there when the trial opened, so one that's changed and changed back isn't. A meter that's pointed by its two dials counts as an arrow.
- Red means that marks disagree with a clue or with each other. A few lit windows mean that a block agrees with its own clues, though it may still be wrong for the town.
- The browser keeps the marks of the whole tour and of the last 100 other towns, and which towns were ever lit, even through a crash. An older town that's still open in a tab keeps its marks there, and its next move saves them again.
- Carry on lists every kept town off the tour that has a dial, maybe or arrow of the player's, or one that Drop would bring back, and was never lit, the most recently played first. A move, an Undo or a hint counts as play, so a town with only a hint takes one of the 100 places, though it isn't listed. Opening a town or looking at the list changes nothing that's saved.
- While a dial on the map has the focus, no number key or Backspace changes another dial. While a block is open, they change none, and Shift and an arrow key point no meter. A hint that selects a dial takes the focus there if it was on a dial, and otherwise leaves it alone.
- Pressing a meter never moves or resizes the map. If the press closes a hint, the strip under the map keeps that hint's room until the next hint or town. It gives up that room while the lights are on, and takes it back if Undo puts them out.
- When Hint or Hint here gives a hint, the page scrolls just far enough to show all of it, or to put its start at the top if it's taller than the window. A hint never scrolls within itself: a long one shrinks the map, and then lengthens the page. The focus doesn't follow, and a dial that takes it isn't scrolled to.
- Start over asks first, with the focus on Cancel. While it asks, no key makes a move, and the second half of a double press doesn't answer. Undo takes back "Clear them".
- A move in another tab clears this tab's Undo for that town, and closes its hint, even in a trial. Starting over doesn't reset the count of hints.

## What's proved

The proofs cover the game's rules, and that no button or key starts over without a yes to a question (app.stet). What the page draws and says, how it passes on each other press, and what the browser really stores are only tested. Nor do the proofs say that a search ends, or that nothing panics.

**Every town** (rules/fairness.stet and town.stet)
- Its blocks cover it with no overlap, and each block's wires run once round it, clockwise. It has no other wires, and every generator is on one.
- No meter reads six, so a meter and one dial leave the other dial just the positions that far ahead and behind. The steps round a block whose meters are all matched make whole turns.
- Its lights come on exactly when the known generator is in its place, and every meter and every number is matched.
- If the solver finishes it, it has just one answer, and some block shows a turn other than 0. That the solver does finish it is checked as each town is made.

**Hints** (rules/hints.stet, block_hints.stet, deduction.stet and supposition.stet)

Each hint's reason is checked as it's given (`Deduction.follows_from`), and the proofs rest on that check. They're about the hints that are found. That none is missed, and how much of your work a hint builds on, are only tested.
- A hint is true of the answer, whatever mistakes you've made, and says something that isn't marked when it's given.
- It builds only on marks that are on the map and are right. A plain hint never argues from a block that shows neither a number nor a dial.
- It never calls a mark wrong while all of them are right.
- A supposition has at most six steps, none of which is another supposition. Hint supposes only when it finds no plain step from the marks that it builds on, which may not be all of yours.
- Hint here points a meter of the block that it's asked about. It never counts along an arrow, or supposes.
- Of the meters that Hint here finds a step for, it takes the first clockwise, and prefers the block's own loop as the reason. Matching each step to its meter and its loop, and starting at the top left, are only tested.

**The game in a tab** (rules/session.stet and moves.stet)
- After any moves, Undo, Redo, changes of town and saves by another tab, the known generator is in its place. If a hint is on show, it still follows from right marks that are on the map, and is true. It isn't marked yet, unless it's a supposition and a trial is open.
- A move, Undo or Redo keeps or closes the hint just as the rules above say, and pencilling it in always closes it.
- The hint on show calls a mark off only if that mark disagrees with it, and always does so then, unless it's a supposition in a trial. That trying one doesn't make it say so is only tested.
- Undo straight after a move takes it back, and Redo then makes it again. There's nothing to undo after a change of town, or once another tab has changed this town's marks.
- A move leaves alone every dial, maybe and arrow that it isn't about, except that lighting the town clears its maybes and arrows. Starting over leaves just the known generator.
- Another tab's save takes away this tab's marks, hint or Undo only if it has different marks, or a different trial, for this town.
- Drop gives back the marks from before Suppose, whatever moves and hints came in between. Suppose and Keep change no mark. The only moves that end a trial are Keep, Drop, starting over and lighting the town. Trials across longer runs of Undo, reloads and tabs are only tested.
- A lit town has no red meter and no open trial. The only move that changes it is starting over, though Undo can take back the move that lit it.
- Asking for either kind of hint changes no mark, and adds one to the count of hints unless it gives the one on show. No move, Undo or Redo changes that count.
- What Hint gives doesn't depend on the hint on show. If Hint here has nothing to give, the game stays as it was.

**Red** (rules/walk.stet and marks.stet)
- While all your dials and arrows are right, no meter or block is red, and an open block's steps lead only to right positions.
- If a block's dials are all set and miss one of its clues, it or one of its meters is red.

**Saving** (rules/notebook.stet, marks.stet and places.stet)

A *sheet* is what's saved for one town: its marks, its trial and its count of hints.
- Opening a sheet puts the known generator in its place. It loses only marks that aren't on the town's map, and a lit town's arrows. The same goes for the marks that Drop would bring back, and a trial stays open unless the town is lit or Drop would light it.
- Saving a sheet changes no other, except that off the tour, the one played longest ago makes way for a 101st. No sheet of the tour is dropped, though telling those by their names is only tested.
- A town that was saved as lit stays on the list of lit towns, even once its sheet is dropped.
- Carry on has just the saved towns off the tour that were never lit and have a mark besides the known generator, now or after Drop. Each is there once, the most recently played first, and its address names that same town. This assumes that a sheet has its known generator, as all that the page saves do.

## What's checked as it runs

Each town is checked as it's made: the solver has to finish it without a guess, and at most one meter in twenty may read 0. For a hard town the solver may suppose, and plain steps have to fall short, even with every loop shown. None is handed out that fails, and the proofs of one answer and of a shown turn rest on that.

Each Undo and Redo checks that it stays in the same town, and the proof that a hint outlasts them rests on that.

## What's only tested

- That a link or a saved sheet goes on naming the same town. Every clue is pinned for the whole tour, Crossed Wires, 23 random towns of each size, hard or not, and 17 daily ones.
- That the planner's search ends, and gives a town of the right size, with its long blocks and one meter to a street. A separate brute-force search confirms the one answer of each tour town, of Crossed Wires, of 20 Hard Boroughs and of 54 small towns.
- That the search for suppositions misses none, and finds each in its fewest steps, so that none is needless. It's compared with a slow search, and so is the check that plain steps fall short with every loop shown.
- That a hard town opens within two seconds. This was measured by hand, and no test repeats it. All 300,000 were planned, and in Chromium a typical one opened in 0.3 s and the slowest, Hard Capital no. 84088, in 1.5 s. A slow phone will take longer.
- That the opening advice leads to a first arrow.
- That there's always a hint until the town is lit.
- A hint's words. A separate reader checks their starting corner, positions, steps and totals against the map, and that they make a real conflict, for every hint through 80 towns, most with mistakes marked on them. It also follows each step of the suppositions in 90 hard towns, and reads Hint here's for every block of 40 towns.
- That Hint here misses no meter, which is compared with a slow search, and builds on all the work that Hint does but not on a guess. Also that the page asks about the open block and leaves it open, and when its message comes and goes.
- What a move does to the marks that it names, the loop's running total, and what turns red when a block is only partly set.
- That the page passes each move, address and other tab's save to the game, and saves the result. Two tabs play at random beside a plain model, which also covers longer runs of Undo and Redo.
- That a tried supposition keeps its words and its numbers on the page.
- Which marks are drawn and announced as supposed, and the numbers that a supposition puts on the map.
- That keys change only the focused dial, while the focus and the selection are moved at random, and that no key marks anything but the selected dial and its meters.
- That the map and the page keep their place and size as meters are pressed, in six windows, with hints, trials and tools drawn at random.
- That a hint is brought into the window, by both buttons and both keys, in four windows.
- Start over's question: its words, its focus, and what keys, Back and a double press do while it's open.
- That Towns draws Carry on, follows another tab's play, saves nothing, and fits a phone with 100 entries.
- That the first release's notebook is carried over, and that marks don't rely on the storage that a crash can lose.
- All that the page draws, and its controls: the map, the spiral, keys, dragging, addresses and fitting a phone.

## The code

| In site/src | What it has |
|-|-|
| rules/ | Towns, marks, deduction, suppositions, hints, the planners and a tab's game, with every claim and no views |
| game.stet, travel.stet, keys.stet, focus.stet, trial_bar.stet | The page's state and saving, addresses, the keyboard and its focus, and a trial's buttons |
| map/, bench/, guide/ | The town's drawing, the panel beside it, and the hints and rules |

Saved marks and links name a town by its seed, so a change to a planner or the deductions can change people's towns. rules/pinned.tests is there to catch that.

The page uses Stet's look, icons, dialog, toasts, tooltips, shortcuts and extra/undo. It leaves out extra/zoomable, which would need the drag and the arrow keys that work the dials, so the largest towns are small on a phone. It also leaves out widgets/list_keys, which moves along a list and not over a grid. Carry on's entries are a grid of plain buttons, like the rest of Towns, with no columns for extra/data_table to sort.
