# Generators Out of Step

A logic puzzle in HTML and SVG. Every generator in a dark town stands at one of twelve positions, like the hand of a clock, and only one is known. Meters show the gap between neighbors, but not which is ahead. Some blocks show how many full turns the steps round them make. Set every dial, and the lights come on.

- **Select a block** to choose the signs of its steps, and watch them wind round a dial. Once the loop closes, one button sets its dials.
- **Select a dial** to set it or to mark its maybes. A mouse can also drag its hand.
- **Press a meter** to point it at the generator that leads.
- **Hint** gives one deduction, with the reason for it. **Rules** has pictures and the keys.

There's a tour of twelve towns, whose first four teach the game, a town for each day, and random towns in four sizes. A town's address can be shared.

It's written in Stet, whose pages are experimental, and has only been tried in Chromium.

    stet run --watch    # serves the page, and needs Node 22.15 or later
    stet prove          # proves the claims
    stet test           # runs the tests, some of them in Chromium
    stet release        # writes the site to site/dist

## The rules that it keeps

- A gap is a whole number of steps from 0 to 5. Positions are numbered 1 to 12, as on a clock.
- Turns are counted clockwise round a block, and have a sign. Every town shows one that isn't 0, since nothing else tells the answer from its mirror image.
- Every town has one answer, which can be reached without a guess.
- A hint settles which generator leads only when the opposite choice conflicts with a shown loop or dial. The brief doesn't say whether a block with no number is a shown loop. Here it counts only once one of its dials is set, and the hint names that dial.
- Hints never look at the answer. They retrace the reasoning from the known generator, and correct a wrong mark when they come to it. A hint may also just count along an arrow to set a dial.
- Red means that marks disagree with a clue or with each other. A few lit windows mean that a block agrees with its own clues, though it may still be wrong for the town.
- The browser keeps the marks of the last 100 towns, and which towns were ever lit. A move in another tab clears this tab's Undo for that town. Starting over doesn't reset the count of hints.

## What's proved

- No meter reads six, and a meter and one dial leave the other dial just the positions that far ahead and behind.
- The lights come on only if the known generator is in its place, and every meter and every number is matched.
- A town that the solver finishes has exactly one answer. Each town is checked that way as it's made, and none is handed out that fails.
- Every hint passes the rule above (`Deduction.follows_from`), using only marks that are on the map, and says something that isn't marked yet.
- That rule never leads from right marks to a wrong one, and a hint is true of the answer whatever mistakes the player has made.
- No move or saved sheet changes the known generator. No move but starting over changes a lit town, though Undo still works.
- The steps along a chain of matched wires lead from its first dial to its last, so a loop always makes whole turns.

These are about calls that return. That the planner's search ends is only tested.

## What's only tested

- That a town's wires and blocks are the ones that its streets call for, and that blocks run clockwise. A separate brute-force search confirms the one answer of each tour town, and of 54 small ones.
- That there's always a hint until the town is lit, and the words that explain it.
- The loop's running total, the dials that it sets, and what turns red.
- All that the page draws and does: the map, the spiral, keys, dragging, Undo, addresses, saving, two tabs at once, and fitting a phone.

## The code

| In site/src | What it has |
|-|-|
| rules/ | Towns, marks, deduction, hints and the planner, with every claim and no views |
| game.stet, travel.stet, keys.stet | The game in progress, addresses and the keyboard |
| map/, bench/, guide/ | The town's drawing, the panel beside it, and the hints and rules |

Saved marks and links name a town by its seed, so a change to the planner or the deductions can change people's towns. A test pins the tour to catch that.

The page uses Stet's look, icons, dialog, toasts, tooltips, shortcuts and extra/undo. It leaves out extra/zoomable, which would need the drag and the arrow keys that work the dials, so the largest towns are small on a phone. It also leaves out widgets/list_keys, which moves along a list and not over a grid.
