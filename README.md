# Frogs Puffing in Turn

A logic puzzle in HTML and SVG. Frogs sit in a pond, all hoping to look bigger than an ox. One at a time, each swelled into the largest square that fit. From a few of their sizes and a few totals of open water, find every size, and an order of puffing that produces them.

It's written in Stet, whose pages are experimental. This one has been tried only in Chromium.

    stet run --watch    # serves the page, and prints its address (needs Node 22.15 or later)
    stet test           # runs the tests
    stet prove          # proves the claims
    stet release        # writes the site to site/dist

## How to play

1. **Size the frogs.** Drag outward from one, or tap it and then choose or cross out sizes. A dark belly shows a size that's given. A sign on the bank counts the open cells in its row or column.
2. **Work out who went first.** Draw an arrow from a frog to one that puffed after it, and the line-up follows. You can also drag the line-up itself.
3. **Let them puff.** They take their turns, and stop at the first frog that isn't the size you marked.

The ox gives hints, each with its reason. There are twelve set ponds, a pond of the day, and wild ponds at three difficulties, each with an address to share. Work is saved in the browser. "How to play" lists the keys.

## The rules that it keeps

- A frog sits on a cell, and its size is its width: 1, 3, 5 and so on. One that's waiting fills its own cell.
- In its turn, a frog takes the largest centered square that fits. Touching at a corner stops it.
- Each pond's sizes have one solution, which can be found without guessing. Sizes that fit snugly, but that no order produces, aren't a solution.
- An answer is a size for every frog and a line-up. Any line-up that produces the right sizes wins.
- Arrows are notes, and aren't judged. A circle of them turns red at once, and one that the line-up goes against is dashed.

## What's proved

The claims are in site/src/rules, which has no vars or views. They cover calls that return, so none says that the code can't panic or that a search ends.

- **Puffing** (puffing.stet). In any order, no frog ends up overlapping a bank, a rock or another frog. Each would overlap something if it grew once more, and what stopped it was already there in its turn.
- **One solution** (puzzle.stet). For every puzzle that can be built, set or wild, some order produces sizes that meet the clues, and no order produces other sizes that do. Each pond is put through deduction as it's loaded, and the proof is that this check lets no other kind through.
- **Totals** (water.stet). The open water in a line is the number of its cells that have no rock and no frog.
- **The verdict** (verdict.stet). It's "solved" exactly when every frog is marked with its right size and the line-up produces those sizes. Reading the marks from the player's choices is only tested.
- **Circles** (arrows.stet). Every arrow in a circle of any length is found, and none is found if some order obeys all the arrows. That arrows merely next to a circle are left out is only tested.
- **Deduction** (deduction.stet), which the hints use, never rules out a size of a solution that the player's marks still allow.

## What's only tested

- That the set ponds pass the check, and that the generator finds wild ones that do.
- That the line-up follows the arrows, that given sizes can't be changed, and that hints lead from any muddle to a win.
- All of the page: what it draws and says, taps and drags, the keys, undo, saving, several tabs, and the fit on a phone.

Puffing is also compared with a slow model that paints cells. The croaks are run by a test, but nobody has listened to them.

## Stet's parts

It uses the look, icons, dialog, tooltips, shortcuts, extra/undo, and extra/sortable for the line-up and for drags on the pond. Two that might have fitted were left:

- widgets/toasts, since a warning about a circle has to stay until it's mended. The ox says it instead.
- extra/zoomable, since a drag and a double tap already size the frogs, and the largest pond fits a phone.

Changing rules/wild.stet or the deductions changes which pond a wild address leads to. The set ponds are drawn out in rules/lessons.stet, so they stay as they are.
