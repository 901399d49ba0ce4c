# Frogs Puffing in Turn

A logic puzzle in HTML and SVG. Frogs sit in a pond, all hoping to look bigger than an ox. One at a time, each swelled into the largest square that fit. From a few of their sizes, a few totals of open water and what the ox saw, find every size, and an order of puffing that produces them.

It's written in Stet, whose pages are experimental. This one has been tried only in Chromium.

    stet run --watch           # serves the page, and prints its address (needs Node 22.15 or later)
    stet test --scripts        # runs the tests, and surveys 20,000 wild ponds
    slow/every_wild_pond.sh    # surveys all 400,000, in about eight minutes
    stet prove                 # proves the claims
    stet release               # writes the site to site/dist

## How to play

1. **Size the frogs.** Drag outward from one, or tap it and then choose or cross out sizes. "Cross out overlaps", or the key O, crosses out those that would overlap a frog that has its size. A dark belly shows a size that's given. A sign on the bank counts the open cells in its row or column.
2. **Work out who went first.** Draw an arrow from a frog to one that puffed after it, and the line-up follows. You can also drag the line-up itself. An arrow with an eye on it is a sighting: the ox saw that frog go first.
3. **Let them puff.** They take their turns, and stop at the first frog that isn't the size you marked.

The ox gives hints, each with its reason. There are fourteen set ponds, a pond of the day, and four kinds of wild pond, each with an address to share. Work is saved in the browser. "How to play" lists the keys.

## The rules that it keeps

- A frog sits on a cell, and its size is its width: 1, 3, 5 and so on. One that's waiting fills its own cell.
- In its turn, a frog takes the largest centered square that fits. Touching at a corner stops it.
- A sighting says that one frog puffed before another, though not necessarily just before.
- A pond's solution is the sizes that meet its givens and totals, and that come from some order that obeys all its sightings. Each pond has one, which can be found without guessing. Sizes that fit snugly, but that no such order produces, aren't a solution.
- Every sighting is needed: without any one of them, other sizes would fit the pond too.
- An answer is a size for every frog and a line-up. Any line-up that produces the right sizes wins, even against a sighting.
- A stray frog is reported first, and then a missed total. If there's neither and the sizes are wrong, the ox names the first listed sighting that the line-up goes against.
- The player's arrows are notes, and aren't judged. A circle of them turns red at once, and one that the line-up goes against is dashed.
- Sightings are part of the pond, so nothing erases them. They're listed by the earlier frog's name, and then the later's.
  - A fresh line-up obeys them. It can be dragged against one, which is then dashed.
  - Drawing an arrow that's already a sighting adds no arrow, but the line-up follows. A hint may offer that, to put a line-up right.
  - A circle may run through sightings, but only the player's own arrows in it turn red. Whenever the line-up follows the arrows, it obeys every sighting and every arrow that isn't red.
  - A hint names each sighting that its reason depends on. The ox never offers to erase one, or to draw an arrow that contradicts them.
- Whatever is marked, every arrow and sighting ends at the frog that it goes to. Its tip points toward that frog, and lies on it, or within half a cell of its square or of the sizes that float above it.
- No arrow hides a frog's size or letter, which are drawn over it. It stops short or bends, to either side, so that they don't hide its head or its eye. Nor does it go under one in its last cell, where it would seem to end.
  - An arrow that would run under its own frog's size or letter starts beyond it, so that no speck of its tail is left on the other side.
  - A sighting bends, to either side, so that no sighting's head lies on another. The player's arrows never move a sighting, and may still cross one or each other.
  - Reaching the right frog comes first. Where no way there is clear, a label may hide a head or an eye, and a sighting's head may lie on another sighting.
- On a phone that's held sideways, the whole pond fits on the screen, and stays there while the panel scrolls beside it.
- A given size never changes, and a frog always keeps at least one of its own choices.
- A frog's chosen size and its crossings-out are separate. Both are saved and undone, and Start over clears both.
  - Choosing a size keeps the crossings-out. If that very size was crossed out, it alone comes back.
  - Crossing out another size, or bringing one back, keeps the choice. The chosen size can't be crossed out.
  - Taps go up through the sizes that aren't crossed out, and then clear the choice. Clearing keeps the crossings-out.
  - A frog with just one size not crossed out has that size. A tap doesn't change it, and clearing it brings back all its sizes.
  - Hints, totals and the verdict count a chosen size as the frog's only one. The ox's "Clear it" drops the choice, and the crossings-out too if the right size is among them.
  - In older saved work, a frog with one size has it chosen, with nothing crossed out. One with several has the rest crossed out.
- "Cross out overlaps" works with either tool, and only when it's pressed. On frogs that have no size, it crosses out the sizes that would overlap a frog that has one, and no others. Touching isn't overlapping.
  - It goes by the player's marks, right or wrong, and uses no totals or sightings. If all the marks were right, they still are.
  - A frog that it leaves with one size has that size, and the same press goes on from there.
  - If wrong marks make all of a frog's open sizes overlap, it keeps the smallest, since a frog always keeps one. The overlap then shows in red.
  - Frogs that had a size, the arrows and the line-up don't change, and the selected frog stays selected.
  - These are ordinary crossings-out, and one Undo takes back the whole press. A press that changes nothing adds no step to Undo.
  - The ox says how many he crossed out, until the next move, hint, show or change of pond. Undo and Redo are moves. Like a hint, a press ends a show.
- Whatever is marked, drawn or dragged, what the ox says in a hint is true, and following the hints wins.
- A pond is recorded as solved only after a verdict of solved on that pond. Ticks that are already in the browser are taken on trust.
- Start over shows those words on every screen, and doesn't ask first. Undo takes it back, until the page is reloaded or another pond is opened.
- A press is a tap until it has moved half a cell, wherever on a frog it lands.
- Dragging a frog, an arrow or the line-up works whatever text is selected.
- A swipe with one finger that starts on a frog is a drag, and doesn't scroll.
- A pinch zooms wherever the fingers land, and never changes any work. A second finger drops any drag that's under way, on the pond or in the line-up.
- A tab never erases work that it hasn't shown. If it missed another tab's save on the same pond, its next move is dropped, and it shows the newest work instead. Undo and Redo work while the pond is as this tab left it.
- Nothing that's saved, won or damaged on one pond costs another pond's work or tick, even from another window at the same moment. Each pond's work, and each tick, is saved under a key of its own.
  - Of two moves on the same pond at the same instant, either may stand.
  - Only what can't be read is left out: one pond's work, or one tick. Saved text that isn't JSON at all starts afresh.
  - Older pages kept every pond in one text, which is still read and never changed. Its ticks all count, and its work on a pond counts until this page saves a move there. An older page that's still open doesn't see newer saves.
  - If the browser refuses a save, the page says so and play goes on. The next move or win tries again, except on a pond that another tab has saved meanwhile.
- The bare address opens the pond that was played last, and turns into that pond's own address.
- An address that names no pond opens First Puff, and shows "That address names no pond." until the next move or change of pond. A move turns it into First Puff's own address. The bare address never shows that notice.
- "Next pond" goes through the set ponds, and from the last to a watched pond. From a wild pond it goes to another of that kind.
- Unfinished wild ponds aren't listed. Their work is kept, and their addresses lead back to it.
- A wild address always gives the same pond, since links, saved work and the pond of the day depend on it.
- Each frog and each rock has a cell of its own, and a pond has at most 13 frogs, one for each name.
- A wild pond has what this table says, and each of its frogs would be 3 to 9 wide if it went first. Rocks that the generator puts on one cell stay merged, so a difficulty promises up to 2 or 3 rocks. About one pond in seven has fewer than the most.
- Lining up biggest first, with ties in name order, never wins a watched pond.

| Difficulty | Cells each way | Frogs | Rocks | Totals | Given sizes | Sightings |
|-|-|-|-|-|-|-|
| Gentle | 10 | 6 | up to 2 | 2 | 2 | none |
| Tricky | 13 | 9 | up to 2 | 3 | 2 or 3 | none |
| Fiendish | 15 | 13 | up to 3 | 4 | 2 to 4 | none |
| Watched | 13 | 9 | up to 2 | 2 | at most 2 | 2 to 4 |

## What's proved

The proofs are about the rules, and not the page. That a tap or a button uses the right rule, and that the drawing and the ox's words match its answer, are only tested. So are a few short definitions, such as which cells make up a row. No proof says that a search ends, or that the code can't panic.

The files named here are in site/src/rules, apart from cast.stet, saving.stet and app.stet, which are in site/src.

- **Ponds** (pond.stet, cast.stet). Every frog and rock is inside the banks on a cell of its own, and every frog has a name.
- **Puffing** (puffing.stet). In any order, no frog ends up overlapping a bank, a rock or another frog. Each would overlap something if it grew once more, and what stopped it was already there in its turn.
- **One solution** (puzzle.stet). Every pond that opens, set or wild, has exactly one solution. Without any one of its sightings, it would have another. Each pond is checked for this as it's loaded, and the proof is that no bad pond passes the check.
- **Totals** (water.stet). The open water in a row or column is the number of its cells that have no rock and no frog.
- **Marks** (worksheet.stet). Whatever is done or was saved, a given size stays as it is. Each frog keeps at least one size, and only sizes that it has room for. A chosen size is never crossed out, and counts as the frog's only one. Choosing, crossing out, tapping and clearing each do what the rules above say, and change no other frog. If a frog has at least two sizes left, trying one and clearing it changes no crossings-out.
- **Crossing out overlaps** (overlaps.stet). A press changes only frogs that had no size. Each size that it crosses out would overlap a frog that has a size, perhaps from that same press. It leaves no such size on a frog that still has no size, and never takes the smallest that a frog has left. Right marks stay right, and it counts correctly how many sizes went. That one Undo takes back a press, and that nothing else sets one off, are only tested.
- **Saved work** (worksheet.stet, progress.stet) comes back with the same choices, crossings-out, arrows and line-up, after being written as text and read again. A move is accepted for saving exactly when the pond's saved work is still what the tab says it was showing. That the tab says so truly, that the text reaches the browser, and what older work means are only tested.
- **Several windows** (progress.stet, saving.stet). No two ponds share a key in storage. A move adds only its own pond's work and the last pond played to what's waiting to be written, and a win only its own tick. Nothing else is written for them. Whatever another window writes under one pond's keys, every other pond keeps its work and tick. That the tab reads storage just before and after it writes, and so stops waiting to write what it has saved, is only tested.
- **The verdict** (verdict.stet). It's "solved" exactly when every frog has its right size, and the line-up produces those sizes. A frog is blamed only if it's the first to go wrong. The totals are blamed only if no frog goes wrong and one of them is missed. A sighting is blamed only if nothing else can be, and it's the first listed one that the line-up goes against.
- **Solved ponds** (progress.stet, level.stet, app.stet). Handing in an answer ticks a pond exactly when the answer is for that very pond and is judged solved. A win changes no work and no other tick. Saving work changes no tick and no other pond's work, and no two ponds share an address. Nothing writes to storage but saving work, recording a win and the sound switch. That the page's saves and wins go by these rules is only tested, and ticks that are already in the browser are taken on trust.
- **Circles** (arrows.stet, worksheet.stet). A player's arrow is flagged exactly when it's in a circle, which may be of any length and may run through sightings. A sighting is never flagged.
- **The line-up** (arrows.stet, worksheet.stet). A fresh one obeys every sighting. Once an arrow is drawn, or a flagged one is erased, it obeys every sighting and every arrow that isn't flagged. If it already obeys every arrow and sighting, it's left alone. Otherwise a frog is overtaken only while it waits for one that has an arrow or a sighting to it. Drawing and erasing never change the sightings, and none of the player's arrows is ever a sighting.
- **Deduction** (deduction.stet). While the player's marks are right, it never rules out a right size.
- **Hints** (hints.stet, reasons.stet). Every hint is true, and so is its reason, given the sizes that the player has left. None offers to cross out a right size, to erase a sighting, or to draw an arrow that contradicts the sightings. None says that the sizes or the line-up are right when they aren't. The sightings that a reason names are the pond's own, and are enough for it. "Clear it" keeps a frog's crossings-out unless the right size is among them. That the other hints' buttons do what they offer, that a reason names no spare sighting, and that following the hints wins are only tested.
- **Wild ponds** (wild.stet, watched.stet) have the width, and the number of frogs and totals, that wild.stet sets for their difficulty. Every frog would be 3 to 9 wide if it went first, and no more than a third of the sizes are given. A watched pond has at most 2 given sizes and 2 to 4 sightings, and lining up biggest first doesn't win it. No other kind has sightings. Most of these limits hold because the generator checks each draft, and throws away those that fail. The number of rocks, and the fewest given sizes, are only tested.

## What's checked as it runs

Each of these panics if it fails. The tests below are the only evidence that none does.

- A set pond's sketch can be solved by deduction.
- While the line-up is put in step with the arrows and sightings, some frog can always go next.
- Each sighting that a hint names lies on a chain from its frog.
- When no size is wrong and deduction has no step left, every frog has its size, so there's a hint to give.

## What's only tested

- **Every wild address.** survey/ loads each one, holds it to the table above, and follows the hints to a win, from a clean sheet and from one random muddle. It also compares all that a player is shown with survey/fingerprints.txt, which has a line for each thousand addresses. That's also the only evidence that the generator's search ends.
  - The gate surveys 20,000 addresses, including the ponds of the day from 2025 to 2032. A change that altered only a few ponds could get past it, so run slow/every_wild_pond.sh after any change in site/src/rules. All 400,000 passed on 2027-01-09.
  - The survey runs as native code, and the gate holds just five addresses to the same ponds in JavaScript. One-off runs under `stet test --js` on 2027-01-09 matched the fingerprints of all 300,000 gentle, tricky and fiendish ponds, before sightings were added, and of 5,000 watched ones.
- That the set ponds pass the check, and that hints lead from a random muddle to a win on them.
- That every arrow and sighting ends at its own frog, in random ponds with random marks.
- That there's always a clear way there. If there weren't, an arrow would take the plain route, and a sighting the roomiest. A one-off run on 2027-01-09 found no hidden head or eye, and no head touching another sighting, in any watched pond: after each hint that crosses out a size, and marked at random in ten ways. Nor was a head hidden on any arrow that could be drawn in the set ponds and 2,500 wild ones.
- That saves from two windows at once are both kept. The tests hand each window the other's writes afterward, and two real windows were raced once, by a script.
- That frogs are numbered in name order, so that sightings are listed by name.
- That a damaged entry in what's saved costs nothing else.
- All of the page: what it draws and says, taps, drags and pinches, dragging while text is selected, the keys, undo, saving, several tabs, the address, which pond is today's, handing in the worksheet when a show ends, arrows keeping clear of labels, sightings keeping clear of each other, the fit on a phone, and the room around the header.

Puffing and crossing out overlaps are also compared with slow models that paint cells, and eight watched ponds with a search of every order. How quickly a pond opens was only measured by hand: in JavaScript, a watched pond takes 43 ms to make on average and a fiendish one 60 ms, though about one watched pond in a hundred takes twice as long as a fiendish one. The croaks are run by a test, but nobody has listened to them. Touches are emulated, and no real phone was tried. Colors, including the keyboard's focus ring, are only checked by eye.

## Stet's parts

It uses the look, icons, dialog, tooltips, shortcuts, extra/undo, and extra/sortable for the line-up and for drags on the pond. Three that might have fitted were left:

- widgets/toasts, since a warning about a circle has to stay until it's mended. The ox says it instead. Nor has it a call to take a toast down, as the notice about an address needs, so that's the look's alert.
- extra/zoomable, since a drag and a double tap already size the frogs, and the browser's own pinch zooms the page.
- storage.records, since it loads after the page opens, and lets the later of two saves win. A move has to be checked against the newest work at once, so saving.stet uses `Storage`, and draws its own warning.
