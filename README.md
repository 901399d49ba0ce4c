# Frogs Puffing in Turn

This is a logic puzzle for anyone who likes to reason a grid out without guessing. Frogs sit in a pond, all hoping to look bigger than an ox. One at a time, each swelled into the largest square that fit. From a few clues, you find every frog's size, and an order of puffing that produces those sizes.

There are fourteen set ponds, a pond of the day, and four difficulties of wild pond, each with an address to share. The page is HTML and SVG, and saves your work in the browser. It's written in Stet, whose pages are experimental, and has been tried only in Chromium.

## Solve your first pond

You need Stet, and Node 22.15 or later. Run this in the project's folder, and open the address that it prints.

    stet run --watch

A first visit opens "1. First Puff", which is also under "Ponds". Here it is before and after you solve it. The capitals are where Ada, Bo, Cy and Dot sit, the small letters are the rest of their bodies, and # is a rock.

         1 2 3 4 5 6 7 8 9        1 2 3 4 5 6 7 8 9
      1  . . . . . . . . .     1  . . . . . . . . .
      2  . . . . b b b # .     2  . a a a b b b # .
      3  . . A . b B b . .     3  . a A a b B b . .
      4  . . . . b b b . .     4  . a a a b b b . .
      5  . . . . . . . . .     5  . c c c c c . . .
      6  . . . . . . . . .     6  . c c c c c . . .
      7  . . . C . . d d d     7  . c c C c c d d d
      8  . . . . . . d D d     8  . c c c c c d D d
      9  . . . . . . d d d     9  . c c c c c d d d

Bo and Dot have dark bellies, which means that their size of 3 is given. The sign beside row 3 says that three of its cells end up as open water.

1. Row 3 has nine cells, and Bo covers three, so Ada has to cover three more. Click Ada, and then the 3 in the panel.
2. Nothing would touch Cy at 1 or 3 wide, so Cy kept growing. Click Cy, and then the 5.
3. Press "Let them puff!". Ada is first in the line-up, and the ox says "Ada swelled to 5, and not 3, since nothing was in the way yet. Someone else has to go first, or a size is wrong."
4. Bo could stop Ada by going earlier. Press "Arrows", and click Bo and then Ada. The line-up becomes Bo, Ada, Cy, Dot.
5. Press "Let them puff!" again. The ox says "Solved! Cy got to 5 wide. Most impressive. I happen to be 7."

You can also drag outward from a frog to size it, cross out sizes, and drag the line-up. "Hint" gives a next step with its reason, and "How to play" lists the keys.

## Rules that must always hold

1. No frog puffs over a bank, a rock or another frog, and each would overlap something if it grew once more.
2. Every pond has one solution, which can be found without guessing. Without any one of its sightings, other sizes would fit too.
3. Any line-up that produces the right sizes wins, even against a sighting. A pond is ticked only after such a win on that pond, though ticks that are already in the browser are taken on trust.
4. A given size never changes, nothing erases a sighting, and a frog always keeps at least one of the sizes that it has room for.
5. A circle of arrows is flagged at once.
6. Whatever the player has done, every hint is true, and following the hints wins.
7. Every arrow and sighting ends at the frog that it goes to.
8. Nothing that's saved, won or damaged on one pond costs another pond's work or tick, even from another window at the same moment. A tab never erases work that it hasn't shown.
9. A wild address always gives the same pond, since links, saved work and the pond of the day depend on it.

## The other rules

### The puzzle and the verdict

- Each frog and each rock has a cell of its own, and a pond has at most 13 frogs, one for each name.
- A frog's size is its width: 1, 3, 5 and so on. It fills its own cell until its turn, and then takes the largest centered square that fits. Touching at a corner stops it.
- The clues are given sizes, totals of open water in a row or column, and sightings. A sighting is an arrow with an eye, and says that one frog puffed before another, though not necessarily just before.
- The solution is the sizes that meet the givens and totals, and come from some order that obeys every sighting. Fitting snugly isn't enough.
- An answer is a size for every frog and a line-up. The ox blames the first frog that strays from its marked size, or else a missed total. If the sizes are wrong with neither, he names the first listed sighting that the line-up goes against.

### Marking sizes

- A frog's chosen size and its crossings-out are separate, and both are saved and undone. Hints, totals and the verdict count a chosen size as the frog's only one.
- Choosing a size brings it back if it was crossed out, and the chosen size can't be crossed out. Otherwise neither kind of mark changes the other.
- Taps go up through the sizes that aren't crossed out, and then clear the choice. Clearing keeps the crossings-out.
- A frog with just one size left has that size. A tap doesn't change it, and clearing it brings back all its sizes.
- Start over clears the pond's work without asking. Undo takes it back, until the page is reloaded or another pond is opened.

### Cross out overlaps

- This button, or the key O, works with either tool, and only when it's pressed. On frogs that have no size, it crosses out just the sizes that would overlap a frog that has one. Touching isn't overlapping.
- It goes by the player's marks, right or wrong, and uses no totals or sightings. Right marks stay right.
- If it leaves a frog with one size, the same press goes on from there. If all of a frog's sizes would overlap, the frog keeps the smallest, and the overlap shows in red.
- It makes ordinary crossings-out and changes no other work, and the selected frog stays selected. One Undo takes back a whole press, and a press that changes nothing adds no step.
- Like a hint, it ends a show. The ox says how many sizes went, until the next move, Undo, Redo, hint, show or change of pond.

### Arrows, the line-up and hints

- The player's arrows are notes, and aren't judged. A circle may run through sightings, but only the player's arrows in it turn red.
- A fresh line-up obeys the sightings. Whenever it follows the arrows, it obeys every sighting and every arrow that isn't red. It can be dragged against either, which is then dashed.
- Drawing an arrow that's already a sighting adds none, but the line-up follows, and a hint may offer that.
- Sightings are listed by the earlier frog's name, and then the later's.
- A hint names each sighting that its reason depends on. It never offers to erase one, or to draw an arrow that contradicts them.
- The hint "Clear it" drops a frog's choice, and its crossings-out too if the right size is among them.

### How arrows are drawn

- A tip points toward its frog, and lies on it, or within half a cell of its square or of the sizes that float above it.
- The frogs' labels are drawn over the arrows. So an arrow stops short, or bends to either side, to keep its head, its eye and its last cell out from under them. It starts beyond its own frog's labels if it would run under them.
- A sighting also bends so that no sighting's head lies on another. The player's arrows never move a sighting, and may cross one or each other.
- Reaching the right frog comes first. Where no way is clear, a label may hide a head or an eye, and a sighting's head may lie on another sighting.

### Pointers and screens

- A press anywhere on a frog is a tap until it has moved half a cell. One finger that swipes from a frog drags it, and doesn't scroll.
- Every drag works whatever text is selected.
- A pinch zooms wherever the fingers land, and never changes any work. The second finger drops any drag that's under way.
- Start over shows those words on every screen. On a phone that's held sideways, the whole pond stays on the screen while the panel scrolls beside it.

### Saving

- Each pond's work, and each tick, has a key of its own. Only what can't be read is left out, and text that isn't JSON at all starts afresh.
- If a tab missed another's save on the same pond, its next move is dropped, and it shows the newest work. Of two moves on one pond at the same instant, either may stand. Undo and Redo work while the pond is as this tab left it.
- If the browser refuses a save, the page says so and play goes on. The next move or win tries again, except on a pond that another tab has saved meanwhile.
- Older pages kept every pond in one text, which is still read and never changed. Its ticks all count, and its work on a pond counts until this page saves a move there. An older page that's still open doesn't see newer saves.
- In work that was saved without marks, a frog with one size has it chosen, with nothing crossed out. One with several has the rest crossed out.

### Addresses and wild ponds

- The bare address opens the pond that was played last, and turns into that pond's own address.
- Any other address that names no pond opens First Puff, and says "That address names no pond." until the next move or change of pond. A move turns it into First Puff's own address.
- "Next pond" goes through the set ponds, and from the last to a watched pond. From a wild pond it goes to another of that difficulty.
- Unfinished wild ponds aren't listed, but their addresses lead back to their work.
- A wild pond has what this table says, and each of its frogs would be 3 to 9 wide if it went first. Rocks that land on one cell merge, so about one pond in seven has fewer than the most.
- Lining up biggest first, with ties in name order, never wins a watched pond.

| Difficulty | Cells each way | Frogs | Rocks | Totals | Given sizes | Sightings |
|-|-|-|-|-|-|-|
| Gentle | 10 | 6 | up to 2 | 2 | 2 | none |
| Tricky | 13 | 9 | up to 2 | 3 | 2 or 3 | none |
| Fiendish | 15 | 13 | up to 3 | 4 | 2 to 4 | none |
| Watched | 13 | 9 | up to 2 | 2 | at most 2 | 2 to 4 |

## What's proved

The proofs are about the rules, and not about what the page does with them. They take a few short definitions on trust, such as which cells make up a row. None says that a search ends, or that the code can't panic.

- **Puffing.** Frogs and rocks have cells of their own, and every frog has a name. Rule 1 holds in any order, and what stopped a frog was already there in its turn. A total counts the cells that have no rock and no frog.
- **One solution.** Every pond that opens has exactly one, and needs each of its sightings. That's checked as each pond loads, and the proof is that no bad pond passes the check.
- **The verdict.** It's "solved" exactly when every size is right and the line-up produces them. Otherwise blame falls only as the rules above say. Handing in an answer ticks a pond exactly when it's for that pond and is judged solved.
- **Marks.** Rule 4 holds whatever is done or was saved. Choosing, crossing out, tapping and clearing do what the rules above say, and change no other frog.
- **Cross out overlaps.** It crosses out only sizes that would overlap, and leaves none on a frog that still has no size. It never takes a frog's smallest size, keeps right marks right, and counts correctly.
- **Arrows.** A player's arrow is red exactly when it's in a circle, of any length. A fresh line-up obeys every sighting. Once an arrow is drawn or a red one is erased, it obeys every sighting and every arrow that isn't red. In getting there, a frog is overtaken only while it waits for another.
- **Hints.** Every hint is true, and so is its reason, given the sizes that the player has left. None crosses out a right size, erases a sighting or contradicts the sightings. The sightings that a reason names are enough for it, and "Clear it" does what the rules say.
- **Saving.** Work comes back the same after it's written as text and read again. A move is accepted exactly when the saved work is still what the tab says it was showing. No two ponds share an address or a key. A move or a win changes no other pond's work or tick, and nor does another window's write under one pond's keys. Nothing writes to storage but a move, a win and the sound switch.
- **Wild ponds.** Each has the width, frogs and totals that difficulty.stet sets, and at most a third of its sizes are given. Each frog would be 3 to 9 wide if it went first. Only a watched pond has sightings. It has 2 to 4, and at most 2 given sizes, and biggest first doesn't win it. Most of this holds because drafts that fail a check are thrown away.

Four things are checked as the page runs, and panic if they fail, which no test has seen. A set pond can be solved by deduction, some frog can always go next in a line-up, each sighting that a hint names lies on a chain from its frog, and there's always a hint to give.

## What's only tested

- **The whole page.** That covers what it draws and says, taps, drags, pinches, keys, Undo, addresses, listing by name and the fit on a phone. It also covers whether each button, save and win uses the right rule. Touches are emulated, and no real phone was tried. Colors are only checked by eye, and nobody has listened to the croaks.
- **That following the hints wins,** from a clean sheet or a random muddle. Nor is it proved that the hints' other buttons do what they offer, or that a reason names no spare sighting.
- **Where arrows are drawn,** in random ponds with random marks. A one-off run over every watched pond always found a clear way, but nothing guarantees one.
- **Storage itself.** The tests cover damaged text, the older text, work without marks, refused saves and several tabs. They imitate two windows that save at once, and two real windows were raced only once.
- **Every wild address.** survey/ holds each to the table above and to a recorded fingerprint, and wins it by hints. No proof covers the number of rocks or the fewest given sizes, or says that making a pond always ends. The usual tests survey 20,000 of the 400,000, as native code, and hold just five to the same ponds in the browser. One-off runs in JavaScript matched 5,000 watched ponds and, before sightings were added, all the others.

Puffing and crossing out overlaps are also compared with slow models that paint cells, and some wild ponds with a search of every order. Speed was only measured by hand. A watched or fiendish pond takes about a twentieth of a second to make, and a few take twice that.

## Working on it

    stet test --scripts        # runs the tests, and surveys 20,000 wild ponds
    stet prove                 # proves the claims
    slow/every_wild_pond.sh    # surveys all 400,000, in about eight minutes
    stet release               # writes the site to site/dist

Run the full survey after any change in site/src/rules, since a change to only a few ponds could get past the short one.

The page is in site/src, and its tests are in site/src/page_tests, filed by subject. The rules are in site/src/rules, with their claims and tests. There, wild.stet leads to how ponds are made, and saved_formats.stet has what's kept of a player's progress.

The page uses Stet's look, icons, dialog, tooltips, shortcuts, extra/undo and extra/sortable. It leaves three parts that might have fitted:

- It doesn't use widgets/toasts, since a warning about a circle has to stay until it's mended, and the notice about an address has to be taken down.
- It doesn't use extra/zoomable, since drags and taps already size the frogs, and the browser's own pinch zooms.
- It doesn't use storage.records, which loads after the page opens and lets the later of two saves win. A move has to be checked against the newest work at once.
