# Reviews

## 2027-01-09, at f043da9

### Bugs

**1. An arrow can point at the wrong frog, even when it's a sighting.** Each case starts from a clean sheet, and was seen in Chromium.

| Input | Right answer | What it drew |
|-|-|-|
| `?pond=watched-7750`. Choose 5 for Dot, and cross out Gus's 3. | The sighting "Bo before Gus" points at Gus. | It ends at Dot's letter, three cells short of Gus, so it reads as "Bo before Dot". |
| `?pond=watched-660`. Follow the hints to the end. | The sighting "Dot before Ivy" points at Ivy. | It ends beside Hal's letter. With "Hal before Dot", the solved pond seems to have a circle that isn't flagged. |
| `?pond=8`. Draw an arrow from Ada to Ivy, choose 5 for Fay, and cross out Ivy's 3. | The arrow points at Ivy. | It ends at Fay's letter, so it reads as "Ada before Fay". |

SPEC.md has arrows record who puffed before whom, and a sighting is a clue, so these show a false clue or a false note with no warning. README.md lets an arrow stop short, but these look just like arrows to another frog. The lists under the line-up are right.

It doesn't take a wrong mark. Just following the hints, a sighting ends at a third frog's letter at some step in 41 of the 100,000 watched ponds, such as 421, 6295 and 6678. In 54 of the tricky ponds from 20000 to 20999, some arrow that a player could draw would too. Those counts come from the routing code, run outside the page.

### For the owner to decide

README.md allows each of these, but a player could lose by them.

- **Start over can lose a pond's work for good.** It doesn't ask, and it's an unlabeled eraser in the same row as "Cross out overlaps". In pond 2, choose 5 for Bo, press it, and go Back to another pond and then Forward. The work is gone, and Undo is disabled.
- **Saved text that's cut short loses every pond's work and tick, without a word.** With just its last character removed, solved pond 1 opened blank, and the next move saved an empty solved list. The old text is kept under `frogs.unread`, which the page never offers.

### What was tried, with nothing else found

- A separate search of every order, which paints cells, on the 14 set ponds and 400 wild ones. Each has one solution and needs every sighting. It also agreed with 4,140 presses of "Cross out overlaps" on random marks, right and wrong.
- No sighting's head lay on another sighting, or under a label, in any of the 100,000 watched ponds: fresh, after a press, or after any hint that crosses out a size. Nor did one in 20,000 of them with ten random sets of marks each.
- In Chromium: keys during a drag, a show, a dialog and a move in the line-up; long presses, two fingers and a canceled touch; double clicks; a circle after a win; another tab's save and Back during a show; full storage; 13 odd addresses; all 156 arrows on pond 12; and phones held both ways.

## 2027-01-09, a second review, at 325df5e

The code is as it was for the review above, so its bug is still open. This one looked at what the browser does around the page. Each case was seen on the released site in headless Chromium, from a clean sheet. Touches were emulated, and no real phone was tried.

### Bugs

**1. A pinch that starts on a frog doesn't zoom. It gives the frog a size, and saves it.**

- Input: `?pond=12`, on a touch screen of 390 by 844. Put one finger on Fay and then another on Gus, and spread them 60 pixels each. It's the same with the second finger on open water.
- Right answer: the page zooms, as it does when both fingers are on water, and no mark changes. A pinch isn't a tap or a drag, and a cell here is 22 pixels wide, so a player has reason to zoom.
- What it did: nothing zoomed, and Fay went from ? to a chosen 3, which was saved. Undo is the way back, if the player notices. Once this pond is sized, frogs cover 61% of its water.

**2. While selected text spans the pond, no frog can be dragged.**

- Input: `?pond=1`, with a mouse, at 1280 by 800. Press Ctrl+A, or drag from the blank part of the header down into the pond. Then drag one cell outward from Ada.
- Right answer: Ada is 3, as she is with nothing selected. README.md and the ox both say to drag outward from a frog.
- What it did: Ada stayed ?, since the browser dragged the selected text instead. After Ctrl+A, dragging an arrow from Ada to Cy drew nothing either. Every later drag failed too, even after Escape, or a click on a frog, the water or a tool, until a click on a blank part of the page. Taps still work.

**3. A win in one window and a move in another, at the same moment, lose one of the two.** It's rare: the saves have to fall within about 10 ms, so a script timed them.

- Input: in one window, follow the hints in pond 1, and press "Let them puff!". In another, open pond 2, and choose 5 for Bo just as the show ends, 3.1 seconds later.
- Right answer: pond 1 is ticked, and Bo is 5. README.md says that nothing that's saved or won on one pond costs another pond's work or tick.
- What it did: of 9 tries with the saves at most 2 ms apart, 4 lost the tick, 4 lost Bo's 5, and 1 kept both. There was no notice. Where the tick was lost, the ox said "Every frog has a size. Now, who went first?" of the winning answer.

### For the owner to decide

- **On a phone, a swipe to scroll resizes the frog that it starts on.** That's the drag that README.md describes, but "Let them puff!" is below the screen, so the player has to scroll just when the pond is fullest. In pond 12 at 390 by 844, follow the hints to the end, and swipe up 150 pixels from Gus. The page stays still, and he goes from 3 to 7.

### What was tried, with nothing else found

- About 6,000 random taps, drags and keys, on a desktop and a phone held both ways, with keys, scrolling and changes of pond in the middle of drags. Nothing panicked, and at 608 checks the page showed the sizes, line-up and number of arrows that were saved.
- 144 moves in a line-up of 13 that wraps, by tile, by handle and by two taps.
- Keys after the focused button has gone or been disabled, with Caps Lock, on the number pad, and on French and Russian layouts. A pen, and the other mouse buttons.
- Today's pond in five time zones, after a change of zone, and after the clock jumps a day. The site in a subfolder, and Back from another page after another tab's save.
- Storage that's blocked, huge and negative numbers in saved work, and 4,000 saved ponds, with which a move takes 0.2 seconds.
- Eight more screen sizes with both dialogs, dark mode and forced colors. The ox's "Two sets of sizes fit this total" in ponds 4 and 13 agrees with a separate search for snug sizes.
