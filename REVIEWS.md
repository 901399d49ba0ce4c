# Reviews

## 2027-01-09, at f043da9

### Bugs

**1. An arrow can point at the wrong frog, even when it's a sighting.** Each case starts from a clean sheet, and was seen in Chromium.

| Input | Right answer | What it drew |
|-|-|-|
| `?pond=watched-7750`. Choose 5 for Dot, and cross out Gus's 3. | The sighting "Bo before Gus" points at Gus. | It ends at Dot's letter, three cells short of Gus, so it reads as "Bo before Dot". |
| `?pond=watched-660`. Follow the hints to the end. | The sighting "Dot before Ivy" points at Ivy. | It ends beside Hal's letter. With "Hal before Dot", the solved pond seems to have a circle that isn't flagged. |
| `?pond=8`. Draw an arrow from Ada to Ivy, choose 5 for Fay, and cross out Ivy's 3. | The arrow points at Ivy. | It ends at Fay's letter, so it reads as "Ada before Fay". |

SPEC.md has arrows record who puffed before whom, and a sighting is a clue, so these show a false clue or a false note with no warning. README.md lets an arrow stop short, but these look just like arrows to another frog. The lists under the line-up are right.

It doesn't take a wrong mark. Just following the hints, a sighting ends at a third frog's letter at some step in 41 of the 100,000 watched ponds, such as 421, 6295 and 6678. In 54 of the tricky ponds from 20000 to 20999, some arrow that a player could draw would too. Those counts come from the routing code, run outside the page.

### For the owner to decide

README.md allows each of these, but a player could lose by them.

- **Start over can lose a pond's work for good.** It doesn't ask, and it's an unlabeled eraser in the same row as "Cross out overlaps". In pond 2, choose 5 for Bo, press it, and go Back to another pond and then Forward. The work is gone, and Undo is disabled.
- **Saved text that's cut short loses every pond's work and tick, without a word.** With just its last character removed, solved pond 1 opened blank, and the next move saved an empty solved list. The old text is kept under `frogs.unread`, which the page never offers.

### What was tried, with nothing else found

- A separate search of every order, which paints cells, on the 14 set ponds and 400 wild ones. Each has one solution and needs every sighting. It also agreed with 4,140 presses of "Cross out overlaps" on random marks, right and wrong.
- No sighting's head lay on another sighting, or under a label, in any of the 100,000 watched ponds: fresh, after a press, or after any hint that crosses out a size. Nor did one in 20,000 of them with ten random sets of marks each.
- In Chromium: keys during a drag, a show, a dialog and a move in the line-up; long presses, two fingers and a canceled touch; double clicks; a circle after a win; another tab's save and Back during a show; full storage; 13 odd addresses; all 156 arrows on pond 12; and phones held both ways.
