# Reviews

## 2027-01-09, of c402d5e (after the ticket on moving)

**Tried, on the built page in Chromium:** drags by mouse and by finger, a second finger, arrow keys,
Escape and Undo in mid-drag, the hall's edges, one person over another, two tabs, replacing a drawing
with a link's and getting it back, a link and a saved drawing from before moving, a saved drawing cut
short, full storage, "Hold still" after a move, and 1,000 marks (under a second for a move or a link).
**In tests that aren't committed:** 300 drawings with random moves, gifts and corrections sent through
a link, one link cut at every length, 5,000 placards of four sides, 4,000 overlapping doodles with a
later stroke, and 19 random sessions. No proved rule failed, nothing panicked, and no stroke was lost.

Places are in the hall's units. "A smiley", "the left" and "the right" are as in the ticket: a circle,
two dots and a smile, and two of those of radius 200 at (1500, 900) and (3000, 900). Each case starts
with the crowd cleared.

### Bugs, worst first

**1. A heart round a couple makes one person of them, if their heads aren't loops.**

- Input: draw the eyes and smile of a smiley of radius 200, without its circle, at (1700, 900) and at
  (2400, 900). They're two people, each Eye, Eye, Mouth. Draw a heart round both, or an oval 1,400 by
  800 at (2050, 900).
- Right: they stay two people with their own marks, as they do if they have circles. README.md: "A loop
  that's drawn round two or more people, such as a heart round a couple, takes nothing from them." It
  only lets off unfinished faces, and the page treats these as finished: a first tap just chooses one.
- Seen: one person, read as Extra, Eye, Extra, Eye, Extra, Extra, Head. One body and one heart are
  gone, and there's no mouth to smile with. Undo brings them back.
- A loop also makes one person of two faces with square heads of four strokes each. It joins the first
  pair even after one has been moved 350 toward the other, though README.md says that a loop then takes
  no mark from them.

**2. A mark that's drawn on someone after they were moved can be taken by the person behind them.**

- Input: draw the left and the right, and erase the right's smile. Add a smiley of radius 110 at
  (2200, 1100), and move it to (3000, 1150), over the right's chin. In the close-up, give it a tuft
  through (2960, 1025), (2980, 995), (3000, 1025), (3020, 995) and (3040, 1025). With both switches off,
  draw the right a smile in the hall, from (2920, 960) through (3000, 980) to (3080, 960).
- Right: the child keeps the tuft. README.md: "A loop takes no mark from another person if one of the
  two has been moved and the other hasn't gone the same way." They do keep it if it was drawn before
  the move.
- Seen: the tuft becomes the right's Extra, with no notice. Move the child back, and their hair stays
  on the right's face.
- With two of the page's doodles overlapping and one random later stroke, a mark went from one to the
  other in 5 of 2,000 tries where the features were drawn after the move. None did where the face was
  finished first, but even there one large loop made a third person out of marks from both.

**3. In a tab that missed a move, a stroke in the hall doesn't go with the person.**

- Input: draw the left and the right. Have the saved drawing show the left moved 700 to the right,
  without this tab hearing of it. With both switches off, draw a nose on the left in the hall, from
  (1500, 890) to (1500, 940).
- Right: it's the left's fifth mark, at x = 2200. README.md: "A stroke for someone who has only been
  moved goes with them."
- Seen: the left jumps to (2200, 900) without it, and the nose becomes a third person at (1500, 915),
  with a body and a heart.
- I made the tab miss the move by writing to its storage. A second live tab, and a page that I went
  Back to, both heard of the move in time, so this should be rare.

### For the owner to decide

Each of these was seen, and may be as intended.

- **Should a stroke go to the face that's in front?** Move the left to (2800, 930), and draw on their
  cheek from (2940, 900) to (2945, 960). It goes to the right, whose head it's further into, and
  vanishes from the hall behind the left's face.
- **Should a run of arrow keys be one step for Undo?** Undo keeps 200 steps, and none after a reload,
  which README.md doesn't say. After erasing a face and pressing arrows 200 times, the face can't be
  got back. Nor can a drawing that a link's has replaced, once the page is reloaded.
- **Should a tap that slips move someone?** With Move on, a finger that slips two pixels on a phone
  moves them 22, as a step for Undo. The pen lets a tap slip by three.
- **Should the edge stop a head that the page supplies?** Only marks are stopped. A face with no outline
  can be moved until the top of its head is cut off, and its coat stands beside the barrier's end.
- **Should a sign stay paper behind a neighbor?** A placard turns see-through when its holder is moved
  so that it goes round another head.
- **Should someone who reaches both edges be stuck?** With a balloon at the ceiling and its string past
  the rail, they can't go up or down at all, and the page doesn't say why.
- **Should a bare loop get a body?** A ring round two smileys becomes a third person, and so does a
  large hat that's drawn before its head. A large loop round a smiley and a face with no outline
  becomes the second one's Head, so that their smile is read as a Nose.
- **Should the arrow keys work after a drag?** A drag takes the focus off the switch, so they do nothing
  until it's focused again, though it's still on.
