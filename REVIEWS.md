# Reviews

## 2027-01-09, of c402d5e (after the ticket on moving)

**Tried, on the built page in Chromium:** drags by mouse and by finger, a second finger, arrow keys,
Escape and Undo in mid-drag, the hall's edges, one person over another, two tabs, replacing a drawing
with a link's and getting it back, a link and a saved drawing from before moving, a saved drawing cut
short, full storage, "Hold still" after a move, and 1,000 marks (under a second for a move or a link).
**In tests that aren't committed:** 300 drawings with random moves, gifts and corrections sent through
a link, one link cut at every length, 5,000 placards of four sides, 4,000 overlapping doodles with a
later stroke, and 19 random sessions. No proved rule failed, nothing panicked, and no stroke was lost.

Places are in the hall's units. "A smiley", "the left" and "the right" are as in the ticket: a circle,
two dots and a smile, and two of those of radius 200 at (1500, 900) and (3000, 900). Each case starts
with the crowd cleared.

### Bugs, worst first

**1. A heart round a couple makes one person of them, if their heads aren't loops.**

- Input: draw the eyes and smile of a smiley of radius 200, without its circle, at (1700, 900) and at
  (2400, 900). They're two people, each Eye, Eye, Mouth. Draw a heart round both, or an oval 1,400 by
  800 at (2050, 900).
- Right: they stay two people with their own marks, as they do if they have circles. README.md: "A loop
  that's drawn round two or more people, such as a heart round a couple, takes nothing from them." It
  only lets off unfinished faces, and the page treats these as finished: a first tap just chooses one.
- Seen: one person, read as Extra, Eye, Extra, Eye, Extra, Extra, Head. One body and one heart are
  gone, and there's no mouth to smile with. Undo brings them back.
- A loop also makes one person of two faces with square heads of four strokes each. It joins the first
  pair even after one has been moved 350 toward the other, though README.md says that a loop then takes
  no mark from them.

**2. A mark that's drawn on someone after they were moved can be taken by the person behind them.**

- Input: draw the left and the right, and erase the right's smile. Add a smiley of radius 110 at
  (2200, 1100), and move it to (3000, 1150), over the right's chin. In the close-up, give it a tuft
  through (2960, 1025), (2980, 995), (3000, 1025), (3020, 995) and (3040, 1025). With both switches off,
  draw the right a smile in the hall, from (2920, 960) through (3000, 980) to (3080, 960).
- Right: the child keeps the tuft. README.md: "A loop takes no mark from another person if one of the
  two has been moved and the other hasn't gone the same way." They do keep it if it was drawn before
  the move.
- Seen: the tuft becomes the right's Extra, with no notice. Move the child back, and their hair stays
  on the right's face.
- With two of the page's doodles overlapping and one random later stroke, a mark went from one to the
  other in 5 of 2,000 tries where the features were drawn after the move. None did where the face was
  finished first, but even there one large loop made a third person out of marks from both.

**3. In a tab that missed a move, a stroke in the hall doesn't go with the person.**

- Input: draw the left and the right. Have the saved drawing show the left moved 700 to the right,
  without this tab hearing of it. With both switches off, draw a nose on the left in the hall, from
  (1500, 890) to (1500, 940).
- Right: it's the left's fifth mark, at x = 2200. README.md: "A stroke for someone who has only been
  moved goes with them."
- Seen: the left jumps to (2200, 900) without it, and the nose becomes a third person at (1500, 915),
  with a body and a heart.
- I made the tab miss the move by writing to its storage. A second live tab, and a page that I went
  Back to, both heard of the move in time, so this should be rare.

### For the owner to decide

Each of these was seen, and may be as intended.

- **Should a stroke go to the face that's in front?** Move the left to (2800, 930), and draw on their
  cheek from (2940, 900) to (2945, 960). It goes to the right, whose head it's further into, and
  vanishes from the hall behind the left's face.
- **Should a run of arrow keys be one step for Undo?** Undo keeps 200 steps, and none after a reload,
  which README.md doesn't say. After erasing a face and pressing arrows 200 times, the face can't be
  got back. Nor can a drawing that a link's has replaced, once the page is reloaded.
- **Should a tap that slips move someone?** With Move on, a finger that slips two pixels on a phone
  moves them 22, as a step for Undo. The pen lets a tap slip by three.
- **Should the edge stop a head that the page supplies?** Only marks are stopped. A face with no outline
  can be moved until the top of its head is cut off, and its coat stands beside the barrier's end.
- **Should a sign stay paper behind a neighbor?** A placard turns see-through when its holder is moved
  so that it goes round another head.
- **Should someone who reaches both edges be stuck?** With a balloon at the ceiling and its string past
  the rail, they can't go up or down at all, and the page doesn't say why.
- **Should a bare loop get a body?** A ring round two smileys becomes a third person, and so does a
  large hat that's drawn before its head. A large loop round a smiley and a face with no outline
  becomes the second one's Head, so that their smile is read as a Nose.
- **Should the arrow keys work after a drag?** A drag takes the focus off the switch, so they do nothing
  until it's focused again, though it's still on.

## 2027-01-09, of a18bd36 (a second look, at drawing more than at moving)

**Tried, on the built page in Chromium:** faces drawn in other orders and in ten other styles, long hair,
strokes inside a ring round a couple, crowds of 14 to 30, redrawing the traveler, a release outside the
hall, the traveler by finger, a phone either way up, odd names through a link, odd text after the #,
shortcuts in the name field, blocked storage, and heavy coloring in (5 seconds an edit at 140,000 points,
and 3 at worst for 54,000). **In tests that aren't committed:** 2,400 of the page's doodles at six sizes
in four orders, and 1,200 drawn beside a neighbor. No proved rule failed, nothing panicked, and no stroke
was dropped from the drawing. The code is as it was, so bugs 1 to 3 weren't tried again.

"A smiley" is as above. Each case starts with the crowd cleared, and is drawn in the hall with both
switches off.

### Bugs, worst first

**4. Once there's a heart round a couple, strokes on their faces go to the heart, and vanish.**

- Input: draw smileys of radius 200 at (1700, 900) and (2400, 900), and an oval 1,400 by 800 at
  (2050, 900). Give them brows: level lines 70 long at y = 800, with their middles at x = 1630, 1770,
  2330 and 2470.
- Right: each gets two Brows, as they do without the oval. README.md: "A loop that's drawn round two or
  more people, such as a heart round a couple, takes nothing from them." A test in placing.tests is
  named "a loop round two people doesn't claim what's then drawn on them".
- Seen: each gets the outer brow. The inner two become the oval's Eyes, and vanish from the hall behind
  the faces as the pen lifts. With a heart round smileys 500 apart, all four went to the heart.
- A first tap on the cheek at (1830, 930) should only choose that face. It chooses the oval, and gives
  it a hidden dot.

**5. Hair that curves in under the chin is taken for the head, and the face can become its mouth.**

- Input: draw hair as an arc of radius 280 round (2000, 900), from (1835, 1127) over the top to
  (2165, 1127). Draw a smiley of radius 200 at (2000, 900), make them family, and walk the traveler past.
- Right: Extra, Head, Eye, Eye, Mouth, as it is if the hair's ends are 408 apart and not 330. README.md:
  "A line that's open at the bottom is hair, and doesn't count as going round a loop." It only lets off
  hair that "closes all round".
- Seen: Head, Mouth, Eye, Eye, Mouth. As they smile, the face's outline bends and the whole face fills
  with red.
- Hair whose ends are 300 apart also becomes the Head when it's drawn last, on a smiley with ears. The
  circle is then an Extra.

**6. A face with large eyes stays two or three people if its head is drawn last.**

- Input: draw circles of radius 110 at (1870, 800) and (2130, 800), and tap in the middle of each. Draw a
  nose from (2000, 900) to (2000, 970), and a smile from (1850, 1050) through (2000, 1130) to
  (2150, 1050). Then draw a circle of radius 400 at (2000, 900).
- Right: one person, as they are without the nose. README.md: "A head that's drawn round several
  unfinished faces still makes one person of them", and a loop with two eyes and a mouth gets "the
  marks in it".
- Seen: two people, with a body and a heart each. The left eye is one's Head, with the nose and smile as
  its Extras. The other is Eye, Pupil, Head, and has no mouth to smile with.
- Eyes of radius 105 with a pupil and two lashes each, and then a head and a smile, make three people.

**7. A face that's drawn beside someone, with its head last, can leave its features with them.**

- Input: draw the strokes of `doodle(random_looks(1132), (2000, 900), 1132)`, from doodles.stet. Then
  draw those of `doodle(random_looks(132), (2560, 900), 132)`, but with its first, the head, last. Both
  have curls, and their heads don't touch.
- Right: two whole faces, as when the head comes first. README.md: a loop that holds two eyes and a
  mouth is a person of its own, and "the loop and the marks in it go to that person".
- Seen: the newcomer is just Extra, Head. Their eyes, brows, nose and mouth are ten Extras of the
  neighbor, so they can't blink or smile, and they move with the wrong head.
- That happened to 10 of 600 such pairs, 480 or 560 apart. The newcomer had curls in all ten.

**8. In a crowd of 26 or more, tapping a heart changes the next person's.**

- Input: open a saved drawing of 26 smileys of radius 110, in rows of ten that are 320 apart, starting
  at (900, 500), (1000, 900) and (1100, 1300). Click the middle of Face 25's heart.
- Right: Face 25 becomes family. README.md: "Tap a heart on the barrier to say who's family." It sets no
  limit on the crowd.
- Seen: Face 26 does. The wrong person got it for 23 of the 26 hearts, and for 29 of 30. With 22 people,
  every heart was right.

### For the owner to decide

Each of these was seen, and may be as intended.

- **Should an edit in another tab end Undo, when it's all that holds a replaced drawing?** Leave your
  own drawing open, open a link in a second tab, and choose Replace. One tap on a heart in the first
  tab then disables Undo in the second, and your drawing is gone for good. README.md says only that
  Undo brings it back.
- **Should black ink show on the board?** They're the same color, so lettering that's drawn there, at the
  top of the hall, can't be seen in the hall at all.
- **Should the close-up show where the hall ends?** With a wide sign, its paper reaches about 1,000 above
  the ceiling and 700 below the rail. A balloon that's drawn there is kept, but isn't seen in the hall.
- **Should a phone on its side have somewhere to scroll from?** At 844 by 390 the hall can fill the
  screen but for 12 pixels at each side. A swipe to get back to Undo then draws a stroke.
- **Should large ears be people?** Two circles of radius 130 at (1800, 660) and (2200, 660), on a
  smiley of radius 200 at (2000, 900), each become a person. At radius 115 they're Extras.
- **Should a link always start at the doors?** One that's opened in a tab whose traveler has been walked
  in starts at "Welcome home!".
