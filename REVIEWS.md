# Reviews
Each review describes the commit that it names. Bugs 1, 2, 4 and 6 have since been fixed, and so have the
questions about a link, a hidden stem, a pinch and the fence. README.md gives bugs 3 and 5 as known limits.
The owner has left the other questions' behavior as it is.

## 2027-01-08, of e6793c0
Places are in centimeters east and south of the garden's northwest corner.

### Bugs, worst first
**1. A barrier can be buried meters away from where it was dragged.**
- Input: open `/?garden=lawn&seed=1`, and drag a barrier from the house at (470, 1000) to just beside
  the pond at (1180, 290). The mouse and the keyboard give the same result.
- Right: a barrier from about (470, 1000), along the drag, to the pond's edge. README.md lets an end jump
  only 24 cm, and says that a barrier which the jump swings into an obstacle is cut short there.
- Seen: it's buried from (1180, 1000) to (1160, 285). The end where the drag began has moved 7.1 m along
  the house, and seven new shoots that lay east of the drag are west of the barrier. It costs 7.2 of the
  12 m, and can't be taken back. The preview follows the wrong line too, but a drag that ends 20 cm
  away, at (1180, 310), is buried just as drawn.
- Others: in the Lily Pond, (730, 1000) to (1200, 690) gives (1200, 1000) to (1181, 681). In the Rockery,
  (910, 980) to (1230, 450) starts at (1160, 820), 1.5 m from where it comes out of the patio. Of 6,129
  random drags from the house to beside an obstacle, 42 had an end over 40 cm off the drag, in all four
  gardens.

**2. After Back, a reload loses the game that's on the screen.**
- Input: in Chromium, open `/?garden=pond&seed=1`, bury 2 m of barrier and let two years pass. In the same
  tab, open `/?garden=lawn&seed=7` and draw some chalk. Press Back, which shows the Lily Pond in year 3
  with 12.0 m left. Reload.
- Right: year 3 with 12.0 m, since README.md says that each tab keeps its game through a reload.
- Seen: year 1 with 14.0 m, with no question or warning, and the game is in neither save. It also happens
  with no move in the second puzzle, if another tab has played since the first game's last move.

**3. Chalk takes on the shed's roof and in the pond, and counts against the player.** This one is small.
- Input: in the Lily Pond, seed 1, in the last turn, chalk from (754, 554) to (784, 554), and then across
  the shed from (1030, 150) to (1230, 150). Clear the soil.
- Right: no marks on the shed, and chalk that's 100% right, as it is without that stroke. README.md says
  that chalk "takes only where runners can grow", and called it proved that no mark is on a roof.
- Seen: the marks are laid, and the chalk is 17% right. From (150, 400) to (330, 400), in the pond, takes too.

### For the owner to decide
README.md names these or allows them, but each could hurt a player. The last three are in the Lily Pond,
seed 1, with the digging done in year 3.

- **Should a link to another puzzle ask before it replaces a game?** Close the tab of a game in year 8, open
  `/?garden=lawn&seed=7` and draw one stroke of chalk. Nothing is asked, and the first game's address now
  opens in year 1. The page puts the seed in every address, so an old bookmark is such a link.
- **Should a spade cut go on calling a right guess bad?** Cut from (1060, 300) to (1060, 440), let a year
  pass, and chalk from (1056, 370) to (1072, 366). It's a bad guess even in the last turn, and a good one
  at the ending, so a player who trusts the plan brushes off a right mark. TICKET.md says that a runner may
  grow under a bad guess and make it good. README.md departs from that so as to give nothing hidden away.
- **Should chalk near the rim of dug ground stay plain?** Dig a peephole at (1040, 375), let a year pass, and
  chalk from (1025, 412) to (1055, 412). Both marks are in the hole and neither is judged, though TICKET.md
  judges all chalk there. No mark can be bad in the outer 61% of a lone peephole, for the same reason.
- **May free chalk tell the direction of a stem that the plan doesn't draw?** Cut from (650, 325) to
  (790, 325), which takes out the stem to (720, 314). Chalk from (719, 318) to (722, 303) is good, and from
  (713, 312) to (728, 312) isn't. That gives away little.

### What else I tried, and found nothing wrong in
- 200 random games in the four gardens, with barriers, cuts, holes and chalk. Each came back the same from
  its save, no joint was in an obstacle, and no mark that the plan had called good was bad at the ending.
- 300 sloppy rings of 4 to 16 barriers, none of which let the planted cane's runners out. Doing nothing lost
  all 20 games, with seeds from 0 to the largest. A star of chalk on every cane scored 17 at most in 12 games.
- In Chromium with a software GPU: the counts in the ticket's cases 1 and 2, case 1 by touch on a phone, the
  title and the hint in six small windows, looking back, N under the help and the menu, letting go over the
  panel, chalking after the ending and a reload, the replay and starting again. I had no real GPU.

## 2027-01-08, a second review, of 83863ee
The code is the same, so the three bugs above still stand. Each case here was seen in Chromium, with seed 1.

### Bugs, worst first
**4. A drag that's wholly on the house's roof buries barrier, where it can stop nothing.**
- Input: in the Lily Pond, drag a barrier from (620, 1080) to (1280, 1080), which is 80 cm up the roof.
- Right: it's refused and costs nothing, as a drag on the shed's roof is, and the trowel on this one. README.md
  says that a drag "digs only its first stretch of soil", and this one has none.
- Seen: the hint says "6.6 m. Let go to dig", and it's buried from (620, 1000) to (1280, 1000), on the
  foundation, which stops runners already. That leaves 7.4 of the 14 m, and can't be taken back. The spade,
  from (700, 1080) to (850, 1080), spends a cut in the same way.

**5. On a phone held sideways, the hint hides new shoots.**
- Input: in a touch window of 844 by 390, let six years pass in the Lily Pond, and pick the chalk or the spade.
- Right: all the new shoots show, since they're what the player reasons from. The hint keeps to the roof at
  390 by 760 and at 1280 by 800.
- Seen: the hint, which is nearly opaque and can't be put away, covers the southern 1.1 m of the garden, where
  runners slide along the house. Five new shoots are under it, and two of those, at (-38, 988) and (1368, 921),
  are next door. At 740 by 360 it covers 78 cm, with the barrier too. The plan does show them.

**6. A barrier that's dragged through soil beside a pond can be refused.** This one is small, and costs nothing.
- Input: in the Open Lawn, drag a barrier from (1024, 149) to (932, 186). All 99 cm are in soil.
- Right: it's buried. README.md says that an end doesn't jump if that would only take the barrier through the
  obstacle that its other end is on. The spade digs the same drag just as it's drawn.
- Seen: "There's no digging through that." So is (164, 584) to (89, 502), in the Lily Pond.

**Bug 1 doesn't need the house.** A mend should be tried on these too.
- Between two obstacles: in the Lily Pond, (1050, 641) to (1275, 101) is buried from (1070, 641) to (1070, 260).
  The drag meets the shed 1.4 m east of there.
- From the player's own barrier: in the Open Lawn, bury (604, 608) to (775, 745), and drag from (588, 599) to
  (1162, 329). It's buried from (775, 745), the first barrier's other end, 2.4 m from where the drag began.

### For the owner to decide
Each of these may be meant, but loses something that a player can't get back.

- **Should a pinch dig?** At 390 by 760, with the barrier in hand as it is at the start, spread two fingers on
  the garden to zoom in. Nothing zooms, and the first finger buries 3.3 m. A test has it that a second finger
  doesn't disturb a drag.
- **Should "Next garden" appear just where "Clear the soil" was?** At 1280 by 800 or 1180 by 820, press the right
  half of "Clear the soil", and again 0.6 s later. The soil takes 3 s to clear, but it's year 1 in the Rockery, and
  the ending is gone unseen. README.md lets a finished game go unasked. A true double click or tap is safe.
- **Should a double click with the trowel spend two holes?** At (900, 500) it digs the same peephole twice, and
  leaves 8. The second can show nothing new.
- **Should a drag stop at the fence, as it does at an obstacle?** In the Lily Pond, (300, 100) to (1200, -200)
  leaves the garden after 3.2 m, but buries 9.0 m, to (1200, 0). One that's wholly next door, from (-180, 100) to
  (-180, 900), buries 8 m under the fence. A test expects that, but README.md doesn't give the rule.
- **Should an address that isn't understood say so?** `/?garden=lawn&seed=4294967296` and `seed=7.` each open a
  random seed, and `/?garden=Lawn&seed=7` opens the Lily Pond, all without a word.

### What else I tried, and found nothing wrong in
- The page's proved rules, by 2,430 random presses, drags, keys and reloads in 27 games. Nothing was dug in the
  past, nothing changed after the ending or under the question, and no game in progress was replaced unasked.
- Thousands of drags near obstacles and earlier barriers. No barrier left a gap at a wall beside its end, and no
  spade cut strayed from its drag.
- Blind hatching in two or three directions scored 22 at most over four won groves, and joining each cane to its
  nearest elder 24 to 28. Hatching reached 30 once, inside a ring too tight to grow a grove.
- Storage that's full or blocked, which the page warns of. Refused moves in another puzzle, which leave the last
  game saved. Clicks that close the menu or the help, shortcuts after the focus is lost, and dark mode.
- 3,900 chalk marks with every hole and cut used. A move of the chalk took the page's own thread under 60 ms, but
  painting the plan took up to 2 s on the software GPU, so try that on a real one. I had none, and no real context
  menu to open in the middle of a drag.
