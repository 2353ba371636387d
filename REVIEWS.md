# Reviews

## 2027-01-08, of e6793c0
Places are in centimeters east and south of the garden's northwest corner.

### Bugs, worst first
**1. A barrier can be buried meters away from where it was dragged.**
- Input: open `/?garden=lawn&seed=1`, and drag a barrier from the house at (470, 1000) to just beside
  the pond at (1180, 290). The mouse and the keyboard give the same result.
- Right: a barrier from about (470, 1000), along the drag, to the pond's edge. README.md lets an end jump
  only 24 cm, and says that a barrier which the jump swings into an obstacle is cut short there.
- Seen: it's buried from (1180, 1000) to (1160, 285). The end where the drag began has moved 7.1 m along
  the house, and seven new shoots that lay east of the drag are west of the barrier. It costs 7.2 of the
  12 m, and can't be taken back. The preview follows the wrong line too, but a drag that ends 20 cm
  away, at (1180, 310), is buried just as drawn.
- Others: in the Lily Pond, (730, 1000) to (1200, 690) gives (1200, 1000) to (1181, 681). In the Rockery,
  (910, 980) to (1230, 450) starts at (1160, 820), 1.5 m from where it comes out of the patio. Of 6,129
  random drags from the house to beside an obstacle, 42 had an end over 40 cm off the drag, in all four
  gardens.

**2. After Back, a reload loses the game that's on the screen.**
- Input: in Chromium, open `/?garden=pond&seed=1`, bury 2 m of barrier and let two years pass. In the same
  tab, open `/?garden=lawn&seed=7` and draw some chalk. Press Back, which shows the Lily Pond in year 3
  with 12.0 m left. Reload.
- Right: year 3 with 12.0 m, since README.md says that each tab keeps its game through a reload.
- Seen: year 1 with 14.0 m, with no question or warning, and the game is in neither save. It also happens
  with no move in the second puzzle, if another tab has played since the first game's last move.

**3. Chalk takes on the shed's roof and in the pond, and counts against the player.** This one is small.
- Input: in the Lily Pond, seed 1, in the last turn, chalk from (754, 554) to (784, 554), and then across
  the shed from (1030, 150) to (1230, 150). Clear the soil.
- Right: no marks on the shed, and chalk that's 100% right, as it is without that stroke. README.md says
  that chalk "takes only where runners can grow", and called it proved that no mark is on a roof.
- Seen: the marks are laid, and the chalk is 17% right. From (150, 400) to (330, 400), in the pond, takes too.

### For the owner to decide
README.md names these or allows them, but each could hurt a player. The last three are in the Lily Pond,
seed 1, with the digging done in year 3.

- **Should a link to another puzzle ask before it replaces a game?** Close the tab of a game in year 8, open
  `/?garden=lawn&seed=7` and draw one stroke of chalk. Nothing is asked, and the first game's address now
  opens in year 1. The page puts the seed in every address, so an old bookmark is such a link.
- **Should a spade cut go on calling a right guess bad?** Cut from (1060, 300) to (1060, 440), let a year
  pass, and chalk from (1056, 370) to (1072, 366). It's a bad guess even in the last turn, and a good one
  at the ending, so a player who trusts the plan brushes off a right mark. TICKET.md says that a runner may
  grow under a bad guess and make it good. README.md departs from that so as to give nothing hidden away.
- **Should chalk near the rim of dug ground stay plain?** Dig a peephole at (1040, 375), let a year pass, and
  chalk from (1025, 412) to (1055, 412). Both marks are in the hole and neither is judged, though TICKET.md
  judges all chalk there. No mark can be bad in the outer 61% of a lone peephole, for the same reason.
- **May free chalk tell the direction of a stem that the plan doesn't draw?** Cut from (650, 325) to
  (790, 325), which takes out the stem to (720, 314). Chalk from (719, 318) to (722, 303) is good, and from
  (713, 312) to (728, 312) isn't. That gives away little.

### What else I tried, and found nothing wrong in
- 200 random games in the four gardens, with barriers, cuts, holes and chalk. Each came back the same from
  its save, no joint was in an obstacle, and no mark that the plan had called good was bad at the ending.
- 300 sloppy rings of 4 to 16 barriers, none of which let the planted cane's runners out. Doing nothing lost
  all 20 games, with seeds from 0 to the largest. A star of chalk on every cane scored 17 at most in 12 games.
- In Chromium with a software GPU: the counts in the ticket's cases 1 and 2, case 1 by touch on a phone, the
  title and the hint in six small windows, looking back, N under the help and the menu, letting go over the
  panel, chalking after the ending and a reload, the replay and starting again. I had no real GPU.
