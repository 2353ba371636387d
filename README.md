# Bamboo Under the Fence

A garden puzzle, seen from above. Each summer, bamboo runners creep underground, branch, and slide
along whatever is in their way. Each spring a few shoots come up, and you work out the rest. After
ten years the soil turns transparent, and you can replay the whole network growing beside your
guesses.

    stet run    # serves it at http://127.0.0.1:8080, for a browser that has WebGPU

## Playing
Each spring, use any of the tools, and then let a year pass.

| Tool | What it does |
|-|-|
| Barrier | Stops runners for good, and cuts any that are already across it. You have 11 to 14 m. |
| Spade | Makes 6 to 10 cuts, of up to 1.5 m each. New runners can grow back through. |
| Trowel | Digs ten peepholes, in which you can watch runners go by. |
| Chalk, brush | Draw your guesses, and rub them out. |

There are three goals: at most five shoots next door, a grove of 80 or 90 canes at home, and a good
chalk map. There are four gardens, and the bamboo is different in each new game. An address such as
`/?garden=lawn&seed=7` always gives the same puzzle. Each tab keeps its game through a reload, and a
new tab takes up the one that was last played, unless its address names another puzzle.

To play by keyboard, tab to the garden. The arrows move the tool by 10 cm, or 50 with Shift, and
Enter or Space starts a stroke and then finishes it. Press ? for the other keys.

Old canes feed the young runners. So a runner that's cut off past its last shoot has only its share of
the starch. That's usually soon gone, but a well-fed one can run on, send up shoots or linger for
years. One that keeps a cane can go on as a grove of its own. The neighbors mow their shoots, and write.

A joint costs 10 g of starch to grow, and 5 g each winter. A cane costs 30 g, and earns 4 g in its first
year and 66 g in each one after. A cane that was planted earns 1,150 g, and one next door earns nothing.

## The rules that it keeps
These are **proved** of the code in site/src/rules, up to the calls that the page makes: `Game.new`,
`dig_trench`, `dig_hole` and `pass_year`.

- **No runner crosses a barrier.** No uncut stem touches a barrier that the player has buried, or
  any other wall that the network was given. The test for touching is proved to miss no point that
  two lines share. That it finds no others is only tested.
- **Only a barrier makes a wall.** A game starts with the garden's walls, and a cut, a hole or a year
  adds none. Asked to grow a joint, the network does so just when the way is clear and that piece can
  pay. Whether a runner asks is only tested.
- **Every cane stands on a real runner,** at a joint that grew before it came up.
- **A trench divides the starch exactly,** in however many places it cuts. Each severed piece takes
  its share of the old piece's store, in proportion to its joints and rounded down. The rest stays
  with the part that has the oldest joint, and no other piece's store changes. A trench cuts just the
  stems that it touches, and two joints are in one piece just when they're still connected.
- **Pieces fend for themselves.** In a year, a piece's store changes by just what its own joints and
  canes cost and earn, at the figures above. It starves just when it can't cover its upkeep at
  midwinter, and then it never grows or shoots again.
- **Everything has its true date.** A trench, the stems that it cuts and a hole are dated by the spring
  of their digging. A year's joints are dated in its summer, its deaths at midwinter and its canes in
  its spring, and it changes no older joint or cane.
- **Looking changes nothing.** A peephole leaves the bamboo as it was, and a year's growth depends
  only on the bamboo, its walls and the date.
- **The player gets just what the garden allows.** Digging is refused just when the years are up, or
  it's outside the garden, wholly in one obstacle, too short, too long or more than is left. Then
  nothing changes. Measuring a trench, what an obstacle covers and the limits' figures are only tested.

The proofs cover the calls that return. Indexes, overflow and `require` lines are **checked as it runs**
wherever the compiler can't rule them out, and so is that the shares of a store never overdraw it.

These are **only tested**.

- **Until the ten years are up, a runner shows only where the ground is open.** That's within 48 cm of
  a peephole, or 30 cm of a spade cut, which narrows and is closed after twelve weeks. The openings
  are tested all over the map and week by week, and what's drawn in and around them at a few pixels.
  Two `tested claim`s in play.stet check that the soil never clears early in any page test.
- That the replay shows each spring as it was at the time.
- How runners steer, slide and branch, that they do grow back through a cut, and that obstacles are
  walled all the way round.
- The aiming of trenches, the scores and the neighbors' letters.
- That each garden is lost by doing nothing, for five seeds, and that its first two goals can be met
  by watching the canes alone, for one. Not every seed is known to be winnable.
- The rest of the picture and the page. Tests play it on a software GPU, and look for shoots, canes,
  runners, barriers, holes, chalk, obstacles and neighbors where the rules have them. It hasn't been
  tried on a real GPU.

To check it all, run `stet prove --thorough` and `stet test --thorough --scripts`.

## The code
- site/src/rules has the game, in whole centimeters, grams and weeks. Start with network.stet, which
  keeps the rules, and grove.stet, which grows a year. accounts.stet says what a year may do.
- site/src/scene draws it, starting from scene.stet. Joints, cuts and canes all carry their dates, so
  the same code draws a passing year and the replay.
- site/src has the page. play.stet holds the game, and hand.stet the tool that's in use.

The page uses Stet's look, icons, dialog, menus, toasts and shortcuts. It leaves out tooltips, since
the chosen tool's hint is always showing, even on a touch screen. It leaves out extra/undo, since
digging reveals things and mustn't be taken back, and extra/zoomable, since a drag is for digging.
