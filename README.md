# Bamboo Under the Fence

A garden puzzle, seen from above. Each summer, bamboo runners creep underground, branch, and slide
along whatever is in their way. Each spring a few shoots come up, and you work out the rest. After
ten years you clear the soil, and can replay the whole network growing beside your guesses.

    stet run    # serves it at http://127.0.0.1:8080, for a browser that has WebGPU

## Playing
Each spring, use any of the tools, and then let a year pass.

| Tool | What it does |
|-|-|
| Barrier | Stops runners for good, and cuts any that are already across it. You have 11 to 14 m. |
| Spade | Makes 6 to 10 cuts, of up to 1.5 m each. New runners can grow back through. |
| Trowel | Digs ten peepholes, in which you can watch runners go by. |
| Chalk, brush | Draw your guesses along the runners, and rub them out. |

There are three goals: at most five shoots next door, a grove of 80 or 90 canes at home, and a good
chalk map. There are four gardens. A new game takes any seed, with no promise that it can be won. An
address such as `/?garden=lawn&seed=7` always gives the same puzzle.

A reload gives back the game on the screen, after Back or Forward too. A new tab takes up the game that was
last played, unless its address names another puzzle. The browser, and each tab, keeps its latest game and
five before it, one for each puzzle. A puzzle's whole address opens its game, even a finished one. Only a
move or a new game counts as playing. A tab opens its own copy first, so Back to an older page of a puzzle
shows the tab's later game. If two tabs play one puzzle, the browser keeps the game that moved last. If
there's no room to save a game, the page says so, and the browser keeps the other puzzles' games.

"New game" and "Start this one over" ask first if you've dug, have chalk on the ground or have let a year
pass, until you've cleared the soil. Keeping the game is the default, and Escape keeps it too. No
shortcut works while the question shows. A game that's given up is no longer kept, though "New game"
leaves a different one that another tab has since saved of that puzzle.

A drag with the barrier or the spade digs only its first stretch of soil. If it starts in a pond,
boulder, shed or patio, the trench starts where it comes out, and it stops where it next runs into one.
Brushing a corner, or running exactly along a side, doesn't stop it. A barrier joins those edges with
no gap. Only what's dug is paid for, or counts toward the spade's 1.5 m, and a trench under 25 cm is
refused. A saved game keeps its trenches as they were dug, even an old one through a pond.

The house and the neighbors' ground stop a drag in the same way, and one with none of your soil is refused
at no cost. But first, an end that's up to 50 cm past a fence is pulled straight back to it. That goes by
the fence's whole line, so a drag along a fence may overshoot the corner or the house.

An end of a barrier that's in the soil, or at a fence, jumps to a wall within 24 cm of it, and the trench
is measured after that. If the jump swings it into an obstacle, it's cut short there. It doesn't jump if
that would take the barrier over 30 cm from the drag, get it refused, or only take it through the obstacle
that its other end is on. A drag that's too short in itself keeps its jumps, so a mere press buries nothing.

Digging pays for its clues. A trench tells the grams of starch that it severed, an orange cross marks
each place where it cut a living runner, and a peephole shows which runners are dead.

Chalk is laid in marks of 14 cm. A mark finds a joint if its middle is within 18 cm of it, and it lies
within 30 degrees of the stem that leads there, whichever way it was drawn. Any direction finds a
planted joint. A mark that finds no joint is a bad guess, even on top of a runner.

A map scores the share of the joints that it found, times the share of its guesses that were good, and
the goal is 30. Each joint that's found is one good guess, and each 14 cm patch with a bad mark is one
bad one, however often it's chalked. There's 560 m of chalk, and it takes up to 2.3 m past the fence, but
not on the houses.

A second finger on the garden gives up the first one's drag, and no tool works until all the fingers are
lifted. What was already chalked or brushed stays so. Nothing zooms.

To play by keyboard, tab to the garden. The arrows move the tool by 10 cm, or 50 with Shift, and
Enter or Space starts a stroke and then finishes it. Press ? for the other keys.

Old canes feed the young runners. So a runner that's cut off past its last shoot has only its share of
the starch. That's usually soon gone, but a well-fed one can run on, send up shoots or linger for
years. One that keeps a cane can go on as a grove of its own. The neighbors mow their shoots, and write.

A joint costs 10 g of starch to grow, and 5 g each winter. A cane costs 30 g, and earns 4 g in its first
year and 66 g in each one after. A cane that was planted earns 1,150 g, and one next door earns nothing.
A store has no limit.

### The plan
"Plan", or P, swaps the garden for a surveyor's drawing at the same place and scale, on which every tool
works. It follows the date shown. A reload or a new game goes back to the garden.

Each cane that has come up has a mark, numbered by the year in whose spring it was a new shoot, or 0 if
it was standing before year 1. The newest is on top. A mark is solid in the spring that it came up,
dashed once its cane is dead, and square next door. A mown shoot is never called dead, since its stump
doesn't show that. Pointing at a mark, or tapping it, gives its year and state, and those of any under it.

The plan draws runners within 48 cm of a peephole, as they are at the date shown, and within 30 cm of a
spade cut, as they were just after it was dug. Where those overlap the later sight wins, which is always
a peephole's. As in the garden, a stem that a trench went through is gone, and its two joints remain.

"Earlier" and "Later", or [ and ], step the open plan through the springs on your turn, and give up any
drag. The canes, digging, runners, date, tallies and letters are as that turn ended, and the chalk and
supplies are today's. You can chalk and brush there, but not dig or let a year pass. Leaving the plan
returns to the present.

The plan's title and "The past" are in the corners over the houses, or above the northern strip where the
picture is tall enough, as on a phone. No cane's mark reaches either place, and the hint keeps clear.

### Good and bad chalk
The plan judges a chalk mark whose middle is in dug ground, which is within 48 cm of a peephole or 30 cm of
a spade cut. A good guess is a broad, solid band, a bad one is hollow, and other chalk is a thin line. The
key counts the good and the bad. Judging is free and isn't saved, and the garden's own chalk is all plain
until the ending. A mark that the plan calls good is a good guess at the ending, unless it's brushed off.

**The plan gives away nothing that the player couldn't have seen by the date shown.** That rule comes
first, or free chalk could be used to feel for hidden runners. So marks are judged by the digging alone.

- A mark is good if it finds a joint, living or dead, that the digging has shown, and the plan draws at
  least 3 cm of that joint's stem in all. A planted joint needs no stem.
- A shown joint with less stem than that, as at a rim or where a trench has taken it, makes no mark good.
  A mark within 18 cm of it is never bad, whichever way it lies. The ending scores that joint like any other.
- Any other mark is bad if all the ground within 18 cm of its middle has been dug, by one opening or
  several. Nearer the rim it stays plain, whether or not a hidden joint is in its reach.
- A runner that grows into a peephole makes a bad guess good, in the week that its joint arrives. A spade
  cut shows only what was there when it was dug, so a bad guess there stays bad until the ground is dug
  again, and may yet be good at the ending.
- An earlier spring judges today's chalk by what had been dug and seen then.

### The last turn
After the tenth year the soil stays closed. You may chalk, brush, use the plan and look back, but not
dig. "Clear the soil" works only in the present, and has no shortcut. It gives the ending, which has no
plan, and from then on the chalk is final. If the browser can't save that, the saved game is dropped, so
a reload can't reopen it. A game that was saved with ten years passed, before there was a last turn,
opens at its ending. Each tab has its own copy of a game, so clearing the soil in one doesn't end another's.

### Known limits
- Chalk takes on a shed, pond, boulder or patio. No runner grows there, so it's a bad guess.
- On a phone held sideways, the hint can cover shoots at the garden's southern edge.
- A double click with the trowel spends two holes.
- "Next garden" appears where "Clear the soil" was, so a second press can leave the ending unseen.
- A mistyped address opens another puzzle without a word.
- An address with only a seed can begin a kept Lily Pond puzzle afresh, and a move there then replaces
  the kept game.

## The rules that it keeps
These rules are **proved**. The last three are proved of the page, and the others of the game's rules in
site/src/rules. What lies between those rules and the player is only tested: turning the pointer into a drag
or chalk marks, measuring lengths, giving the plan the date shown and its judge the runners drawn, drawing,
and saving. So no proof says that a game survives a reload.

- **No runner crosses a barrier.** No uncut stem touches a barrier that the player has buried, or
  one of the garden's own walls. That a trench never cuts a stem which it just misses is only tested.
- **Only a barrier makes a wall.** A game starts with the garden's walls, and a cut, a hole or a year
  adds none. A joint that a runner tries to grow is refused just when a wall is in the way or its piece
  can't pay. When and where it tries is only tested.
- **Every cane stands on a real runner,** at a joint that grew before it came up.
- **A trench divides the starch exactly,** in however many places it cuts. It cuts the stems that it
  touches, and the joints that are still connected make a piece. Each severed piece takes its share of
  the old piece's store, in proportion to its joints and rounded down. The rest stays with the part that
  has the oldest joint, and no other piece's store changes. The runners and grams that a trench reports
  are only tested.
- **Pieces fend for themselves.** In a year, a piece's store changes by just what its own joints and
  canes cost and earn, at the figures above. It starves just when it can't cover its upkeep at
  midwinter, and then it never grows or shoots again.
- **Everything has its true date.** A trench, the stems that it cuts and a hole are dated by the spring
  of their digging. A year's joints are dated in its summer, its deaths at midwinter and its canes in
  its spring, and it changes no older joint or cane.
- **Looking changes nothing.** A peephole leaves the bamboo as it was, and a year's growth depends
  only on the bamboo, its walls, the seed and the date.
- **The player gets just what the garden allows.** Digging is refused just when the years are up, or
  it's outside the garden, blocked by an obstacle, too short, too long or more than is left. Then nothing
  changes. The figures for those limits, and that an obstacle blocks no more than it should, are only tested.
- **No new trench goes more than 3 cm into an obstacle.** A saved game's trenches aren't held to this.
- **Both ends of a new trench, which is straight, are within 30 cm of its drag,** after any pull back to
  a fence. This is checked for each trench that a drag might give, and one that strays is passed over.
  That a trench is found, and how much of the drag it covers, are only tested.
- **No chalk mark is out of sight.** What's proved is that no mark's middle is on the houses, or more than
  2.3 m past the fence. That doesn't keep chalk off a shed, pond, boulder or patio.
- **A mark is a good guess just when it finds a joint,** and the share found counts just those joints.
  Chalk that only crosses runners, at 45 degrees or more and away from a planted joint, scores nothing.
  The share of guesses that were good is only tested, and so are the final score and the goals.
- **The plan has a mark for just the canes that had come up by its date,** at the foot of each and with
  the right number. A mark says "next door" just when its cane is there, and "dead" just when it's at home
  and had starved by then. Which marks are new, and which is on top, are only tested.
- **Each bit of runner on the plan begins and ends in ground that had been dug by its date,** within
  48 cm of a peephole or 30 cm of a spade cut. That the runners are the right ones, and all there, is
  only tested.
- **The plan judges chalk by the digging alone.** A mark is good just when its middle is in dug ground and
  it finds a joint that the digging had shown by that date, which is planted or has 3 cm of its stem drawn.
  It's bad just when it finds none of those, no other kind of shown joint is within 18 cm, and all the ground
  within 18 cm has been dug. No hidden joint has a say, and with no planted joint or drawn stem's joint in
  reach, turning a mark changes nothing. That the plan draws those same joints and stems is only tested.
- **A mark that the plan calls good is a good guess at the ending,** whatever is dug or grows later. One that
  it calls bad may be good by then. Judging changes neither the game, the chalk nor the score.
- **Switching the plan or stepping it changes neither the game nor the chalk.** In the past, the player
  can't dig, let a year pass or clear the soil.
- **The chalk and the brush change nothing once the soil is cleared,** in that tab.
- **The menu and the buttons start a new game only if the player agrees, or none is in progress.** What
  counts as in progress, the question's default and the keys while it shows are only tested. Opening another
  puzzle's address never asks, and that the first puzzle's game is then kept is only tested.

The proofs cover the calls that return. Indexes, overflow and `require` lines are **checked as it runs**
wherever the compiler can't rule them out.

These are **only tested**.

- **Until the soil is cleared, the garden shows a runner only where the ground is open.** That's within
  48 cm of a peephole, or 30 cm of a spade cut, which narrows and is closed after twelve weeks. The openings
  are tested all over the map and week by week, and what's drawn in and around them at a few pixels.
  Two `tested claim`s in play.stet check that the soil never clears early in any page test.
- **A reload gives back the game on the screen, and the five puzzles last played keep their games.** Two
  tabs chalk, open other puzzles, go Back and Forward, close and give up games at random, in Chromium too.
- **The plan gives away nothing from after its date.** Random games check its runners each spring against
  a slow model, its chalk against another, and that no later digging or growth changes the plan of an
  earlier week.
- What the plan draws, its key and its words, and that it fits a phone. Tests read these from the page,
  with the counts of good and bad chalk and the title's place. The chalk's widths are read from the styles,
  and that its three kinds can be told apart was checked by eye.
  Two more `tested claim`s check that the past shows only on the player's turn, and the ending has no plan.
- That the replay shows each spring as it was at the time.
- How runners steer, slide and branch, that they do grow back through a cut, and that obstacles are
  walled all the way round.
- That a drag digs its first stretch of your soil, or is refused if it has none, against a slow model.
  That no jump gets a barrier refused, that a barrier leaves no gap at the edge where it stopped or at a
  wall beside its end, and the count of runners that a trench cut.
- The scores, that only finding more runner raises a map's, the hints and the neighbors' letters.
- That a saved game comes back just as it was, even with a barrier through a pond, and that the
  keyboard does what the pointer does. That nothing changes during a pinch, with random fingers and keys.
- That each garden is lost by doing nothing, for five seeds, and that its first two goals can be met
  by watching the canes alone, for one.
- The rest of the picture and the page. Tests play it on a software GPU, and look for shoots, canes,
  runners, barriers, holes, chalk, obstacles and neighbors where the rules have them. It hasn't been
  tried on a real GPU.

To check it all, run `stet prove --thorough` and `stet test --thorough --scripts`.

## The code
- site/src/rules has the game, in whole centimeters, grams and weeks. Start with network.stet, which
  keeps the rules, and grove.stet, which grows a year. accounts.stet says what a year may do.
  aiming.stet turns a drag into a trench, which game.stet then checks. diary.stet is what's saved. A
  game is grown again from its moves, so a change to growth or scoring changes saved games too.
  plan.stet gathers what the plan may show, from marks.stet and sights.stet, and judging.stet judges its
  chalk. openings.stet has the shape of dug ground.
- site/src/scene draws it, starting from scene.stet. Joints, cuts and canes all carry their dates, so
  the same code draws a passing year and the replay.
- site/src has the page. play.stet holds the game, saves.stet saves it, and hand.stet has the tool in use.
  survey.stet draws the plan, in SVG for the sake of its lettering, while the GPU rests.

The page uses Stet's look, icons, dialog, menus, toasts and shortcuts. It leaves out tooltips, since
the chosen tool's hint is always showing, even on a touch screen, and a mark's words go there too. It
leaves out extra/undo, since digging reveals things and mustn't be taken back, and extra/zoomable, since a
drag is for digging and the plan keeps the garden's scale.
