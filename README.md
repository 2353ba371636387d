# Bamboo Under the Fence

This is a garden puzzle, seen from above. Each summer, bamboo runners creep underground, branch, and slide
along whatever is in their way. Each spring a few shoots come up, and you work out the rest. After ten
years you clear the soil, and can replay the whole network growing beside your guesses.

You have three goals: let at most five shoots come up next door, grow a grove of 80 or 90 canes at home,
and chalk a good map of the runners. To start the game, run this, and open http://127.0.0.1:8080 in a
browser that has WebGPU.

    stet run

## How to play
Each spring you use any of the tools, and then let a year pass. Here is a first turn.

1. Open http://127.0.0.1:8080/?garden=pond&seed=1. It's "Year 1, spring", and you have 12 canes. If
   you've played this puzzle before, choose "Start this one over" from the garden's menu.
2. Turn on "Plan". It numbers each cane by the year that it came up, and has a grid of meters.
3. The barrier is in your hand. Drag from the middle of the northern boulder to the middle of the shed.
   The hint says "3.0 m. Let go to dig." When you do, the page says "You struck no living runners."
4. Choose the spade. Along the line that's 7 m south, drag from 7 m east to 9 m east. The page says
   "You cut 1 runner, severing 49 g of starch."
5. Choose the trowel, and press on the easternmost cane that's numbered 0. The peephole shows a runner.
6. Choose the chalk, and drag to that cane from the one at 6.8 m east and 5.6 m south. The chalk in the
   peephole becomes a broad band, which means a good guess, and the rest stays a thin line.
7. Press "Let a year pass". It's soon "Year 2, spring", and you have 23 canes.

If you let nine more years pass and press "Clear the soil", the page says "Good neighbor: missed",
"Green thumb: won" and "Second sight: missed". To do better, watch where the new shoots are heading.

## The rules
There are four gardens. A new game takes any seed, with no promise that it can be won.

### The tools
| Tool | What it does |
|-|-|
| Barrier | It stops runners for good, and cuts any that are already across it. You have 11 to 14 m. |
| Spade | It makes 6 to 10 cuts, of up to 1.5 m each. New runners can grow back through. |
| Trowel | It digs ten peepholes, in which you can watch runners go by. |
| Chalk, brush | They draw your guesses along the runners, and rub them out. |

*Dug ground* is within 48 cm of a peephole or 30 cm of a spade cut. Until the ending, the garden shows
runners only there, and a cut narrows until it closes after twelve weeks. Digging also gives other clues.
A trench tells the grams of starch that it severed, an orange cross marks each place where it cut a living
runner, and a peephole shows which runners are dead.

To play by keyboard, tab to the garden. The arrows move the tool by 10 cm, or 50 with Shift, and Enter or
Space starts a stroke and then finishes it. Press ? for the other keys. On a touch screen, a second finger
gives up the first one's drag, and no tool works until all are lifted. What was already chalked or brushed
stays so, and nothing zooms.

### The bamboo
A joint costs 10 g of starch to grow, and 5 g each winter. A cane costs 30 g, and earns 4 g in its first
year and 66 g in each one after. A planted cane earns 1,150 g. One next door earns nothing, since the
neighbors mow their shoots, and write to you about them. A store of starch has no limit.

Old canes feed the young runners, so a runner that's cut off past its last shoot has only its share of the
starch. That's usually soon gone, but a well-fed one can run on, send up shoots or linger for years. One
that keeps a cane can go on as a grove of its own.

### Where a trench goes
A drag with the barrier or the spade becomes a trench in three steps.

1. An end that's up to 50 cm past a fence is pulled straight back to it. That goes by the fence's whole
   line, so a drag along a fence may overshoot the corner or the house.
2. Only the drag's first stretch of your soil is dug. Ponds, boulders, sheds, patios, the house and the
   neighbors' ground all stop it, and a drag that starts in one digs from where it comes out. Brushing a
   corner, or running exactly along a side, doesn't stop it. A barrier joins the edge with no gap.
3. An end of a barrier that's in the soil, or at a fence, jumps to a wall within 24 cm. If that swings the
   barrier into an obstacle, it's cut short there. An end doesn't jump if that would take the barrier over
   30 cm from the drag, get it refused, or only take it through the obstacle that its other end is on. A
   drag that's too short in itself keeps its jumps, so a mere press buries nothing.

The trench is measured after that, so only what's dug is paid for, or counts toward the spade's 1.5 m. A
trench under 25 cm, or a drag with none of your soil, is refused at no cost.

### The plan
"Plan", or P, swaps the garden for a surveyor's drawing at the same place and scale, on which every tool
works. It follows the date shown, and **gives away nothing that you couldn't have seen by then.** A reload
or a new game goes back to the garden.

Each cane that has come up has a mark, numbered by the year in whose spring it was a new shoot, or 0 if it
was standing before year 1. The newest is on top. A mark is solid in the spring that it came up, dashed
once its cane is dead, and square next door. A mown shoot is never called dead, since its stump doesn't
show that. Pointing at a mark, or tapping it, gives its year and state, and those of any under it. No mark
or hint covers the plan's title or "The past", which are over the houses, or at the top of a tall picture.

The plan draws the runners in a peephole as they are at the date shown, and those beside a spade cut as
they were just after it was dug. Where those overlap the later sight wins, and a peephole's is always the
later. As in the garden, a stem that a trench went through is gone, and its two joints remain.

"Earlier" and "Later", or [ and ], step the open plan through the springs on your turn, and give up any
drag. Everything is as that turn ended, except that the chalk and supplies are today's. You can chalk and
brush there, but not dig or let a year pass. Leaving the plan returns to the present.

### Chalk
You have 560 m of chalk, which is laid in marks of 14 cm. It takes up to 2.3 m past the fence, but not on
the houses. A mark *finds* a joint, living or dead, if its middle is within 18 cm of it, and it lies within
30 degrees of the stem that leads there, whichever way it was drawn. Any direction finds a planted joint.

At the ending, each joint that's found is one good guess. A mark that finds none is bad, even on top of a
runner, and each 14 cm patch with such a mark is one bad guess, however often it's chalked. The map scores
the share of the joints that it found, times the share of its guesses that were good, and the goal is 30.

Until then the garden's chalk is all plain, but the plan judges each mark whose middle is in dug ground,
and its key counts the good and the bad. That's free and isn't saved. It goes only by what had been dug
and seen at the date shown, or chalk could be used to feel for hidden runners.

- A mark is **good**, and drawn as a broad, solid band, if it finds a joint that the digging has shown. That
  joint has to be planted, or have at least 3 cm of its stem on the plan in all.
- Any other mark is **bad**, and drawn hollow, if all the ground within 18 cm of its middle has been dug, by
  one opening or several. But it's never bad within 18 cm of a shown joint that has too little stem, as at a
  rim or where a trench has taken it.
- The rest are **plain**, and drawn as a thin line, whether or not a hidden joint is in their reach.

A good mark is still good at the ending, and a bad one may be good by then. In a peephole it turns good in
the week that a runner's joint arrives. Beside a spade cut, the plan calls it bad until you dig there again.

### The last turn
After the tenth year the soil stays closed. You may chalk, brush, use the plan and look back, but not dig.
"Clear the soil" works only in the present, and has no shortcut. It gives the ending, which has no plan,
and from then on the chalk is final.

### Saving, and new games
An address such as `/?garden=lawn&seed=7` always gives the same puzzle. Each tab keeps its latest game and
five before it, one for each puzzle, and so does the browser. Only a move or a new game counts as playing.

- A reload gives back the game on the screen, after Back or Forward too. A new tab takes up the game that
  was last played, unless its address names another puzzle. A puzzle's whole address opens its kept game,
  even a finished one.
- A tab opens its own copy first. So Back to an older page of a puzzle shows the tab's later game, and
  clearing the soil in one tab doesn't end another's. The browser keeps whichever game moved last.
- If there's no room to save a game, the page says so, and the browser keeps the other puzzles' games. If
  it's an ending that can't be saved, that puzzle's save is dropped, so a reload can't reopen the last turn.
- A game that any earlier version saved still opens, with its trenches as they were dug, even through a
  pond. If it has ten years passed and doesn't say whether the soil was cleared, it opens at its ending.

"New game" and "Start this one over" ask first if you've dug, have chalk on the ground or have let a year
pass, until you've cleared the soil. Keeping the game is the default, Escape keeps it too, and no shortcut
works while the question shows. A game that's given up is no longer kept, though "New game" leaves a
different one that another tab has since saved of that puzzle. Opening another puzzle's address never asks.

### Known limits
- Chalk takes on a shed, pond, boulder or patio. No runner grows there, so it's a bad guess.
- On a phone held sideways, the hint can cover shoots at the garden's southern edge.
- A double click with the trowel spends two holes.
- "Next garden" appears where "Clear the soil" was, so a second press can leave the ending unseen.
- A mistyped address opens another puzzle without a word.
- An address with only a seed can begin a kept Lily Pond puzzle afresh, and a move there then replaces
  the kept game.

## What is proved
These are proved of the game's rules, which are in site/src/rules.

- **No runner crosses a barrier.** No uncut stem touches a buried barrier or one of the garden's own walls.
- **Only a barrier makes a wall.** A game starts with the garden's walls, and a cut, a hole or a year adds
  none. A joint that a runner tries to grow is refused just when a wall is in the way or its piece can't pay.
- **Every cane stands on a real runner,** at a joint that grew before it came up.
- **A trench divides the starch exactly.** It cuts the stems that it touches, and the joints that are still
  connected make a piece. Each severed piece takes its share in proportion to its joints, rounded down. The
  rest stays with the part that has the oldest joint, and no other piece's store changes.
- **Pieces fend for themselves.** In a year, a piece's store changes by just what its own joints and canes
  cost and earn. It starves just when it can't cover its upkeep at midwinter, and never grows or shoots again.
- **Everything has its true date.** Digging, and the stems that it cuts, are dated by its spring. A year's
  joints are dated in its summer, its deaths at midwinter and its canes in its spring, and it changes no
  older joint or cane.
- **Looking changes nothing.** A peephole leaves the bamboo as it was, and a year's growth depends only on
  the bamboo, its walls, the seed and the date.
- **You get just what the garden allows.** A trench or a hole is refused just when the years are up, or it's
  outside the garden, blocked by an obstacle, too short, too long or more than is left. Then nothing changes.
- **A new trench goes no more than 3 cm into an obstacle, and keeps within 30 cm of its drag,** after any
  pull back to a fence. Each line that a drag might give is checked, and one that strays is passed over.
- **No chalk mark's middle is on the houses,** or more than 2.3 m past the fence.
- **A mark is a good guess just when it finds a joint,** and the share found counts just those joints. Chalk
  that only crosses runners, at 45 degrees or more and away from a planted joint, scores nothing.
- **The plan marks just the canes that had come up by its date,** each at its foot and with the right number.
  A mark says "next door" just when its cane is there, and "dead" just when it's at home and had starved.
- **Each bit of runner on the plan begins and ends in ground that had been dug by its date.**
- **The plan calls a mark good, bad or plain just as the rules for chalk say.** No hidden joint has a say,
  and with no planted joint or drawn stem's joint in reach, turning a mark changes nothing. A mark that it
  calls good stays a good guess, whatever is dug or grows later.

These are proved of the page.

- **Switching the plan or stepping it changes neither the game nor the chalk.** In the past, you can't dig,
  let a year pass or clear the soil.
- **The chalk and the brush change nothing once the soil is cleared,** in that tab.
- **The menu and the buttons start a new game only if you agree, or none is in progress.**

The proofs cover the calls that return. Indexes, overflow and `require` lines are checked as the game runs,
wherever the compiler can't rule them out.

## What is only tested
Everything else is only tested, including all that lies between the proved rules and the player.

- **Tests check the saving,** and no proof says that a game survives a reload. They open old saves, play two
  tabs at random, in Chromium too, and cover what counts as in progress and the question about it.
- **Tests check that the garden hides its runners.** They try the open ground all over the map and week by
  week, and what's drawn there at a few pixels. In every page test, four `tested claim`s check that the soil
  never clears early, that the past shows only on your turn, and that the ending has no plan.
- **Tests check how runners grow:** when and where they steer, slide and branch, that they grow back through
  a cut, and that obstacles are walled all the way round. Each garden is lost by doing nothing, for five
  seeds, and its first two goals can be met by watching the canes alone, for one.
- **Tests check the aiming.** A slow model says how much of a drag is dug, or that it's refused. No jump gets
  a barrier refused, a barrier leaves no gap at a wall, and an obstacle blocks no more than it should.
- **Tests check the figures:** lengths, each garden's supplies, the runners and grams that a trench reports,
  that it spares a stem which it just misses, the share of good guesses, the final score and the goals.
- **Tests check the rest of the plan.** Random games compare its runners and its chalk with slow models, and
  show that nothing later changes an earlier week's plan. Other tests read its date, marks, key, words and
  layout from the page. That its three kinds of chalk can be told apart was checked by eye.
- **Tests play the page,** by pointer, keyboard and touch, with the example above among them. They read the
  hints and letters, and look at the garden and the replay on a software GPU. No real GPU has been tried.

To check it all, run `stet prove --thorough` and `stet test --thorough --scripts`.

## The code
**site/src/rules has the game,** in whole centimeters, grams and weeks.
- Start with network.stet, which keeps the bamboo's rules, and grove.stet, which grows a year. accounts.stet
  says what a year may do.
- aiming.stet turns a drag into a trench, with the help of ends.stet, and game.stet then checks it.
- plan.stet gathers what the plan may show, from cane_marks.stet, sights.stet and clues.stet, which works out
  what had been dug by a given week. judging.stet judges the chalk by the plan alone. bands.stet and
  coverage.stet have the geometry of dug ground.
- diary.stet is what's saved. A game is grown again from its moves, so a change to growth or scoring changes
  saved games too.

**site/src/scene draws the garden,** starting from scene.stet. Joints, cuts and canes all carry their dates,
so the same code draws a passing year and the replay.

**site/src has the page,** starting from app.stet.
- play.stet holds the game and the moves, clock.stet the date, viewing.stet what the player is looking at,
  and hand.stet the tool in use. address.stet opens the first game, and new_game.stet offers another.
- autosave.stet says when to save, saves.stet which games are kept, and shelf.stet how they're stored.
- survey.stet draws the plan, in SVG for the sake of its lettering, while the GPU rests.

The tests are beside the code. They share helpers.tests, plan_helpers.tests, old_saves.tests,
rules/samples.tests and rules/slow_models.tests.

The page uses Stet's look, icons, dialog, menus, toasts and shortcuts. It leaves out tooltips, since the
chosen tool's hint is always showing, even on a touch screen, and a mark's words go there too. It leaves out
extra/undo, since digging reveals things and mustn't be taken back, and extra/zoomable, since a drag is for
digging and the plan keeps the garden's scale.
