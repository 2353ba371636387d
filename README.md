# Bamboo Under the Fence

A garden puzzle, seen from above. Each summer, bamboo runners creep underground, branch, and slide
along whatever is in their way. Each spring a few shoots come up, and you work out the rest. After
ten years the soil turns transparent, and you can replay the whole network growing beside your
guesses.

    stet run    # serves it at http://127.0.0.1:8080, for a browser that has WebGPU

## Playing
Each spring, use any of the tools, and then let a year pass.

| Tool | What it does |
|-|-|
| Barrier | Stops runners for good, and cuts any that are already across it. You have 11 to 14 m. |
| Spade | Makes a few cuts, of up to 1.5 m each. New runners can grow back through. |
| Trowel | Digs ten peepholes, in which you can watch runners go by. |
| Chalk, brush | Draw your guesses, and rub them out. |

There are three goals: at most five shoots next door, a grove of 80 or 90 canes at home, and a good
chalk map. There are four gardens, and the bamboo is different in each new game. An address such as
`/?garden=lawn&seed=7` always gives the same puzzle. A game isn't saved, and digging needs a mouse
or a finger.

Old canes feed the young runners. So a runner that's cut off past its last shoot soon starves, but one
that keeps a cane can go on as a grove of its own. The neighbors mow their shoots, and write.

## The rules that it keeps
These are **proved** of the code in site/src/rules, for every call that returns.

- **No runner crosses a barrier.** No uncut stem touches a barrier that the player has buried, or
  any other wall that the network was given. The test for touching is proved to miss no point that
  two lines share. Asked to grow a joint, the network does so just when the way is clear and that
  piece can pay.
- **Every cane stands on a real runner,** at a joint that grew before it came up.
- **A cut divides the starch exactly.** The two pieces share it in proportion to their joints, with
  any fraction of a gram left behind, and no other piece's store changes. A trench cuts just the
  stems that it touches, and two joints are in one piece just when they're still connected.
- **Pieces fend for themselves.** A joint or a cane is paid for by its own piece, which has to be
  alive. A piece starves just when its store and its income can't cover its upkeep. Working out that
  income and upkeep is only tested.
- **Looking changes nothing.** A peephole leaves the bamboo as it was, and a year's growth depends
  only on the bamboo, its walls and the date.
- The player never gets more barrier, cuts or holes than the garden allows. Measuring a barrier's
  length is only tested.

These are **only tested**.

- How runners steer, slide and branch, when things happen in the year, and that obstacles are walled
  all the way round.
- The aiming of trenches, the scores and the neighbors' letters.
- That each garden is lost by doing nothing, for five seeds, and that its first two goals can be met
  by watching the canes alone, for one. Not every seed is known to be winnable.
- The picture and the page. Tests play it on a software GPU, and look for shoots, canes, runners,
  barriers, holes, chalk, obstacles and neighbors where the rules have them. It hasn't been tried on
  a real GPU.

To check it all, run `stet prove --thorough` and `stet test --thorough --scripts`.

## The code
- site/src/rules has the game, in whole centimeters, grams and weeks. Start with network.stet, which
  keeps the rules, and grove.stet, which grows a year.
- site/src/scene draws it, starting from scene.stet. Joints, cuts and canes all carry their dates, so
  the same code draws a passing year and the replay.
- site/src has the page. play.stet holds the game, and hand.stet the tool that's in use.

The page uses Stet's look, icons, dialog, menus, toasts and shortcuts. It leaves out tooltips, since
the chosen tool's hint is always showing, even on a touch screen. It leaves out extra/undo, since
digging reveals things and mustn't be taken back, and extra/zoomable, since a drag is for digging.
