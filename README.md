# The Plover's Act

Some plovers fake an injury to lead predators from the nest. You're a beach warden at dusk, and each bird is only a few moving points of light. One is really hurt, and always favors the same leg, wing or neck. The rest are acting, and forget for a moment as they turn or dash.

It's a web page on 2D canvases, written in Stet. Stet's pages are experimental, and this one has been tried only in Chromium.

    stet run --watch    # serves the page, and needs Node 22.15 or later
    stet test           # the page tests need Chromium
    stet prove

## Playing

- Click the bird that needs help. **Acting** marks one that you've ruled out, and costs nothing.
- The feathers then come back. The replay slows down each bird's telltale stride, with a protractor on the joint and a chart of its bend, and you can scrub through it.
- An evening is eight rounds, from two birds with 12 dots each to six birds with 3.
- The birds repeat a 12-second lap. The right bird earns three stars in the first 24 seconds, two in the next 24, and then one. A wrong one earns none. The clock stops during a pause, in the field guide and in a hidden tab.
- A bird's initial marks it, Shift and its initial rescues it, P pauses, and ? opens the field guide.
- A rescue in a round's first half second is taken for a stray double click and ignored, unless you've paused.
- Your best evening is kept in the browser, but a reload ends the one in progress. A link with `?beach=7` always has the same birds.

## The rules that it keeps

These are proved, of the code in site/src/rules:

- **Each round has exactly one hurt bird.**
- **Its hurt joint never goes past its limit,** which is set at 20°. Every bird moves its other joints freely.
- **Every actor slips in every lap,** including the first. It does so in a turn or a dash, side-on to you, and by at least 40° past the limit. The hurt bird never does.
- **The three dots that make the favored joint's angle are always among those chosen to be lit.** Each round has fewer dots than the one before.
- While it walks or pecks, an actor bends its joints exactly as it would if it were hurt.
- A round is scored once, and earns stars just when the hurt bird was picked. Watching a whole lap first costs none.

Getting those rules onto the screen is only tested. So "in view" rests partly on these tests:

- When a bird is side-on, the angle between its dots matches the rules' bend to a tenth of a degree. It's foreshortened for the half second of a pivot.
- Even the best actor's slip lasts over a tenth of a second.
- Every dot stays inside its bird's patch. At six window sizes from 360 by 620 up, every patch is wholly in the window and clear of the others.
- The canvases show the right dots, feathers, protractor and chart, as read back from sample pixels.

The slow motion, the clock, the words, the controls, the total of stars and the saved best are only tested too. No test says how hard a slip is for a person to notice, and nobody has playtested the difficulty.

## The code

| In site/src | |
|-|-|
| rules/ | Joints, routines, birds, rounds and scoring, with their claims. Bends are whole numbers. |
| figure/ | Turns bends into a skeleton's points, and sets the replay's pace. |
| paint/ | Draws dots, feathers, scenery and the chart. |
| views/ | The screens, each with its styles. |
| game.stet | The state, and what the warden can do to it. |

The page uses Stet's look, icons, tabs, dialog and shortcuts. It leaves out extra/data_table, since the closing log is a gallery of moving birds and not a table, and tooltips, since a popup could cover a slip. The field guide gives the keys in one sentence, where the shortcuts' help sheet would have two rows for each bird.
