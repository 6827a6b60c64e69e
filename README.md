# The Plover's Act

Some plovers fake an injury to lead predators from the nest. You're a beach warden at dusk, and each bird is only a few moving points of light. One is really hurt, and always favors the same leg, wing or neck. The rest are acting, and forget for a moment as they turn or dash.

It's a web page on 2D canvases, written in Stet. Stet's pages are experimental, and this one has been tried only in Chromium.

    stet run --watch     # serves the page, and needs Node 22.15 or later
    stet test            # the page tests need Chromium
    stet test --scripts  # also runs the test that reads screenshots
    stet prove

## The owner's rules

**An evening outlasts a reload.** One evening is kept in the browser as it's played. Reloading never takes back a rescue, scores a round twice, or changes the birds or the stars already earned.

- When one is kept, the first screen offers **Carry on**, with the round's number, and **Start over**. Once it has had its eighth rescue, that screen offers Begin the watch and **See your log**.
- Carry on opens an undecided round paused, with the same birds, marks and stars. Its clock is where it stopped, or at most a second earlier, and time away doesn't count. A double click on Carry on rescues nobody.
- A rescue counts from the moment it's made. If the round has had one, Carry on opens its replay.
- Start over begins round 1, on the link's beach if there's a link, and otherwise on a new one.
- A link to a different beach offers only that beach. The kept evening is replaced when the warden begins another, and not before, which may take a question (below).
- The evening is saved when a round opens, at a rescue, a mark or a pause, and each second that an undecided round runs.
- If what's kept is damaged or impossible, the game starts afresh. If the browser can't save, it can still be played, and no warning is shown. If it fails to save a rescue, the kept evening is dropped, so that the round can't be scored again. A browser that crashes may lose its last minute of saves. A best evening that an earlier version saved still counts.

**An evening is played in one page at a time:** the one where the warden last began one or carried on. No old tab, and no use of Back or Forward, takes back a kept rescue or lets its round be scored again.

- Any other page that's in an evening's round or replay saves nothing and scores nothing. It goes to the first screen, and offers what's kept now, as a reload would. So does a page whose site data is cleared.
- A practice or a log in another page is undisturbed. See your log on the first screen disturbs no other page.
- If two pages were both begun or carried on while the browser couldn't save, neither may know of the other. The first to change what's kept then has the evening.
- A tab that's still running a version from before this rule doesn't keep to it until it's reloaded.

**An unfinished evening that has had a rescue is replaced only when the warden says Replace it.**

- Start over, Begin the watch and Watch another beach all ask first if the kept evening, on any beach, has had a rescue and hasn't had its eighth. Otherwise there's no question.
- The question gives that evening's round and stars. **Keep it** has the focus, and changes nothing, as does Escape. **Replace it** begins the new evening. Neither a double click nor a held Enter replaces it.
- If another tab plays on meanwhile, the figures follow it. If that leaves nothing to lose, the question goes and nothing is begun.

**Practice leaves the evening alone.** It never changes the kept evening, its clock, marks or stars, or the best evening. Whatever the choices, a practice flock keeps a round's rules: it has exactly one hurt bird and is scored once, and every actor slips in view in every lap, with the dots that show it lit.

- The first screen and the log offer **Practice**. Its choices are the joint, 2 to 6 birds, 3 to 12 dots, the actors' skill, whether the dots follow your progress, and Tall grass. At first they're any joint, 3, 8, novice, on and off. Those last started with outlast a reload, unless they're damaged or impossible. Choices that were saved before there was any grass still count, with the grass off.
- A missed round in the log offers **Practice this**, which fills in its birds, dots and actors, and the kind of joint that the picked actor favored. Both switches stay as they were last started.
- Each flock is drawn afresh, link or no link, and is never an evening's dealt again. It plays as a round does, with a tally in place of stars and a countdown.
- When the dots follow, two right in a row take one from the next flock and a miss adds one, between 3 and 12. After either, the count of two starts again. A flock's dots never change once it's dealt.
- **End practice** leaves out an undecided flock. The summary gives the tally, the same for each kind of joint that a picked bird favored, and the fewest dots that two right flocks in a row both had, if any.
- Done and Back return to the screen that practice was opened from. A reload ends practice, and opens the first screen.

**Tall grass hides dots, but never the telltale stride.** With that switch on, each patch of a practice flock has one tuft in front of its bird. An evening never has any, and nor does a replay.

- A tuft is a tenth as wide as the patch's sand, and as tall as a standing bird. It looks like grass at dusk, and never like a dot.
- It stands on the bird's way, so the bird passes behind it going out and coming back. Within a practice, it's never in the same place as the tuft before it in the flock, or as its patch's tuft in the flock before. It stays put once the flock is dealt.
- A dot can't be seen while it's behind the tuft, and the top bar still gives the flock's full number. A click on the tuft is a click on its patch. The grass fades as the feathers come back.
- Every actor still has to slip in view. So for a fifth of a second on each side of a bird's telltale stride, the three dots that show it are clear of the tuft. Any other slips that it makes may be hidden.
- A hurt bird's tuft is placed just as an actor's is, so the grass gives nothing away.

**No word lies over the sun,** on any screen. Where the heading's words could reach it, the sun is smaller and the horizon lower, so that it sets below them.

**Every replay can be seen in dots.** Its slider opens at Feathers. At Dots, the bird has just the dots that it had in its flock, under the protractor. Moving it doesn't disturb the playback, and it keeps its place from one bird's tab to another's.

**The first screen's four buttons are in view** in every promised window, and so is the question.

**Every bird's tab is wholly in view** in the replay, and so are the field guide's, in every promised window, by mouse or touch. In a narrow one, the tabs of four birds or more lose their icons.

**A paused flock says "Paused",** without covering a bird or moving a patch.

**Every slip is plain on a small phone.** On a patch of 220 by 64, the peak of every actor's telltale stride puts the favored joint's tip at least 6 pixels from where it would be if the bird were hurt. A better actor never slips further than a worse one.

**A pivot is no slip.** Every bird's dots bunch together as it swings round to face you, so a hurt bird's can seem to pass its limit. Each tab of the field guide warns of that, and says that the moment to watch comes just after.

**A phone needn't fit enlarged text.** At 150%, the last round fits windows that are half as large again as those given below, and on a phone that's 390 wide it scrolls both ways. This was tried once, and has no test.

## Playing

- Click the bird that needs help. **Acting** marks one that you've ruled out, and costs nothing.
- The feathers then come back. The replay slows down each bird's telltale stride, with a protractor on the joint and a chart of its bend, and you can scrub through it, or slide from its feathers back to its dots.
- An evening is eight rounds, from two birds with 12 dots each to six birds with 3.
- The birds repeat a 12-second lap. The right bird earns three stars in the first 24 seconds, two in the next 24, and then one. A wrong one earns none. The clock stops during a pause, in the field guide and in a hidden tab.
- A bird's initial marks it, Shift and its initial rescues it, P pauses, and ? opens the field guide.
- A rescue in a round's first half second is taken for a stray double click and ignored, unless you've paused. So is one in the half second after Carry on, unless you've resumed.
- **Practice** deals flock after flock of your choosing, until you press End practice in the top bar. Turn on **Tall grass** to have each bird pass behind a tuft.
- Your best evening is kept in the browser, and so is the one in progress. A link with `?beach=7` always has the same birds.

## The rules that it keeps

No proof reaches the views, the styles or the browser. So each rule is proved as far as it can be, and tested from there to the screen. What's proved of a flock, a bird or a painter holds in practice too.

The proofs about painting and saving assume that Stet's page runtime behaves as its model says. Those about painting say which dots and tufts are drawn. That a dot is large and bright enough to see is only tested.

**Each round has exactly one hurt bird, whose joint never goes past its limit.**

- Proved: one bird in each flock is hurt, and its joint never passes 20°. No bird holds back any joint but the one that it favors.
- Only tested: when a bird is side-on, the angle between its dots matches that bend to a tenth of a degree. It's foreshortened for the half second of a pivot.

**Every actor slips in every lap,** including the first.

- Proved: it does so in a turn or a dash, outside a pivot, and reaches at least 60°. The hurt bird never does.
- Proved: no actor's telltale stride is lost between two frames. The joint is at 60° or more in the frame before it or the frame after. To keep that true below 20 frames a second, the birds and the clock slow down.
- Only tested: that the page goes by that clock. At five frames a second, the best actor's leg slip is read back from its canvas.
- Proved: an actor's leg reaches at least 100°, and a better actor's joint never bends further than a worse one's would in its place.
- Only tested: that the tip then moves 6 pixels or more on a patch of 220 by 64, and no further for a better actor. That's tried for every joint, skill and order of moves, and one foot is read back from its canvas.
- Only tested: even the best actor's slip lasts over a tenth of a second, and moves a dot by more than its own width.

**The dots that show the slip are always lit.**

- Proved: each round has fewer dots than the one before. A bird's dots are all different, and include the three that make its favored joint's angle.
- Proved: on its patch, a bird without feathers gets one disc for each of its dots that isn't behind a tuft, where its pose puts that dot, and no others.
- Only tested: that each joint is given the right three dots, that the page asks for the right bird and time, and that the discs land on the right pixels. Over two evenings, which have an actor for every joint that each round can deal, each bird's dots are read back at its telltale stride, and counted against the figure in the top bar.
- Proved: the log's painter lights a missed bird with just the dots that it had in its round, and a rescued one with none. The replay's painter lights a bird with just its flock's dots unless it's all in feathers, and always draws the protractor. No other screen can light a bird, except the first screen and the field guide, whose birds belong to no round. That each entry and each replay is given its own flock is only tested, and so is the slider.

**The grass hides dots, but never the telltale stride.**

- Proved: a practice has one tuft for each bird if the switch is on, and none if it's off. A rescue moves none. Each is in a different place from the one before it, and from its patch's in the flock before, though the difference may be only a sixth of a tuft's width.
- Proved: in the first lap, no tuft hides any of the three dots of its bird's favored joint at the telltale stride, or at each 25 milliseconds for a fifth of a second before and after. This holds because each place is checked as the flock is dealt.
- Only tested, for every joint, role and order of moves: at least three places pass that check, so there's always one to choose. The joint's dots are well clear of each at every millisecond of that time. Later laps repeat the first, and the dots are read back from the canvas in two of them.
- Proved: the patch's painter leaves out just the dots that its tuft hides, and paints that tuft once until the feathers are back. No other painter draws one.
- Only tested: that the blades are painted where the tuft stands, and at its size. The proofs take a tuft for a plain box.
- Only tested: each practice patch is given its own tuft, and an evening's patches have none. The bird passes behind it both ways, and it stays put, fades, takes a click and is too dull to pass for a dot.

**Nothing but a slip tells the birds apart.**

- Proved: an actor forgets only in a turn or a dash. At any other time, its bends and the places of all its dots are exactly what they'd be if it were hurt. It always has the same dots lit as if it were hurt.
- Proved: a tuft can stand in just the same places whether its bird is hurt or acting.
- Only tested: the deal gives hurt birds the same places, joints and routines as actors, and a flock's tufts are the same whichever bird is hurt.

**Every bird stays in view,** with a patch of at least 220 by 64 pixels, in a window that's at least 320 by 568, 440 by 500 or 640 by 320. In a smaller one, a patch shrinks as far as 160 by 48, and then the page scrolls. These sizes grow if the browser's text is enlarged. If it's made smaller, the patches may shrink below them.

- Proved: the rows and columns that are chosen have a place for every bird, and fit the sand. They leave patches of 220 by 64 on any sand that's at least 320 by 384, 440 by 312 or 640 by 192. They leave 160 by 48 on any that's 160 wide and has the least height that the page asks for.
- Only tested: that the styles follow that choice, and leave that much sand. No patch, name or button is cut off or overlaps another, at 12 window sizes in every round and over 150 in the last. That's with the test machine's fonts, at their usual size.
- Only tested: at the last round's sizes, the replay's verdict, tabs, bird, Dots to Feathers slider and next button need no scrolling, and none covers another. "Paused" covers nothing and moves no patch.
- Only tested: these need no scrolling either: the first screen, whatever is kept, and its question; the field guide's tabs, birds and words; and a practice's choices, paused flock of six and summary. You may have to scroll to the replay's chart, through the log, or to the guide's slider in a window under 420 high.
- Only tested: no word of the top bar or the headline lies over the sun. It's found in its canvas at sunset, when it's highest: on six screens in five windows, and in round 1 at over 150 sizes.
- Only tested: every dot stays inside its patch. In screenshots of each round, every dot stands out from the sand and nothing else on a patch does, whether the bird is unmarked, marked or paused.

**A round is scored once.**

- Proved: it earns stars just when the hurt bird was picked: three before 24 seconds, two before 48, and then one. A rescue leaves the earlier ones alone, and the next round opens just when this one has had its rescue.

**A reload changes nothing that has been earned.**

- Proved: a saved evening comes back with the same birds, rescues and stars, unless a link names another beach. That's so long as the clock and the marks saved with it are possible in its round.
- Proved: nothing that's saved can give an evening that skips a round, has two rescues in one, or rescues or marks a bird that wasn't there.
- Proved: saving as each second begins loses less than a second of the clock, and never brings back a star.
- Only tested: that the page saves when it should, with that round's clock and marks, that the text reads back, and that Carry on restores the clock and the marks and opens the right screen. So are a double click, and a browser that can't save, which is looked at for a warning on every screen.

**No other page takes back a rescue, and none is thrown away unasked.**

- Proved: a page saves an evening, or scores a rescue in one, only after finding that it still has the turn. Only beginning an evening or carrying on takes the turn.
- Only tested: that it finds rightly, and that a page without the turn goes to the first screen. In random walks through two tabs, with reloads, links, Back, Forward and storage that fills up, every step is checked for a lost rescue.
- Proved: a saved evening is at stake from its first rescue until its eighth, and at no other time, so long as its clock and marks are possible. The code that begins an evening runs only when none is at stake, or from the question.
- Only tested: that the page goes by what's kept at that moment, the question's figures, and that Keep it, Escape, a double click and a held Enter replace nothing. A double click that's slower than half a second was tried once, and has no test.

**Practice is as it was chosen, and leaves the evening alone.**

- Proved: each flock has the chosen birds, joint and actors. It's scored once, as right just when the hurt bird was picked, and its rescue changes neither its birds nor its dots.
- Proved: the first flock has the chosen dots, and so do the rest unless they follow. If they do, a miss adds one, and two right in a row with the same dots take one away, between 3 and 12. That this is the owner's count of two is only tested, for every start and every eight answers.
- Proved: the tally and its split count the decided flocks, by the picked bird's joint, and the fewest dots are those of the lowest pair of right flocks in a row that had the same dots.
- Proved: in a practice, nothing but its Start button can save anything.
- Only tested: that Start saves just the choices, and that the kept evening, the best evening and the log are the same after a practice.
- Only tested: that the choices are shown, saved and filled in, that a flock is drawn afresh and isn't an evening's, and that the top bar and the summary show those figures. Practice draws from a stream of random numbers that no round uses, so it could match an evening's flock only by chance.

The slow motion, the feathers, the protractor, the chart, the clock, the words, the controls, the total of stars and the saved best are only tested. Three things are checked as the page runs: what's kept, each time that it's read; whose turn it is, at each save and rescue; and a tuft's place, each time that a flock is dealt. No test says how hard a slip is for a person to notice, and nobody has playtested the difficulty.

## The code

| In site/src | |
|-|-|
| rules/ | Joints, routines, birds, rounds, scoring, practice and the kept evening, with their claims. Bends are whole numbers. |
| figure/ | Turns bends into a skeleton's points, arranges the flock, places the tufts, and sets the replay's pace. |
| paint/ | Draws dots, feathers, tufts, scenery and the chart. |
| views/ | The screens, each with its styles. |
| game.stet | The state, what the warden can do to it, and when it's saved. |
| saves.stet | All that's stored in the browser, and which page holds the evening. |
| seeds.stet | Where practice flocks get their random numbers, which a test can settle. |

A Stet test can't read a screenshot, so site/host/screenshots.mjs does that for site/src/visibility.tests, which test/visibility.sh runs. It's no part of the page.

The page uses Stet's look, icons, tabs, dialog and shortcuts. It leaves out extra/data_table, since the closing log is a gallery of moving birds and a practice's summary is three figures, and tooltips, since a popup could cover a slip. Practice's choices are too few to need a combobox, and each slider has one thumb, so those are the browser's own controls. The question is an AlertDialog, since the words of `dialog.confirm` can't follow another tab's play. The field guide gives the keys in one sentence, where the shortcuts' help sheet would have two rows for each bird.
