# The Plover's Act

Some plovers fake an injury to lead predators from the nest. In this game you're a beach warden at dusk, and each bird is only a few moving points of light. One is really hurt, and always favors the same leg, wing or neck. The rest are acting, and forget for a moment as they turn or dash. Your job is to tell a real limp from a performance.

## Running it

The game is a web page that draws on 2D canvases, and it's written in Stet.

    stet run --watch     # serves the page, and needs Node 22.15 or later
    stet test            # the page tests need Chromium, and take some minutes
    stet test --scripts  # also runs the tests that read screenshots
    stet prove

## Playing an evening

Add `?beach=7` to the address that `stet run` prints, and you'll get the birds of this example.

1. Press **Begin the watch**. Two birds, Ash and Bay, walk about with their heads low.
2. Watch their heads. About three seconds in, Ash dashes and its head pops up. That's a slip, so Ash is an actor. Press its **Acting** button to mark it, which costs nothing.
3. Press Bay's **Rescue** button, or click Bay, within 24 seconds. The feathers come back, the page says "Bay really was hurt", and you earn 3 stars.
4. The replay opens. It slows down each bird's telltale stride, which is the one that best shows the truth, with a protractor on the joint and a chart of its bend that you can scrub through. Ash's tab says "In a dash at 3.1 seconds, Ash forgot, and its neck reached 100°. A hurt one stops at 20°."
5. Press **Next round**.

An evening is eight rounds, from two birds with 12 dots each to six birds with 3. It ends at your log, which gives your rank, your best evening and a link for a friend. The field guide shows a hurt bird beside an actor, and **Practice** deals flocks of your choosing.

On a keyboard, a bird's initial marks it, Shift and its initial rescues it, P pauses, and ? opens the field guide.

## The rules

No proof reaches the views, the styles or the browser, so each rule is proved as far as it can be, and tested from there to the screen. The proofs about painting and saving assume that Stet's page runtime behaves as its model says. Whatever isn't called proved here is only tested.

### The birds

Every flock, in an evening or a practice, has exactly one hurt bird, whose joint never goes past its limit. The birds repeat a 12-second lap, and every actor slips in view in every lap. Nothing but a slip tells the birds apart, and every slip is plain even on a small phone. A link to a beach always has the same birds.

A pivot is no slip. Every bird's dots bunch together as it swings round to face you, so a hurt bird's can seem to pass its limit. Each tab of the field guide warns of that, and says that the moment to watch comes just after.

- It's proved that one bird is hurt, that its joint never passes 20°, and that no bird holds back any other joint.
- It's proved that each actor reaches at least 60° in a turn or a dash, outside a pivot, in every lap. A leg reaches at least 100°, and a better actor never bends further than a worse one would.
- It's proved that outside turns and dashes, an actor's bends and the places of its dots are exactly what they'd be if it were hurt.
- It's proved that the frame before or after an actor's telltale stride shows 60° or more. To keep that true below 20 frames a second, the birds and the clock slow down. That the page goes by that clock is only tested.
- It's only tested that a side-on bird's dots make its true angle, to a tenth of a degree, and that hurt birds are dealt the same places, joints and routines as actors.
- It's only tested that a slip lasts over a tenth of a second, and moves a dot by more than its own width. So is the rule that on a patch of 220 by 64, it puts the joint's tip at least 6 pixels from a hurt bird's, and no further for a better actor.

### The dots

Each round has fewer dots than the one before, but the three that make a bird's favored joint are always among them. A replay opens in feathers, and its slider fades to just the dots that the bird had in its flock, under the protractor. The slider doesn't disturb the playback, and keeps its place from one bird's tab to another's. In the log, a rescued bird has its feathers and a missed one has its round's dots.

- It's proved that the dots get fewer, that a bird's dots are all different and include its joint's three, and that they're the same whether it's hurt or acting.
- It's proved that the painters of a patch, a replay and the log light just those dots, apart from any behind a tuft, and that a replay always has its protractor. Nothing else can light a bird, except the first screen and the field guide, whose birds belong to no round.
- It's only tested that each joint is given the right three dots, that each painter is given the right bird and time, and that the dots land on the right pixels, inside their patch. In screenshots of each round, every dot stands out from the sand, and nothing else on a patch does.

### Scoring and the clock

A round has one rescue. The hurt bird earns three stars in the first 24 seconds, two in the next 24, and then one. An actor earns none. The clock stops during a pause, in the field guide and in a hidden tab.

A rescue in a flock's first half second is taken for a stray double click and ignored, unless you've paused. So is one in the half second after Carry on, unless you've resumed.

- It's proved that a rescue earns just those stars and leaves the earlier ones alone, and that the next round opens only once this one has had its rescue.
- The clock, the stray clicks, the total of stars and the best evening are only tested.

### Keeping an evening

The browser keeps one evening, your best evening and practice's choices, and those that an earlier version saved still count. The evening is saved when a round opens, at a rescue, a mark or a pause, and each second that an undecided round runs. So a reload never takes back a rescue, scores a round twice, or changes the birds or the stars.

The first screen offers **Carry on**, with the round's number, and **Start over**. Carry on opens the round's replay if it has had its rescue. Otherwise it opens the round paused, with its marks, and with its clock at most a second behind where it stopped. After the eighth rescue, that screen offers Begin the watch and **See your log**. A link to a different beach offers only that beach. An evening that's begun from the first screen is on the link's beach if there's a link, and any other is on a new beach.

If what's kept is damaged or impossible, the game starts afresh. If the browser can't save, the game can still be played, and shows no warning. If it fails to save a rescue, the kept evening is dropped, so that the round can't be scored again.

- It's proved that a saved evening comes back with the same birds, rescues and stars, so long as its clock and marks are possible and no link names another beach.
- It's proved that nothing that's saved can give an evening that skips a round, has two rescues in one, or rescues or marks a bird that wasn't there. That holds because what's kept is checked each time that it's read.
- It's proved that saving as each second begins loses less than a second, and never brings back a star.
- It's only tested that the page saves when it should, that the text reads back, and that Carry on restores it. So is all that follows a failed save.

### One page at a time

The page where you last began an evening or carried on holds it. Any other page that's in a round or its replay, in an old tab or by Back or Forward, saves nothing and scores nothing. It goes to the first screen and offers what's kept now, and so does a page whose site data is cleared. A practice or a log in another page is undisturbed, and See your log on the first screen disturbs no other page.

- It's proved that a page saves an evening, or scores a rescue in one, only after finding that it still holds it. Only beginning an evening or carrying on takes hold.
- It's only tested that a page finds this rightly, and then leaves its round. Random walks through two tabs, with reloads, links, Back, Forward and storage that fills up, check every step for a lost rescue.

### Replacing an evening

The kept evening is replaced when you begin another, and not before. If it has had a rescue but not its eighth, on any beach, then Start over, Begin the watch and Watch another beach all ask first. Otherwise there's no question.

The question gives that evening's round and stars. **Keep it** has the focus and changes nothing, as does Escape. Only **Replace it** begins the new evening, and neither a double click nor a held Enter does. If another tab plays on meanwhile, the figures follow it. If that leaves nothing to lose, the question goes and nothing is begun.

- It's proved that a saved evening is at stake just from its first rescue until its eighth, so long as its clock and marks are possible. The code that begins an evening runs only when none is at stake, or from the question.
- It's only tested that the page goes by what's kept at that moment, and that the question behaves as above.

### Practice

The first screen and the log offer Practice, which never changes the kept evening or the best one. You choose the joint, 2 to 6 birds, 3 to 12 dots, the actors' skill, whether the dots follow your progress, and Tall grass. At first these are any joint, 3, 8, novice, on and off. Those that you last started with outlast a reload, unless they're damaged or impossible, and the grass is off if they don't mention it. A missed round in the log offers **Practice this**, which fills in its birds, dots and actors, and the kind of joint that the picked actor favored. Both switches stay as they were last started.

Each flock is drawn afresh, even on a link, and is never an evening's dealt again. It plays as a round does, with a tally in place of stars and a countdown. When the dots follow, two right in a row take one from the next flock and a miss adds one, between 3 and 12. After either, the count of two starts again.

**End practice** leaves out an undecided flock. The summary gives the tally, the same for each kind of joint that a picked bird favored, and the fewest dots that two right flocks in a row both had, if any. Done and Back return to the screen that practice was opened from, and a reload opens the first screen.

- It's proved that each flock has the chosen birds, joint and actors. It's scored once, as right just when the hurt bird was picked, and its rescue changes neither its birds nor its dots.
- It's proved that the dots are as chosen, or else that a miss adds one and two right in a row with the same dots take one away. That this comes to the count of two is only tested, for every start and every eight answers.
- It's proved that the summary's figures count the decided flocks as above. That the page shows them, and keeps and fills in the choices, is only tested.
- It's proved that in a practice nothing can be saved but the choices, by the code that starts one.
- It's proved that practice draws from a stream of random numbers that no round uses. That leaves only chance to make two flocks alike.

### Tall grass

With Tall grass on, each patch of a practice flock has one tuft in front of its bird. An evening never has any, and nor does a replay. A tuft is a tenth as wide as the patch's sand and as tall as a standing bird. It looks like grass at dusk, and never like a dot. The bird passes behind it both ways. It stays put once the flock is dealt, and fades as the feathers come back. A click on it is a click on its patch.

A dot can't be seen while it's behind the tuft, though the top bar still counts it. The three dots of the favored joint are clear of the tuft for a fifth of a second on each side of the telltale stride, but other slips may be hidden. A hurt bird's tuft is placed just as an actor's is. No tuft is in the same place as the one before it in the flock, or as its patch's in the flock before.

- It's proved that there's one tuft for each bird just when the switch is on, that a rescue moves none, and that their places differ as above, if only by a sixth of a tuft's width.
- It's proved that in the first lap, no tuft hides those three dots at any 25-millisecond step of that time. That holds because each place is checked as the flock is dealt. It's only tested that at least three places always pass, and that the dots are clear between the steps and in later laps.
- It's proved that a tuft can stand in just the same places whether its bird is hurt or acting. That the same one is then chosen is only tested.
- It's proved that a patch's painter leaves out just the dots that its tuft hides, and paints the tuft once until the feathers are back. No other painter draws one.
- The proofs take a tuft for a plain box. Its looks, its size on the screen, and that each patch is given its own are only tested.

### Fitting the window

These rules are promised for any window that's at least 320 by 568, 440 by 500 or 640 by 320, by mouse or touch.

Every bird is in view, on a patch of at least 220 by 64 pixels. In a smaller window, a patch shrinks as far as 160 by 48, and then the page scrolls. A paused flock says "Paused" without covering a bird or moving a patch.

The first screen and its four buttons, the question, and practice's choices and summary need no scrolling. Nor do the replay's verdict, tabs, bird, feather slider and next button, or the field guide's tabs, birds and words. In a narrow window, the tabs of four birds or more lose their icons. You may have to scroll to the replay's chart, through the log, or to the guide's slider in a window under 420 high.

No word lies over the sun. Where the heading could reach it, the sun is smaller and the horizon lower.

- It's proved that the chosen rows and columns have a place for every bird, and fit the sand. They leave patches of 220 by 64 on any sand that's at least 320 by 384, 440 by 312 or 640 by 192. They leave 160 by 48 on any that's 160 wide and has the least height that the page asks for.
- The rest is only tested, with the test machine's fonts. Every round is tried in 12 windows, and the fullest screens in over 250. The sun is found in its canvas at sunset, when it's highest.

## Known limits

- Stet's pages are experimental, and this one has been tried only in Chromium, and on no real phone.
- Nobody has playtested the difficulty, and no test says how hard a slip is to notice.
- A browser that crashes may lose its last minute of saves.
- If two pages were both begun or carried on while the browser couldn't save, neither may know of the other. The first to change what's kept then holds the evening.
- A tab that's running a version from before the hold can save over the evening until it's reloaded.
- The promised windows grow if the browser's text is enlarged. At 150% they're half as large again, and on a phone that's 390 wide the last round scrolls both ways. With smaller text, the patches may shrink below their promised size. No test covers either.
- No test covers a double click on the question that's slower than half a second.

## The code

| In site/src | What's there |
|-|-|
| app.stet | The page, and the claims about which code may paint, save and score. |
| game.stet | The passing of time, and the presses that go to either an evening or a practice. |
| play/ | The state: the screens, the clock and marks, beginning an evening, its rounds, and practice. |
| saves.stet | All that's stored, who may write it, and what a failed save does. |
| rules/ | Joints, routines, birds, rounds, scoring, practice and the kept evening, with their claims. |
| figure/ | A skeleton's points, the flock's arrangement, the tufts' places and the replay's pace. |
| paint/ | The painters of dots, feathers, tufts, scenery and the chart. |
| views/ | The screens, each with its styles. |
| words.stet, keys.stet | What the page says, and its shortcuts. |
| frames.stet, seeds.stet | The time between frames, and practice's random numbers, which a test can settle. |
| layout/ | The tests that each screen fits its window. |

The other tests are beside the code that they test, or in a file that's named for their subject. They share their steps in warden.tests, and read canvases with pixels.tests. A Stet test can't read a screenshot, so site/host/screenshots.mjs does that for visibility.tests, which test/visibility.sh runs.

The page uses Stet's look, icons, tabs, dialog and shortcuts. It leaves out extra/data_table, since the log is a gallery of moving birds and a practice's summary is three figures, and tooltips, since a popup could cover a slip. Practice's choices are too few to need a combobox, and each slider has one thumb, so those are the browser's own controls. The question is an AlertDialog, since the words of `dialog.confirm` can't follow another tab's play. The field guide gives the keys in one sentence, where the shortcuts' help sheet would have two rows for each bird.
