# Reviews

## 2027-01-08, at 8938159

I played the built page in Chromium, by mouse, touch and keyboard, and found two bugs.

### Bugs

**1. The browser's Back button takes back rescues, and lets a round be scored again.** This needs only one tab.

- Input: on `?beach=7`, rescue Bay and open round 2. While it runs, go to the page's plain address in the same tab, as a bookmark would. Carry on, rescue Ash in round 2 and Cove in round 3, and open round 4. Press the browser's Back, wait a second, and reload.
- Right answer: "Carry on: round 4", with round 2 missed and 6 stars. README.md says that a rescue counts from the moment it's made, and that the kept evening is replaced "when the warden begins another, and not before". It lets an old round save over a newer one only with two tabs.
- What it did: Back showed round 2, running and undecided, with 3 stars. With no click and no warning, the kept evening went back too, and the reload offered "Carry on: round 2". Both rescues were gone. Rescuing Cove then earned 3 stars for the round that had been missed.

**2. A browser that can't save shows a warning at the eighth rescue, and on a phone it covers See your log.**

- Input: with the site's storage full or blocked from the start, play all eight rounds of `?beach=7`, in a window of 390 by 740.
- Right answer: no warning. README.md says "If the browser can't save, it can still be played, and no warning is shown."
- What it did: rounds 1 to 7 had none. At the eighth rescue, "Your changes couldn't be saved on this device" appeared, and it was still there 30 seconds later. At 390 by 740 and at 320 by 568 it lies over See your log, and a tap on the middle of that button did nothing until the warning was dismissed.

### For the owner to decide

- **Should an old tab replace a later round of the same evening?** README.md allows it. I left round 2 running in one tab, and carried on through round 3 in another. Looking at the first tab for a second or so lost both rescues, with no click and no warning.
- **Should Start over ask first?** On a phone, it's just where the choices' Back was. A double tap is ignored, but a second tap 0.6 seconds later replaced an evening of four rescues, at 320 by 568, 360 by 640, 375 by 667 and 390 by 664. Nothing brings it back.
- **How far must a tuft move to be in another place?** Places are a sixth of a tuft's width apart, which is under 4 pixels on the smallest promised patch. Of 3,000 tufts, 6% stood just that far from their patch's tuft in the flock before, and 29% overlapped it.

### What I tried that held

- The spec's rules, from the screen: a script played 27 flocks of six in the grass, with 3 dots, for each joint and skill. It measured only the drawn dots, for one lap, and always found the hurt bird. Every actor slipped in view, no dot was drawn behind a tuft, and no tuft moved.
- Layout: the first screen, the choices, a flock, round 1, the replay, the summary and the log, in 22 promised windows, with and without touch and scrollbars. Nothing that has to fit was cut off, and no word lay over the sun. Four smaller windows and text at 150% shrank or scrolled as README.md says.
- Doing it twice: double clicks and taps on Back, Done and the guide's Close, Enter held on ten buttons, Caps Lock, and keys and clicks while the guide is open.
- Links and saves: beaches of 0, -1, the largest and smallest numbers and nonsense; a best evening cut short; the largest clock; and storage that fills and then frees up. A best evening edited by hand to 999 stars is shown as it is.
- The proofs, in a copy: every claim still held when Start in practice saved over the kept evening, a new round kept the old marks, dots had no size, tufts were painted in the wrong place, and no place was left for a tuft. I didn't run the tests on that copy. A new call that saves was refused.

I didn't try another browser or a real phone.
