# Reviews

## 2027-01-08, at 8938159

I played the built page in Chromium, by mouse, touch and keyboard, and found two bugs.

### Bugs

**1. The browser's Back button takes back rescues, and lets a round be scored again.** This needs only one tab.

- Input: on `?beach=7`, rescue Bay and open round 2. While it runs, go to the page's plain address in the same tab, as a bookmark would. Carry on, rescue Ash in round 2 and Cove in round 3, and open round 4. Press the browser's Back, wait a second, and reload.
- Right answer: "Carry on: round 4", with round 2 missed and 6 stars. README.md says that a rescue counts from the moment it's made, and that the kept evening is replaced "when the warden begins another, and not before". It lets an old round save over a newer one only with two tabs.
- What it did: Back showed round 2, running and undecided, with 3 stars. With no click and no warning, the kept evening went back too, and the reload offered "Carry on: round 2". Both rescues were gone. Rescuing Cove then earned 3 stars for the round that had been missed.

**2. A browser that can't save shows a warning at the eighth rescue, and on a phone it covers See your log.**

- Input: with the site's storage full or blocked from the start, play all eight rounds of `?beach=7`, in a window of 390 by 740.
- Right answer: no warning. README.md says "If the browser can't save, it can still be played, and no warning is shown."
- What it did: rounds 1 to 7 had none. At the eighth rescue, "Your changes couldn't be saved on this device" appeared, and it was still there 30 seconds later. At 390 by 740 and at 320 by 568 it lies over See your log, and a tap on the middle of that button did nothing until the warning was dismissed.

### For the owner to decide

- **Should an old tab replace a later round of the same evening?** README.md allows it. I left round 2 running in one tab, and carried on through round 3 in another. Looking at the first tab for a second or so lost both rescues, with no click and no warning.
- **Should Start over ask first?** On a phone, it's just where the choices' Back was. A double tap is ignored, but a second tap 0.6 seconds later replaced an evening of four rescues, at 320 by 568, 360 by 640, 375 by 667 and 390 by 664. Nothing brings it back.
- **How far must a tuft move to be in another place?** Places are a sixth of a tuft's width apart, which is under 4 pixels on the smallest promised patch. Of 3,000 tufts, 6% stood just that far from their patch's tuft in the flock before, and 29% overlapped it.

### What I tried that held

- The spec's rules, from the screen: a script played 27 flocks of six in the grass, with 3 dots, for each joint and skill. It measured only the drawn dots, for one lap, and always found the hurt bird. Every actor slipped in view, no dot was drawn behind a tuft, and no tuft moved.
- Layout: the first screen, the choices, a flock, round 1, the replay, the summary and the log, in 22 promised windows, with and without touch and scrollbars. Nothing that has to fit was cut off, and no word lay over the sun. Four smaller windows and text at 150% shrank or scrolled as README.md says.
- Doing it twice: double clicks and taps on Back, Done and the guide's Close, Enter held on ten buttons, Caps Lock, and keys and clicks while the guide is open.
- Links and saves: beaches of 0, -1, the largest and smallest numbers and nonsense; a best evening cut short; the largest clock; and storage that fills and then frees up. A best evening edited by hand to 999 stars is shown as it is.
- The proofs, in a copy: every claim still held when Start in practice saved over the kept evening, a new round kept the old marks, dots had no size, tufts were painted in the wrong place, and no place was left for a tuft. I didn't run the tests on that copy. A new call that saves was refused.

I didn't try another browser or a real phone.

## 2027-01-08, a second review, at c8cb7a8

I looked where the review above didn't, and found two small bugs, both in the layout. Neither loses data or gives a wrong answer. The code hasn't changed since that review, so its two bugs are still open, and they matter more than these.

### Bugs

**1. With an evening kept, the first screen's last button is cut off in some promised windows.**

- Input: in a window of 780 by 320, as on a phone held sideways, begin `?beach=7`, rescue Bay and reload.
- Right answer: all four buttons in view. README.md promises any window of at least 640 by 320, and says that the first screen needs no scrolling, "whatever is kept".
- What it did: Show me how dropped to a second row and ran 14 pixels past the bottom of the window, and the page scrolled by 27. Its words could still just be read. It was cut off at widths of 769 and 780 (and 790 with a mouse) and heights of 320 to 330, with Carry on or with See your log. It fitted at 768 or 800 wide, at 335 high, and with nothing kept.

**2. Making the browser's text smaller shrinks the patches below their promised size.**

- Input: set Chromium's font size to 12 pixels, and open round 8 in a window of 320 by 568, and then of 640 by 320.
- Right answer: patches of at least 220 by 64 pixels, the size at which README.md says that every slip is plain. It makes an exception only for enlarged text.
- What it did: the patches were 245 by 59, and 213 by 66. They were large enough at 440 by 500 and 700 by 600.

### For the owner to decide

- **May a crash take back several rescues?** README.md allows the loss of a minute's saves, and a minute can be half an evening. I made four rescues in 52 seconds, for 12 stars, and killed the browser. It came back with "Carry on: round 1" and no rescues. Closing it properly just after a rescue lost nothing.
- **Should a friend's link say that it will replace the kept evening?** README.md allows it. With seven rescues kept on beach 7, `?beach=8` looks just like a first visit, with the focus on Begin the watch. One click replaced them, and nothing brings them back.
- **Should the replay show every bird's tab?** README.md says that you may have to scroll to them, but their strip has no scrollbar. In round 8, Fern's tab is wholly hidden at 500 by 600, and Ebb's too at 440 by 500, even when Fern was picked. A plain mouse wheel doesn't move the strip, and nor does a click on the last tab in view. A sideways scroll does.
- **Should the log open at its top?** At 320 by 568 or 667 by 331, scroll down to the last replay's chart and tap See your log. The log opens still scrolled down, with the evening's rank and its total of stars above the window.

### What I tried that held

- Random play: over 2,000 presses, keys, waits and reloads, checked against a model written from README.md. The kept evening never went backward, practice never changed it, and the stars, the best evening, the tally and the following dots were always right.
- A long practice: 300 flocks of six in the grass. It didn't slow down, the heap stayed under 5 MB, the summary added up, and the hurt bird was in each place about as often.
- Upgrades: evenings saved in round 5 by builds of c020f71 and 0fcedcd came back with the same stars, and their dots in the same places.
- Layout: the first screen, the guide, the choices, every round but the third, practice flocks, the reveal, the replay, the summary and the log, each in over 400 promised windows on both sides of the styles' breakpoints, by mouse and by touch. No words overlapped. Apart from what's above, only the guide's last tab was clipped, at 320 wide by touch.
- The replay: scrubbing by mouse, touch and keys, playing on from its very end, and changing birds while it's paused.
- Stray input: single and double taps outside the guide, over a bird, rescued nobody. Letters with Ctrl, Alt or Meta marked nobody. The keys follow an AZERTY layout, but a Russian layout's letters do nothing.
- Other settings: Back to a first screen or a round that had missed later saves showed the newer evening and kept the higher best. The log and its link worked over plain HTTP. With no storage, the best evening and the choices lasted for the visit. In a light high-contrast theme the birds and words can be seen, but the stars and icons are black on the dark sand.

I too used only Chromium, and no real phone.
