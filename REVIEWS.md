# Reviews

## 2027-01-08, of 6346442

I found two bugs, both on a phone. Each was seen in the released page, in Chromium as a touch screen of 390 by 800, and not on a real phone. Each input starts on a fresh page, once the hoops have opened.

### Bugs

**1. Scrolling the panel can resize a hoop, and in the past that forgets the later frames and the pin.**

- **Input:** set the gap to 72 mm, and wait 4 seconds. Tap "Pin this frame", and then the snap's mark. To see the waist chart, put a finger on the middle of the panel, at (195, 683), and swipe straight up by 150 pixels. That's on the track of "Left hoop", well clear of its thumb.
- **Right answer:** the panel scrolls, and nothing else changes. Looking back never changes the present, and the chart, the reading and the tips can only be reached by scrolling.
- **What it did:** the panel scrolled, and the left hoop also went from 100 to 58 mm. The page went live from the frame that was shown, so the 3.5 seconds after it and the pin were gone for good. A swipe from (195, 713) did the same with the right hoop, and one from (195, 652) with the gap. The three tracks fill 84 of the panel's 214 pixels down its middle. A swipe from a label, at (40, 713), only scrolled.

**2. The pin's warning hides the bubble.**

- **Input:** set the gap to 72 mm, wait 14 seconds, and pin the frame. Rewind by 2 seconds.
- **Right answer:** the frame shows two skins and a bubble, as it did when it was live. The rewind ticket says that on this phone the film must stay in view while the timeline is worked.
- **What it did:** "Trying something else here forgets the pin." is an opaque strip across the stage, at the height where the bubble floats. Only a sliver of the bubble showed, about 3 of its 20 pixels. Most of it was hidden at 1 and 3 seconds ago too.

### For the owner to decide

I saw each of these, and don't count them as bugs.

- **The pin is easy to lose.** Snap a sleeve, pin a later frame, press "Replay the snap", and when that ends press "Dip again". The pin has gone for good, though its ticket keeps it "whatever I go on to do". The page does warn. This is the open question in README.md.
- **Holding "k" on a paused frame pins and unpins it with each repeat,** so a long press may leave no pin.
- **On a phone, only six marks fit.** After a snap and seven dips, a new pin's mark is out of sight until the row is scrolled, so pinning seems to do nothing.
- **Two choices that you've accepted also lose frames.** A tap on the film in the past forgets what came after, where it may have been meant to measure. And trying a snap from the pin drops an old snap, which undoing the new one doesn't bring back.

### What I tried without finding a fault

- **The shape:** 2,700 runs of 30 random pulls, sizes, puffs, sips and lids. No shape blew up, no air went below zero, and skins ended flat. All 6,561 pairs of sizes survive a dip, and each whose "Snaps past" figure is within 0.6 mm of the limit holds there for 30 seconds.
- **The timeline and the pin:** 8 runs of 150 random steps in Chromium, against a record of every live frame. All of some 2,700 frames that were seen again had the same pixels, figures and trail. The pin's mark led to its frame, also on 25 real clicks while old frames were being dropped, and jumps were silent.
- **The controls:** dragging a slider away and back, letting go outside the stage, keys after the focused button is disabled, and windows from 100 by 100 to 3840 by 2160.
- **The limits:** with two of the largest skins and a pin, the page took under 80 MB at 144 and 240 frames a second. The pin was still there after 4 minutes, when all the film had drained. The slowest step back took 70 ms at 60 frames a second, and 140 ms at 144.
