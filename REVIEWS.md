# Reviews

## 2027-01-08, a second review, of 416b0f1

The code is the same as in the review below, so its two bugs still stand. I found two more, both small. Each was seen in the released page, in headless Chromium. Each input starts on a fresh page, once the hoops have opened.

### Bugs

**1. With large hoops on a phone, "This is the past" hides the bubble.**

- **Input:** on a touch screen of 390 by 800, set both hoops to 120 mm and the gap to 90 mm. Wait 22 seconds, and step back one frame. There's no pin.
- **Right answer:** the frame shows two skins and a whole bubble, as it did when it was live. The rewind ticket says that on this phone the film must stay in view while the timeline is worked.
- **What it did:** the notice covered 71% of the bubble. At each second from 16 to 28, it covered from 27 to 71%. With hoops of 110 mm it covered up to 24%, and with 100 mm none. This is another strip than the one in bug 2 below, so moving the pin's warning alone would leave it.

**2. After the browser resets its graphics, the color chart stays blank.**

- **Input:** with the canvas drawn by the GPU, have the browser restart its GPU process, as it does after a driver's reset. I ran Chromium with `--use-angle=swiftshader --ignore-gpu-blocklist`, among other flags for a software GPU, and sent it the DevTools command `Browser.crashGpuProcess`.
- **Right answer:** the chart comes back, as the stage does. The browser reported both canvases as restored.
- **What it did:** the film ran on, but "Color, by thickness and angle" had only its axes. It was still blank after a dip, a resize and 20 more seconds. A reload would lose the timeline and the pin.

### For the owner to decide

I saw each of these, and don't count them as bugs.

- **If the mouse's release is lost, hovering goes on stirring.** I held the film, right-clicked, and sent no release, as when a context menu takes it. Back in the past, moving over the film with no button down made the page live, and forgot the later frames and the pin. I had no real menu to try, and the page lets go properly whenever the release arrives. It's worth trying by hand, with a Control-click on a Mac too, and is a bug if it happens there.
- **Two small slips in the past forget all that came after.** One is a click on a knob that moves a pixel downward, though the gap stays as it was. The other is the space bar after a drag of the backdrop, which may have been meant to play: it touches the middle of the stage, and with a dry finger it popped the sleeve.
- **Unequal hoops bulge before the page says so.** With 120 and 40 mm, a dip and five puffs make a full dome. The page still reads "Waist 40 mm", and "Push the hoops together, or puff, to make it bulge." It says "Bulge" only once the film is wider than the larger hoop.
- **A pause saves almost no work.** A paused page kept the main thread 88% busy. With reduced motion, at 1920 by 1080 and double density, it opened paused at 12 frames a second, against 25 when live. This machine has no GPU.
- **The timeline is out of sight on a phone that's held sideways.** At 800 by 390, the first screen has the film, but neither the timeline nor the sliders.

### What I tried without finding a fault

- **"Snaps past" on other screens:** the 125 pairs of sizes with the least room hold at the figure for 30 seconds, and snap 2 mm beyond it, at 24 and 144 frames a second. The 112 with the most room snap 2 mm beyond it at 144, in slow motion too.
- **The air:** sipping once or 30 times a second ended in a snap and flat skins in all 72 cases of sizes and gaps. Puffing ended in a burst in all 24.
- **A long visit:** two runs of over 20 minutes of film, with some 7,500 random steps in all, by up to four fingers, the keys and the sliders. Nothing panicked, no finger kept its hold, and memory stayed under 65 MB whenever I measured it.
- **The real speaker,** which no test hears: turning the sound on and a dip each gave one tone of about 0.13 seconds, and with it off a dip gave none.
- **The rest:** replacing an event from its own mark renames the mark. The shortcuts work with Caps Lock, with a shifted ".", and with the focus on a slider or the switch. Leaving the page and coming back gives a fresh bench whose sliders agree with it.

## 2027-01-08, of 6346442

I found two bugs, both on a phone. Each was seen in the released page, in Chromium as a touch screen of 390 by 800, and not on a real phone. Each input starts on a fresh page, once the hoops have opened.

### Bugs

**1. Scrolling the panel can resize a hoop, and in the past that forgets the later frames and the pin.**

- **Input:** set the gap to 72 mm, and wait 4 seconds. Tap "Pin this frame", and then the snap's mark. To see the waist chart, put a finger on the middle of the panel, at (195, 683), and swipe straight up by 150 pixels. That's on the track of "Left hoop", well clear of its thumb.
- **Right answer:** the panel scrolls, and nothing else changes. Looking back never changes the present, and the chart, the reading and the tips can only be reached by scrolling.
- **What it did:** the panel scrolled, and the left hoop also went from 100 to 58 mm. The page went live from the frame that was shown, so the 3.5 seconds after it and the pin were gone for good. A swipe from (195, 713) did the same with the right hoop, and one from (195, 652) with the gap. The three tracks fill 84 of the panel's 214 pixels down its middle. A swipe from a label, at (40, 713), only scrolled.

**2. The pin's warning hides the bubble.**

- **Input:** set the gap to 72 mm, wait 14 seconds, and pin the frame. Rewind by 2 seconds.
- **Right answer:** the frame shows two skins and a bubble, as it did when it was live. The rewind ticket says that on this phone the film must stay in view while the timeline is worked.
- **What it did:** "Trying something else here forgets the pin." is an opaque strip across the stage, at the height where the bubble floats. Only a sliver of the bubble showed, about 3 of its 20 pixels. Most of it was hidden at 1 and 3 seconds ago too.

### For the owner to decide

I saw each of these, and don't count them as bugs.

- **The pin is easy to lose.** Snap a sleeve, pin a later frame, press "Replay the snap", and when that ends press "Dip again". The pin has gone for good, though its ticket keeps it "whatever I go on to do". The page does warn. This is the open question in README.md.
- **Holding "k" on a paused frame pins and unpins it with each repeat,** so a long press may leave no pin.
- **On a phone, only six marks fit.** After a snap and seven dips, a new pin's mark is out of sight until the row is scrolled, so pinning seems to do nothing.
- **Two choices that you've accepted also lose frames.** A tap on the film in the past forgets what came after, where it may have been meant to measure. And trying a snap from the pin drops an old snap, which undoing the new one doesn't bring back.

### What I tried without finding a fault

- **The shape:** 2,700 runs of 30 random pulls, sizes, puffs, sips and lids. No shape blew up, no air went below zero, and skins ended flat. All 6,561 pairs of sizes survive a dip, and each whose "Snaps past" figure is within 0.6 mm of the limit holds there for 30 seconds.
- **The timeline and the pin:** 8 runs of 150 random steps in Chromium, against a record of every live frame. All of some 2,700 frames that were seen again had the same pixels, figures and trail. The pin's mark led to its frame, also on 25 real clicks while old frames were being dropped, and jumps were silent.
- **The controls:** dragging a slider away and back, letting go outside the stage, keys after the focused button is disabled, and windows from 100 by 100 to 3840 by 2160.
- **The limits:** with two of the largest skins and a pin, the page took under 80 MB at 144 and 240 frames a second. The pin was still there after 4 minutes, when all the film had drained. The slowest step back took 70 ms at 60 frames a second, and 140 ms at 144.
