# Film Between Two Hoops

Two brass hoops are joined by a sleeve of soap film. Draw them apart, and its waist narrows, shivers and snaps into two flat skins and a tiny bubble. The shape comes from surface tension, and the colors from the interference of light in a film that's always draining.

It's a web page that draws on a 2D canvas, written in Stet. Stet's pages are experimental, and this one has only been tried in Chromium.

## Using it

- **Drag a hoop** by its wire or its knob, or use the sliders, which also set the hoops' sizes. Past the red marks, an open sleeve collapses.
- **Trap the air** with glass lids, and then squeeze the hoops or puff to make the sleeve bulge.
- **Touch the film.** A wet finger stirs it and tops it up, and a dry one pops it. Pointing at it measures it.
- **Touch two skins together** to get a sleeve back, or dip again.
- **Drag the backdrop** to look round. There are pause, slow motion and sound, and "Tips and keys" lists the shortcuts.
- **Rewind** with the slider, the step buttons or the "," and "." keys, or press an event's mark. End the pause to play from there, or press "Replay the snap" or "r". "Back to now" returns to the present.
- **Try something else** by doing anything to the bench in the past, or by "Go on from here". All that came after is forgotten.
- **Pin a frame** with "Pin this frame" or "k", and press its mark to come back to it, however old it gets. There the button reads "Unpin".
- **With the keyboard,** tab to the bench. The arrow keys move a pointer, and the space bar is its button.

With Node 22.15 or later:

    stet run --watch    # serves it at http://127.0.0.1:8080
    stet prove          # proves the claims
    stet test           # runs the tests, some of them in Chromium. Add --scripts for test/
    stet release        # writes the site to site/dist

## The rules that it keeps

Three gaps are shared by the proofs below:

- **They say what a step does when it's taken.** It's only tested that each frame moves and drains the film, that each control takes the right step, and that the page draws the result.
- **They don't say that nothing panics.** Indexes, and the limits on the gap and the hoops' sizes, are checked at run time wherever they aren't proved. A panic would stop the animation.
- **Those on the finger, holding a hoop and the speaker rest on Stet's model of a page,** which is experimental.

### The sleeve snaps when its computed waist closes, whatever the hoops' sizes

A waist has closed when it's 2 mm across or less. A sleeve has swollen too far when it's over 160 mm across, or reaches over 9 mm outside the space between the hoops. The claims have their own copy of these numbers, in rules.stet, so a slip in the code's can't move them.

- **Proved** (bench.stet): a step of the motion does one of three things to a sleeve, and a snap or a burst is reported as such.
  - If the waist closes, the sleeve snaps into two skins and a bubble. However thin they are, none of them drains away in that frame.
  - If not, and trapped air has swollen it too far, it bursts and leaves nothing.
  - Otherwise it stays, with its computed shape. So no sleeve ever has a closed waist.
- **Proved** (bubble.stet, bench.stet): the bubble starts at the waist, at most a fifth as wide as the smaller hoop, and its size at rest is always from 7 to 14 mm across.
- **Only tested:** that the waist is computed well, and that it stays a number, without which it could never close. An open sleeve settles into a catenoid. For five pairs of sizes, it holds at 98% of the catenoid's widest gap and closes at 102%, though the simulation is never told that limit. Trapped air keeps its volume, even when the film lies against the lids, only too much of it swells a sleeve too far, and skins end up flat. The bubble wobbles, floats and is drawn at its size.

### A sleeve that's eased to the "Snaps past" figure holds

For any sizes, a freshly dipped open sleeve that's eased to the figure at 1 mm a second holds there for 30 seconds, and one that's eased 2 mm beyond it snaps. The figure is the catenoid's widest gap, less half a millimeter for the shiver, rounded down. The simulation is never told it.

- **Only tested** (brink.tests), on drawn sizes and on those where the rounding leaves the least room and the most.

### Each hoop is bare, capped or joined to the other, with no scraps

- **By its type** (film.stet), the film is either one sleeve, or at most one skin on each hoop and one bubble.
- **Proved** (bench.stet):
  - A sleeve's two edges always lie on the hoops, and a skin always reaches from its wire to the axis.
  - Two skins join exactly when their hoops come together, with or without the bubble. Neither time nor motion puts film on a bare hoop.
  - A pop removes all of one piece and nothing else. A stir, a puff, a sip or a use of the lids removes nothing by itself. With the lids off, only a pop or draining leaves a hoop bare, though stretching a film thins it, and can finish off one that has nearly drained.
  - A piece drains away exactly when it's at least 3 seconds old and averages 45 nm thick or less, and takes no other with it. Counting its age and working out that average are only tested.
  - A piece that pops, bursts or drains away leaves mist. So does the bubble when the skins join, and the sleeve is then the only film. A snap leaves none, and nor do the skins that join.
  - The latest event, which the caption reports, always fits the pieces that there are.
- **Proved** (lab.stet, frame.stet, app.stet): only a dry finger pops the film, and only a wet one stirs it, though the past shows what either did then.
- **Proved** (mesh.stet): the film is painted and pointed at as small tiles. Each piece has a full set of them, and a piece that has gone has none.
- **Only tested:** where those tiles land, and so that a finger finds the piece that's under it and the stage shows it. So are that a dry finger does pop and a wet one does stir, that a stir stays where it's made, that the keys do what a mouse does, the hoops' glide, how fast the liquid drains, the caption's words, the lids, the red marks, the glow on a hoop, and that mist lasts to be seen, shows where its piece was, and clears.

### Equal thickness at an equal viewing angle gives the same color

- **Proved** (picture.stet): each pixel of the film's picture depends on the thickness and angle of the layers there, and on nothing else, such as which piece it is, where or when. A pixel with one layer is exactly `film_color` (optics.stet) of those two numbers, and one with none is clear. A layer's thickness is read from its own piece's liquid.
- **Only tested:** that there's a picture and it takes in all of the film, which layers are at a pixel and in what order, and that each is given the right angle and the right spot in its liquid. The claims share that geometry with the code (mesh.stet, outline.stet, grid.stet). It's also only tested that `film_color` follows Snell's law and Newton's order, and that the stage, the reading and the chart agree.

The rule is about each layer of film, and the proof stops at the picture, which the browser then scales and adds to the backdrop. Film is clear, so a second layer, a wire or a lid in the same line of sight adds its own light.

### With the sound on, each event makes one plip, and with it off the page is silent

The events are a dip, a snap, a burst, a pop, a piece draining away and the skins joining. Turning the sound on makes a plip too, to show that it works. An event plips again each time that it's played through, and sliding, stepping and jumping are silent.

- **Proved** (bench.stet): the bench reports each of those events once. Moving, draining or a pop that changes none of the pieces reports nothing.
- **Proved** (noises.stet, app.stet): with the sound on, each event that the page passes on asks the speaker for one plip. With it off, the speaker is never used. Sliding, stepping and jumping pass nothing on.
- **Only tested:** that the page passes on every event that the bench reports, and no other, that the button turns the sound on and off, and each plip's pitch. The tests listen at a fake speaker, so nothing checks the tone that the real one makes (speaker.stet).

### The timeline holds what was watched, and tells one story

It holds every frame of the last 15 seconds, and the latest snap from 2 seconds before to 1 second after, however old that is. It holds the pinned frame too. Paused or hidden time doesn't count, and a dip doesn't clear it. A frame is the bench, the chart's trail and how finely the film was painted, so the view, the finger, slow motion and the sound aren't rewound.

- **Proved** (timeline.stet, player.stet):
  - A frame that's seen again is exactly as it was, so what's proved above of the film holds in the past too.
  - Sliding, stepping, jumping and playing the past change neither the present nor any other frame.
  - An action in the past is done to the frame that's shown, and ends the pause. "Go on from here" makes that frame the present as it is. Either way, none of the later frames is left.
  - Dropping old frames keeps each one of the last 15 seconds and of the latest snap's stretch, and changes none.
  - An event's mark leads to the last frame before it, and there are as many such marks as there are events on the timeline. There's a snap to replay exactly when one is among them.
  - Playing the past reports just the timeline's events in the frames that it passes, in order.
- **Only tested:** that the timeline has every frame that was watched, and just the events that happened in them. The claims on marks and playing take its list of events on trust.
- **Only tested:** that old frames do go, which time counts, the pace of playing, where a replay starts and pauses, whether "Back to now" is paused, the break, the notice, and that the same frame is painted with the same pixels.
- **Only tested:** that it takes under 100 MB. One frame in every 0.15 seconds is kept whole, and the rest are worked out again from those. With two skins and a pin, the whole page measured 83 MB.

### There's at most one pin, and its mark leads to the very frame that was pinned

Pinning and unpinning never change the film, which frame is shown or whether it's running, and make no sound. The pinned frame stays in its place in time until it's unpinned, another is pinned, or the film goes on from an earlier frame, which the page warns of while one is shown. An old frame that has lost its pin goes once the film is live again.

- **By its type** (timeline.stet), there's at most one pin.
- **Proved** (timeline.stet, player.stet):
  - Pinning pins the frame that's shown, or takes the pin out if it's on that frame. It changes no frame, nor which is shown, nor whether the page is paused.
  - The pin has exactly one mark, and going there shows exactly the frame that was pinned.
  - Neither time nor looking back loses the pinned frame. An action or "Go on from here" loses it exactly when an earlier frame is shown.
- **Only tested:** the button, the key and the mark on the page, the silence, the breaks beside the pin, the warning, and that an old frame goes once it has lost its pin.

### Scrolling changes nothing else

A finger works a slider once it sets off sideways, or when it lifts from a tap. A swipe that scrolls the panel or the page leaves every slider alone, "Rewind" included, and so does a tap that stops the scrolling.

- **Only tested** (slider.tests), with swipes from every control below the header. Nothing coasts in a test, so the browser's stopping is faked.

### Holding a hoop does nothing until "Gap" changes

Until then it forgets nothing and ends no pause, in the past or the present. The same goes for pulling against the end of the rail.

- **Proved** (lab.stet): asking for the gap and the sizes that are already set never counts as doing something to the bench.
- **Only tested:** that a hoop that's held still asks for just that, by its knob, post or wire, and with a mouse, a finger or the keys. So is that a real pull acts.

### The caption and the first figure agree on whether the sleeve bulges

A sleeve with trapped air bulges when it's over 1 mm wider than the larger hoop, or holds over 5% more air than a straight-sided sleeve between the same wires. "Bulge" then gives its greatest width, counting its ends. An open sleeve is never said to bulge, even in the moment after its lids come off.

- **Proved** (words.stet): the first figure is "Bulge" exactly when the caption says "The trapped air makes it bulge."
- **Only tested:** which sleeves those are, on drawn sizes, the width that's given, and that the page shows both.

### The trail is the sleeve's path over 3 seconds, and never joins two sleeves

- **Proved** (trail.stet): updating the trail leaves no point that's over 3 seconds old, and starts a new line if it's told of a dip or a joining.
- **Only tested:** that it's told of each one, that two sleeves' lines stay apart afterward, that it has all of those 3 seconds, and that the chart draws it.

### The film is easy to see

The notice about the past, with its warning about the pin, has a row of its own under the stage. So it hides no film or hoop, and nothing moves when it comes and goes.

- **Only tested** (notice.tests), in 13 windows from 200 to 1920 pixels wide.
- **Only tested:** a new skin's middle is a smooth patch, and the rail's numbers have a label. On a phone of 390 by 800, the film is as large as the width allows, and is on the screen together with the air buttons, the sliders, the timeline and its buttons.

### The pictures outlast a reset of the browser's graphics

The film and the color chart come back by themselves, whether the page is running or paused.

- **Only tested** (test/graphics_reset.mjs), by crashing Chromium's GPU process.

## Choices that the brief left open

- A hoop can't be both capped and joined, so air is trapped by lids and not by skins. They come off when the sleeve goes.
- Skins join at the moment when their hoops meet, so a sleeve that's sipped shut on touching hoops stays snapped until they part and meet again.
- Skins that join make a fresh sleeve, since the wet wires feed it. The bubble pops where it is, and the caption and the sound report only the joining. A dip starts the bench over, with no mist.
- Too much trapped air bursts a sleeve, and any film that's left alone pops within a few minutes. A new piece always gets 3 seconds first, so that even a drained sleeve is seen to snap.
- The red marks and the end of the graph's curve are the limit for a sleeve at rest, which is 0.5 to 1.5 mm past the "Snaps past" figure. Its own shiver can snap a sleeve between the two. A hard tug, or opening the lids on a bulge, can snap one short of the figure.
- The film moves more slowly than a real one, and time slows further for the snap. It stays round about the hoops' axis, so it doesn't sag.
- The currents, the draining and the brightness at each angle are made to look right, and aren't exact physics.
- Doing anything to the bench ends a pause. With reduced motion, the page opens paused.
- The timeline may hold up to 0.15 seconds more than it has to at the start of each stretch. An event whose frame before has gone has no mark, and isn't heard.
- A new snap lets the older one's stretch go. If the new one is then undone, the older one can be replayed only as far as its frames are still on the timeline.
- "How long ago" is in watched time. A wait of over 0.3 seconds for a frame is taken for a hidden tab, and counts as one frame of 0.05.
- The slider's right end is the present, paused. "Back to now" still works there, and sets the page running if it was. Pausing a replay ends it, so going on plays through to the live film.
- A touch on the film in the past stirs or pops it. To measure it there on a touch screen, slide onto it from the backdrop.
- The pin keeps just its own frame. Playing on from an old one jumps straight to the next frame that's left.
- A pin on the last frame before an event has its mark to the left of the event's.
- Marks that would overlap sit side by side, and a tick on the slider shows each one's true place.
- The film is painted more or less finely to suit the device, but only while it's live, so that a paused frame keeps its pixels.

## The code

It's all in site/src.

| Part | Files |
|-|-|
| The rules | bench, film, hoops, and rules, which has the numbers that the claims use |
| Time | frame, trail, timeline, player |
| The film's shape | profile, tension, sleeve, skin, bubble, catenoid, space |
| The liquid in it | liquid, current, layout, grid, scatter |
| Its picture | optics, camera, mesh, outline, picture, spray, and engine, which runs the heavy work as Wasm |
| The canvas | stage, scene, hardware, stand, detail |
| The page's state | lab, pace, hand, keys, noises, speaker |
| Its views | app, panel, rewind, slider, waist_chart, color_chart, words |

The page uses Stet's look, icons, tooltips and shortcuts. It leaves out extra/gestures, which merges the pointers into one pan and zoom, because here each pointer holds a thing of its own. It leaves out widgets/range_slider, which has two thumbs. It leaves out toasts, because the caption describes a state that lasts. It leaves out extra/undo, which keeps each step whole and goes back one at a time, where the timeline has to fit 100 MB and jump about.
