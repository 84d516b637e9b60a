# Film Between Two Hoops

This web page lets you play with a soap film. Two brass hoops are joined by a sleeve of it. As you draw them apart, its waist narrows, shivers and snaps into two flat skins and a tiny bubble. The shape comes from surface tension, and the colors from the interference of light in a film that's always draining.

It's written in Stet, whose pages are experimental, and has only been tried in Chromium.

## Snap your first sleeve

You need Stet, and Node 22.15 or later. Run this in the project's folder:

    stet run --watch

1. Open http://127.0.0.1:8080. The hoops glide apart until the gap between them is 58 mm, and "Snaps past" reads 65 mm.
2. Move the "Gap" slider to 72 mm, or drag a hoop there by its wire or its knob.
3. Within a few seconds, the caption reads "Snap! Two flat skins and a tiny bubble."
4. Press "Replay the snap" to see it again, or "Dip again" for a fresh sleeve.

Drag the backdrop to look round, and open "Tips and keys" for the shortcuts.

## What is proved, and what is only tested

The **bench** is the whole experiment: the hoops, their film and any mist. The **stage** is the canvas that it's drawn on. A **frame** is one moment of the bench, with the waist chart's trail and how finely the film was painted. A **claim** is a rule that's written in the code, and that Stet proves for every input. A test only tries some inputs.

These commands check both, and the second needs Chromium:

    stet prove
    stet test --scripts

The proofs all have three limits.

- They say what a step does when it's taken. It's only tested that each frame moves and drains the film, that each control takes the right step, and that the page draws the result.
- They don't rule out a panic, which would stop the animation. Indexes, and the limits on the gap and the hoops' sizes, are checked at run time wherever they aren't proved.
- Those about the finger, holding a hoop and the speaker rest on Stet's experimental model of a page.

### The sleeve snaps when its computed waist closes, whatever the hoops' sizes

A waist has closed when it's 2 mm across or less. A sleeve has swollen too far when it's over 160 mm across, or reaches over 9 mm outside the space between the hoops. The film moves more slowly than a real one, and time slows further for the snap. It stays round about the hoops' axis, so it doesn't sag.

**It's proved** (bench.stet, bubble.stet) that a step of the motion does one of three things to a sleeve, and reports a snap or a burst as such.

- If the waist closes, the sleeve snaps into two skins and a bubble, none of which drains away in that frame. The bubble starts at the waist, at most a fifth as wide as the smaller hoop, and at rest it's from 7 to 14 mm across.
- If not, and trapped air has swollen the sleeve too far, it bursts and leaves nothing.
- Otherwise it takes its computed shape, so no sleeve has a closed waist.

**It's only tested** that the waist is computed well and stays a number. An open sleeve settles into a curve called a catenoid. For five pairs of sizes, it holds at 98% of the catenoid's widest gap and closes at 102%. Trapped air keeps its volume, even when the film lies against the lids, and only too much of it swells a sleeve too far. Skins end up flat, and the bubble wobbles, floats and is drawn at its size.

### "Snaps past" can be trusted

For any sizes, a freshly dipped open sleeve that's eased to the figure at 1 mm a second holds there for 30 seconds, and one that's eased 2 mm beyond it snaps.

The red marks and the end of the chart's curve show the catenoid's widest gap. The figure is that less half a millimeter, rounded down, and the simulation is never told either. A sleeve's own shiver can snap it between the two. A hard tug, or opening the lids on a bulge, can snap it short of the figure.

**This is only tested** (brink.tests).

### Each hoop is bare, capped or joined to the other, with no scraps

By its type (film.stet), the film is either one sleeve, or at most one skin on each hoop and one bubble. So air is trapped by glass lids and not by skins, and the lids come off when the sleeve goes.

Any film that's left alone drains away within a few minutes. Skins that join make a fresh sleeve, and a dip starts the bench over, with no mist.

**These rules are proved** (bench.stet, mesh.stet).

- A sleeve's two edges always lie on the hoops, and a skin always reaches from its wire to the axis.
- Two skins join exactly when their hoops come together, with or without the bubble. So a sleeve that's sipped shut on touching hoops stays snapped until they part and meet again. Neither time nor motion puts film on a bare hoop.
- A pop removes all of one piece and nothing else. A stir, a puff, a sip or a use of the lids removes nothing by itself. With the lids off, only a pop or draining leaves a hoop bare, though stretching thins a film and can finish it off.
- A piece drains away exactly when it's at least 3 seconds old and averages 45 nm thick or less, and takes no other with it.
- A piece that pops, bursts or drains away leaves mist. So does the bubble when the skins join, but only the joining is reported. A snap leaves none, and nor do the skins that join.
- The latest event, which the caption reports, always fits the pieces that there are.
- The film is painted and pointed at as small tiles. Each piece has a full set, and one that has gone has none.

**The rest is only tested.** That includes a piece's age and average thickness, how fast it drains, and that mist lasts to be seen, shows where its piece was, and clears. It also includes where the tiles land, the hoops' glide and glow, the lids, the red marks and the caption's words.

### A wet finger stirs the film and tops it up, and a dry one pops it

Pointing at the film only measures it. To do that on a touch screen, slide onto it from the backdrop. With the keyboard, tab to the stage, where the arrow keys move a pointer and the space bar is its button.

**It's proved** (lab.stet, frame.stet, app.stet) that only a dry finger pops and only a wet one stirs, though the past shows what either did then.

**It's only tested** that they do pop and stir, that a finger finds the piece under it, that a stir stays where it's made, and that the keys do what a mouse does.

### Trapped air can make a bulge

Trap the air, and then squeeze the hoops or puff. The sleeve bulges when it's over 1 mm wider than the larger hoop, or holds over 5% more air than a straight-sided one between the same wires. "Bulge" then gives its greatest width, counting its ends. An open sleeve is never said to bulge, even just after its lids come off.

**It's proved** (words.stet) that the first figure is "Bulge" exactly when the caption says "The trapped air makes it bulge."

**It's only tested** which sleeves those are, what width is given, and that the page shows both.

### Equal thickness at an equal viewing angle gives the same color

This is a rule about each layer. Film is clear, so a second layer, a wire or a lid in the same line of sight adds its own light. The currents, the draining and the brightness at each angle are made to look right, and aren't exact physics.

**It's proved** (picture.stet) that each pixel of the film's picture depends only on the thickness and angle of the layers there, and that each thickness is read from its own piece's liquid. A pixel with one layer is exactly `film_color` (optics.stet) of those two numbers, and one with none is clear. The proof stops at the picture, which the browser then scales and adds to the backdrop.

**It's only tested** that there's a picture and it takes in all of the film, which layers are at a pixel and in what order, and that each gets the right angle and the right spot in its liquid. The claims share that geometry with the code. It's also only tested that `film_color` follows Snell's law and Newton's order, and that the stage, the reading and the color chart agree.

### With the sound on, each event makes one plip

The events are a dip, a snap, a burst, a pop, a piece draining away and the skins joining. Each plips again whenever it's played through. Turning the sound on makes a plip too, to show that it works.

**It's proved** (bench.stet, noises.stet, app.stet) that the bench reports each event once, and that moving, draining or a pop that changes no piece reports nothing. With the sound on, each event that the page passes on asks the speaker for one plip, and with it off the speaker is never used. Sliding, stepping and jumping through the past pass nothing on.

**It's only tested** that the page passes on just the bench's events, that the button works, and what pitch each plip has. The tests listen at a fake speaker, so nothing checks the real one's tone.

### The timeline holds what was watched, and tells one story

The timeline holds every frame of the last 15 seconds, and the latest snap from 2 seconds before to 1 second after, however old that is. Only one frame in 0.15 seconds is kept whole, so each stretch may start that much early. A dip clears nothing. A new snap lets the older one's stretch go, so if the new one is undone, the older one replays only as far as its frames are left.

Only watched time counts, in "how long ago" too. A wait of over 0.3 seconds for a frame is taken for a hidden tab, and counts as one frame of 0.05.

- You can look back with the "Rewind" slider, the step buttons, the "," and "." keys or an event's mark. The view, the finger, slow motion and the sound aren't rewound.
- Crowded marks sit side by side, and ticks show their true places. An event whose frame before has gone has no mark, and isn't heard.
- Ending the pause plays from there through to the live film. "Replay the snap", or "r", plays just the snap's stretch, and pausing a replay ends it.
- "Back to now" returns to the present, and sets the page running if it was. It still works at the slider's right end, which is the present, paused.
- Doing anything to the bench, even touching the film, ends a pause. With reduced motion, the page opens paused.
- The film is painted more or less finely to suit the device, but only while it's live.

**These rules are proved** (timeline.stet, player.stet).

- A frame that's seen again is exactly as it was, so what's proved of the film holds in the past too.
- Sliding, stepping, jumping and playing the past change neither the present nor any other frame.
- An action in the past is done to the frame that's shown, and ends the pause. "Go on from here" makes that frame the present as it is. Either way, all the later frames are forgotten.
- Dropping old frames keeps each one of the last 15 seconds and of the latest snap's stretch, and changes none.
- An event's mark leads to the last frame before it, and there are as many such marks as events on the timeline. There's a snap to replay exactly when one is among them.
- Playing the past reports just the timeline's events in the frames that it passes, in order.

**The rest is only tested.** The claims take it on trust that the timeline has every frame that was watched, and just the events that happened in them. They don't say that old frames go, how fast the past plays, that breaks and the notice show, or that a frame keeps its pixels.

It's also only tested that the timeline takes under 100 MB. With two skins and a pin, the whole page measured 83 MB.

### The pin keeps one frame

"Pin this frame", or "k", keeps a frame in its place on the timeline, where the button then reads "Unpin". By its type, there's at most one pin. An old frame that has lost its pin goes once the film is live again.

Playing on from an old pin jumps to the next frame that's left. A pin on the last frame before an event has its mark to the left of the event's.

**These rules are proved** (timeline.stet, player.stet).

- Pinning pins the frame that's shown, or takes the pin out if it's on that frame. It changes no frame, nor which is shown, nor whether the page is paused.
- The pin has exactly one mark, and going there shows exactly the frame that was pinned.
- Neither time nor looking back loses the pinned frame. An action or "Go on from here" loses it exactly when an earlier frame is shown.

**The rest is only tested,** including the breaks beside the pin, that pinning and unpinning are silent, and that an earlier frame shows a warning of that loss.

### Scrolling changes nothing else

A finger works a slider once it sets off sideways, or when it lifts from a tap. A swipe that scrolls the panel or the page leaves every slider alone, "Rewind" included, and so does a tap that stops the scrolling.

**This is only tested** (slider.tests), from every control below the header, and the stopping is faked.

### Holding a hoop does nothing until "Gap" changes

Until then it forgets nothing and ends no pause, even if it's pulled against the end of the rail.

**It's proved** (lab.stet) that asking for the gap and the sizes that are already set never counts as doing something to the bench.

**It's only tested** that a hoop that's held still asks for just that, by its knob, post or wire, and with a mouse, a finger or the keys, and that a real pull acts.

### The chart's trail shows the sleeve's recent path

**It's proved** (trail.stet) that updating the trail leaves no point that's over 3 seconds old, and starts a new line if it's told of a dip or a joining.

**It's only tested** that it's told of each one, that two sleeves' lines stay apart afterward, that it has all of those 3 seconds, and that the chart draws it.

### The film is easy to see

**These rules are only tested.**

- The notice about the past, with its warning about the pin, has a row of its own under the stage. It hides no film or hoop, and nothing moves when it comes and goes (notice.tests).
- On a phone of 390 by 800, the film is as large as the width allows. It's on the screen together with the air buttons, the sliders, the timeline and its buttons.
- A new skin's middle is a smooth patch, and the rail's numbers have a label.
- After the browser resets its graphics, the film and the color chart come back by themselves, whether the page is running or paused (test/graphics_reset.mjs).

## Known limits

- On a phone, only six marks fit without scrolling.
- At 800 by 390, the timeline and the sliders are below the first screen.
- At 320 pixels wide, "Dip again" overlaps "Dry finger".
- A focused mark's tooltip covers the slider's thumb.
- A held shortcut acts again with each repeat.
- After a drag of the backdrop, the space bar presses the middle of the stage.
- If the mouse's release is lost, the finger goes on stirring.
- A tap on the film that stops a coasting page may count as a touch.
- A pause saves almost no work.
- With a GPU, a frame that's seen again can differ by 1 in 255 in a few pixels.

## The code

The code is all in site/src, and `stet release` writes the finished site to site/dist.

| Part | Files |
|-|-|
| The rules | bench, film, hoops, rules |
| Time | frame, trail, player, timeline and its parts |
| The film's shape | profile, tension, sleeve, skin, bubble, catenoid, brink, space |
| The liquid in it | liquid, current, layout, grid, scatter |
| Its picture | optics, camera, mesh, outline, picture, spray, and engine, which runs the heavy work as Wasm |
| The canvas | stage, scene, hardware, stand, detail |
| Input | mouse, keys, hand |
| The page's state | lab, pace, viewpoint, noises, speaker |
| Its views | app, panel, rewind, slider, waist_chart, color_chart, words |

These only look like copies, since they check the code, so keep them apart from it: rules.stet, the spec functions and the claims' own numbers, and the tests' `Model`, `on_stage`, `straight_volume` and `average_over_disc`.
