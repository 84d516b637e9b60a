# Film Between Two Hoops

Two brass hoops are joined by a sleeve of soap film. Draw them apart, and its waist narrows, shivers and snaps into two flat skins and a tiny bubble. The shape comes from surface tension, and the colors from the interference of light in a film that's always draining.

It's a web page that draws on a 2D canvas, written in Stet. Stet's pages are experimental, and this one has only been tried in Chromium.

## Using it

- **Drag a hoop** by its wire or its knob, or use the sliders, which also set the hoops' sizes. Past the red marks, an open sleeve collapses.
- **Trap the air** with glass lids, and then squeeze the hoops or puff to make the sleeve bulge.
- **Touch the film.** A wet finger stirs it and tops it up, and a dry one pops it. Pointing at it measures it.
- **Touch two skins together** to get a sleeve back, or dip again.
- **Drag the backdrop** to look round. There are pause, slow motion and sound, and "Tips and keys" lists the shortcuts.

With Node 22.15 or later:

    stet run --watch    # serves it at http://127.0.0.1:8080
    stet prove          # proves the claims
    stet test           # runs the tests, some of them in Chromium
    stet release        # writes the site to site/dist

## The rules that it keeps

### The sleeve snaps when its computed waist closes, whatever the hoops' sizes

A waist has closed when it's 2 mm across or less.

- **Proved** (bench.stet): a step of the motion that closes the waist turns the sleeve into two skins and a bubble. A step that doesn't leaves it whole, unless it holds trapped air and bursts, which leaves nothing. The bench never holds a sleeve whose waist has closed.
- **Only tested:** that the waist is computed well. An open sleeve settles into a catenoid. For five pairs of sizes, it holds at 98% of the catenoid's widest gap and closes at 102%, though the simulation is never told that limit. Trapped air keeps its volume, only too much of it bursts a sleeve, and skins end up flat.

### Each hoop is bare, capped or joined to the other, with no scraps

- **By its type** (film.stet), the film is either one sleeve, or at most one skin on each hoop and one bubble.
- **Proved** (bench.stet): a sleeve's two edges always lie on the hoops, and a skin always reaches from its wire to the axis. A pop removes all of one piece and nothing else, and stirring removes nothing. As the hoops move, a sleeve only grows back when both are capped and touching.
- **Only tested:** that a finger finds the piece that's under it, that the picture shows just the film that there is, and that the mist from a pop clears.

### Equal thickness at an equal viewing angle gives the same color

- **By its signature,** `film_color` (optics.stet) depends on those two numbers alone.
- **Proved** (picture.stet): blending leaves a layer's color exactly as it is if no film is behind it.
- **Only tested:** that each pixel is given the right thickness and angle, that the stage, the reading and the chart agree, and that the colors come in Newton's order.

The rule is about each layer of film. Film is clear, so a second layer, a wire or a lid in the same line of sight adds its own light.

## Choices that the brief left open

- A hoop can't be both capped and joined, so air is trapped by lids and not by skins. They come off when the sleeve goes.
- Too much trapped air bursts a sleeve, and any film that's left alone pops within a few minutes.
- The red marks are the limit for a sleeve at rest. A hard tug can snap one just short of them.
- The film moves more slowly than a real one, and time slows further for the snap. It stays round about the hoops' axis, so it doesn't sag.
- The currents, the draining and the brightness at each angle are made to look right, and aren't exact physics.
- Doing anything to the bench ends a pause. With reduced motion, the page opens paused.

## The code

It's all in site/src.

| Part | Files |
|-|-|
| The rules | bench, film, hoops |
| The film's shape | profile, tension, sleeve, skin, bubble, catenoid, space |
| The liquid in it | liquid, current, layout, grid, scatter |
| Its picture | optics, camera, mesh, picture, spray, and engine, which runs the heavy work as Wasm |
| The canvas | stage, scene, hardware, stand, detail |
| The page's state | lab, pace, hand, keys, noises |
| Its views | app, panel, waist_chart, color_chart, words |

The page uses Stet's look, icons, tooltips and shortcuts. It leaves out extra/gestures, which merges the pointers into one pan and zoom, because here each pointer holds a thing of its own. It leaves out toasts, because the caption describes a state that lasts.
