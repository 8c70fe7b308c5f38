# Drinking the Fog

A dune field from above, in a browser that has WebGPU. Before each dawn, fog rolls in, and beetles climb to the crests and stand on their heads to catch it. Each dries the air behind it, so they jostle for open wind. At sunrise the glittering rows dissolve into tracks that lead down to the seeds. At midnight, those that did well have young and those that ran dry die. A day takes 130 seconds.

    stet run    # serves it at http://127.0.0.1:8080

- **Ridge** and **Scoop** sculpt the sand as you drag.
- **Wind**, or the dial, turns the wind. Crests that lie across it catch the most fog.
- **Watch** follows a beetle, and shows the stances that it weighs. Scroll or pinch to zoom.
- You can also pause, hurry, or start again on new dunes.

## Its rules

Water is counted in whole drops. These are proved, in air.stet, body.stet, beetle.stet and world.stet:

- **Every drop that a beetle collects is removed from the fog.** The beetles always hold exactly the drops that have arrived and are now neither fog nor vapor.
- **A beetle moves to another stance only if the gain it expects exceeds the water spent walking.** It sets out only when its forecast gain exceeds its forecast cost, and the water that it really spends on the trip stays below that gain, even if you raise a ridge in its way. It can't come to a stance except by such a trip, and nothing shifts it while it stands.
- **It can't drink and feed at the same time.** In a turn in which it gains water, it gains no food.
- Midnight's deaths never take the colony below 80, nor its births above 600.

These are only tested: that the fog a beetle drinks is the fog passing over it, and is drier downwind; that its forecasts are close to the truth; that rows form and break up; the seeds, tracks and sculpting; and the controls and the picture, which app.tests reads from a tab with a software GPU. It hasn't been run on a real GPU.

The brief doesn't price the walk to the seeds. Here it costs water too, but isn't a move between stances, so it needs no gain.

## The code

In site/src, desert/ is the simulation (start with world.stet), picture/ draws it (start with painter.stet), and the rest is the page.

The page uses Stet's icons and extra/gestures. extra/zoomable would only stretch the canvas, so the page has a camera of its own. It leaves out the starter's look, which is for documents and forms, since its few panels float over the scene. It has no tooltips or shortcuts, as each button has a label and each tool a line of help.
