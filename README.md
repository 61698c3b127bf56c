# Awnings and the Train

A puzzle in eight markets, each with a railway running straight through it. Hang the awnings so that they shade every basket, and draw one hinge across each so that it folds clear. Then send the train, and watch the market fold and reopen in a ripple.

It's a web page of HTML and SVG, written in Stet. Stet's pages are experimental, and this one has been tried only in Chromium.

    stet run --watch    # serves it at http://127.0.0.1:8080, and needs Node 22.15 or later
    stet test           # runs the tests, some of them in Chromium
    stet prove          # proves the claims
    stet release        # writes the site to site/dist

## How to play

- Drag an awning to move it, and press R to turn it. A basket's rim has the color of the awning that it's meant for.
- Draw a hinge by dragging across an awning, starting on the ground, or starting anywhere with the Hinge tool. Slide it by its middle, and tilt it by a knob. A dashed outline shows where the flap will land.
- The list beside the board says what's still wrong. Point at a line to find it on the board.
- A market is cleared when the train gets through with nothing on the list.

The toolbar and the keys can do everything that the pointer can, and "How to play" lists the keys. Hint gives away one step. Your plans and the markets you've cleared are kept in the browser.

## The rules

1. A folded flap is the exact mirror image of the open flap, across the hinge.
2. The open awnings shade all of every basket.
3. A folded awning misses the track, the lampposts and the other awnings' flaps.
4. Each awning has a hinge across it, and its fixed part covers its post.
5. Each unshaded basket and each collision is listed once.

Where the brief was silent, the page decides as follows.

- The flap is all the cloth on the far side of the hinge from the post, even if that's two pieces.
- A flap may land on neither another flap nor another awning's fixed part. Two fixed parts may overlap, and an open flap may overlap anything, even a lamppost.
- Touching isn't colliding, and two awnings can share the shading of one basket.
- Baskets, posts and lampposts are the octagons that you see. The track is the whole gravel bed. Shoppers are only scenery.
- Awnings snap to a grid and turn by quarters. A hinge goes through a point of the grid, in one of 24 directions, so the rules are judged in whole numbers with no tolerance.

## What's proved

These hold for any shapes, at every point with rational coordinates. They cover calls that return, so they don't rule out a panic from an overflow.

- A hinge divides an awning into its fixed part and its flap, and the folded flap is the open one's mirror image. The formula for that image is proved to be a reflection. (`rules/canopy.stet`, `geometry/side.stet`)
- No fault is missed, however thin. If a point inside a basket is in the sun, a point inside a post isn't under its awning's fixed part, or a point is inside both a folded awning and something that it has to miss, then that fault is found. "Inside" leaves out edges, and the seams between an awning's panels. (`rules/inspection.stet`)
- The faults are a set in which a pair of awnings can appear in only one order, so none is found twice.

## What's only tested

- That no false fault is found. Random plans for the real markets are compared with a plain model, both ways.
- That a plan becomes the right shapes, with the post's side of each hinge fixed, and that a hinge which misses its awning is noticed.
- That every market can be solved, and that hints lead to a solution.
- All that the page draws, lists and saves, and the train's run. The drawing uses floats.

No test listens to the sound.

## The code

It's all in site/src.

| Where | What |
|-|-|
| geometry/ | Exact half-planes, convex regions and their unions, and their outlines for drawing |
| rules/ | Cloths, hinges, folding, the inspection and the eight markets |
| gesture, hints, timetable, crowd, stalls, names | Plain functions that the page is built on |
| game, ride, progress | The state: the plan, the train's run and what's saved |
| picture/ | The SVG |
| app, board, toolbar, report, dispatch, help, keys, sound | The page and its controls |

The page uses Stet's look, icons, dialog, tooltips, shortcuts and extra/undo. It leaves out three parts that might seem to fit. extra/zoomable pans by dragging, which here moves cloth and draws hinges. A toast would come and go by itself, but the train's verdict has to last just as long as the plan that it's about. Tabs take the arrow keys, which nudge awnings, so the markets are plain buttons.
