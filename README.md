# Awnings and the Train

This is a puzzle about a market with a railway running straight through it. You hang the awnings so that they shade every basket, and draw one hinge across each so that it folds clear. Then you send the train, and watch the market fold and reopen in a ripple. There are eight markets, and a branch line of thousands more.

## Start it

The game is a web page of HTML and SVG, written in Stet. With Stet and Node 22.15 or later installed, run this command in the project's folder, and open http://127.0.0.1:8080.

    stet run --watch

Stet's pages are experimental, and this one has been tried only in Chromium.

## The five rules

An awning's hinge divides it in two. The *fixed part* stays on its post, and the *flap* flips over when the train comes.

1. A folded flap is the exact mirror image of the open flap, across the hinge.
2. The open awnings shade all of every basket.
3. A folded awning misses the track, the lampposts and the other awnings' flaps.
4. Each awning has a hinge across it, and its fixed part covers its post.
5. Each unshaded basket and each collision is listed once.

The list beside the board says what's still wrong. You clear a market when the train gets through with nothing on that list.

## Clear your first market

The page opens at First Train, where the red fan is already done. If you've played before, choose stop 1 at the top of the page, press Start over and reload. This example uses the keyboard, so that it can be followed exactly.

1. Press `N` to select the blue skirt. Press `→` 4 times and `↑` 7 times, which puts all of its baskets in the shade.
2. Press `H` to work on its hinge, and then `↑` 3 times. The first press adds a hinge, and the others slide it to the edge of the track.
3. Press `N` to select the green kite, and `A` to work on the awning again. Press `←` once and `↓` 6 times, which shades the last three baskets.
4. Press `H`, and then `↓` 5 times, to give the kite a hinge at the edge of the track. The list now has no problems on it.
5. Press `T` to send the train. Once it has passed, the page says "Clear through, and every basket back in the shade!"

With a mouse or a finger, you drag an awning to move it, and R turns it. A basket's rim has the color of the awning that it's meant for. To draw a hinge, drag across the awning, starting on the ground, or starting anywhere with the Hinge tool. You can then slide the hinge by its middle, and tilt it by a knob. A dashed outline shows where the flap will land.

The toolbar and the keys can do everything that the pointer can, and "How to play" lists the keys. If you're stuck, Hint gives away one step.

## What's proved

These hold for any market and any plan, with two gaps. They're about the answers that are worked out, so it's only tested that the page asks about the plan on the board, and shows and saves the answers. And they say that an answer is right, so it's only tested that nothing panics, as from an overflow.

A "fault" is one problem on the list. Faults are judged at every point whose coordinates are fractions. A shape's edges, and the seams between an awning's panels, don't count as inside it, though they still shade and cover.

- **The shapes that are judged are the player's.** Each cloth and hinge is where the plan says, with the middle of its post on the fixed side, and everything else has its true place and size. (`rules/scene`, `market`, `rigging`, `cloth`)
- **A folded flap is the open one's mirror image.** (`rules/canopy`, `geometry/side`)
- **No fault is missed, however thin, and none is false.** A second proof, which doesn't use the definition of a fault, says that there are none just when rules 2 to 4 are kept. (`rules/inspection`, `harm`, `geometry/helly`)
- **Either list has each fault once.** By problem, a heading is empty just when what it promises is true. By awning, an awning is ready just when nothing is wrong with it. Which colors a basket has, which of two awnings lists a shared fault, the lines' order and the count in "Shares 1 problem" are only tested. (`topics`, `checklist`)
- **A run clears the market just when the train wasn't stopped and the plan has no fault.** Whether it stops, where and for which awning is only tested. (`outcome`)
- **`note_cleared` records a clear only for a plan with no fault.** That the five other places that save never record one is only tested. (`progress`, `app`)
- **A hint is one step of the solution.** Which awning gets it, that there is one, and that hints lead to a clear are only tested. (`hints`)
- **A numbered market has a solution with no fault.** That's checked each time that one is laid out, and the proof is that none is returned unless it passed. That every number gets one is only tested. (`branch/builder`)
- **The tallies add up, and no uncleared number is skipped** by the suggestion or by Next market. That each hint and clear is recorded, against the right market, is only tested. (`branch/ledger`)

## What's only tested

The rest of the rules below are left to tests, including all the drawing, the pointer, the keys, Undo, the layouts, links and saving. So are the facts that the proofs take as given, that each cloth's panels are convex and that the 24 directions are evenly spaced. The example above is a test too.

- The search for faults is compared with a plain model in floats, and the page's two lists are compared with that search on 26 plans. Random plans, from all that a player can reach, look for overflows.
- `stet test` checks the first and last hundred numbered markets of each size, and slow/every_market.sh checks them all. Both judge by the game's own rules, and compare with saved fingerprints.
- The sideways layout is tested at 18 sizes from 667 by 375 to 932 by 430, and the board's staying still in seven windows.
- No test reads the screen's pixels, so what shows is judged by classes, by the style sheets' colors and by what's on top at a point.
- Scroll bars, an emulated stylus and speed were checked only by hand, and never on a phone. The slowest market, Packed 696, opened in a third of a second on a desktop.
- No test listens to the sound, or makes the browser refuse to copy a link.

## Known limits

- Undo keeps the last 1,000 steps.
- A collision with a lamppost shows as a red ring, without checks, and one beyond the board's edge may be out of sight.
- The market that reopens is the last one opened in any tab.
- The letter keys need a Latin layout.
- In a window such as 880 by 490, T leaves the verdict out of sight. At 568 by 320, little of the list shows.
- A save that's been cut short loses the plans and the eight's cleared marks, with no message.
- If storage is full, the page says that it couldn't save, and a reload then forgets even a hint. The browser's 5 MB has room for the plans of some 10,000 numbered markets.
- High contrast hides which stops are cleared, large text doesn't fit a sideways phone, and a slow phone may take over a second to open a market. Those three were only emulated.

## The rules in full

### How a plan is judged

- The flap is all the cloth on the far side of the hinge from the post, even if that's two pieces. A fixed part may be in two pieces too, with the post under only one, since the hinge is one stiff bar that holds both.
- If a hinge runs through the very middle of its post, the side to the left on the screen is fixed, or the lower side if the hinge is level. Half the post is then beyond the hinge, so the awning is listed as off its post.
- A flap may land on neither another flap nor another awning's fixed part. Two fixed parts may overlap, and an open flap may overlap anything, even a lamppost.
- Touching isn't colliding, and two awnings can share the shading of one basket.
- Baskets, lampposts and posts are the octagons that you see, which are 4, 3 and 2 steps wide. The track is the whole gravel bed, which reaches from 4.95 to 5 steps each side of its middle line. Shoppers are only scenery.
- Awnings snap to a grid and turn by quarters. A hinge goes through a point of the grid, in one of 24 directions, so the rules are judged in whole numbers with no tolerance.

### The train and Hint

- The train stops just when an awning is in its way. Changing the plan, even in another tab, calls it off.
- A market stays cleared, whatever then becomes of its plan.
- A hint gives an awning the solution's place and turn, with no hinge. If it has those already, and collides or is badly rigged, the hint gives it the solution's hinge.

### The board

- A press picks up an awning where it's drawn, but a hinge is always drawn on the open cloth, even where the flap is folded away. A stroke goes to the awning that it crosses most, and in a tie to the selected one, or else the one on top.
- A hinge's handles are its knobs, its slider and its bar. One works just when you can see it, so not while it's off the board or behind the verdict. No handle hides a post, since a knob or a slider that's at one grows, and shows round it.
- The market is *on show* while the train runs, and after a clear until you click or tap the board. The line under the toolbar says to do so, and that click brings the handles back without changing the plan or the verdict.
- On show, the handles are gone, and a press by any pointer never changes the plan while it stays within 8 pixels of where it began. One that goes further is a drag, measured from where it began. Otherwise a drag of one step moves an awning.
- The dashed outline stays while a stopped train keeps its flap folded.
- A collision is marked in black and yellow checks, apart from the two cases under "Known limits".

### The list

A choice at the top of the list sorts it By problem, which is the default, or By awning. The browser remembers it, for all markets and all its tabs. Switching selects nothing, and changes nothing but the list.

Pointing at a line, tapping it or reaching it with Tab picks it out on the board. After a Tab, a resting mouse is ignored until it's moved, pressed or has its wheel turned, or a line is tapped. Until then only the line that has the focus is picked out, so a Tab that reaches anything else picks out nothing.

By awning, each awning has a heading in its color, in the toolbar's order.

- Under it are the baskets with its color on their rim, then its collisions, then its rigging, all worded and ordered as they are By problem. The heading counts them.
- An awning has a check mark and "Ready for the train." only when nothing is wrong with it.
- Two awnings share a problem when they fold into each other or share a basket. It's listed and counted once, under the one that comes first in the toolbar. The other isn't ready, even if its heading shows 0, and has a line such as "Shares 1 problem, listed under Green boot."
- Pressing a heading selects its awning, and the selected awning's heading is marked.
- Where the list scrolls in its own box, selecting an awning brings its heading into view, with as many of its problems as fit. That goes for any way of selecting it, even if it was selected already. The page never scrolls for this.

### The window

- A sideways phone is any window up to 1000 by 480 that's wider than it's high. The controls stand beside the board there, and only the list and the tip scroll.
- An upright phone is any window up to 896 wide that's at least as high as it's wide. All nine stops fit across it. On either kind of phone, the verdict takes the tip's place, clear of the board.
- While any of the board is in sight, no change to the plan moves it in the window. If the list gets shorter, the page keeps blank room at its foot, which goes as you scroll back up. Except in the sideways layout, a desktop's scroll bar always shows, so that it can't resize the board by coming and going.
- Sending the train may scroll the page to show the board. If a click or a tap on Send the train does that, then for one second a click or a tap where the button was does nothing, unless Skip ahead is there. The keys aren't held up, and nor is a drag of over 8 pixels from that place.

### What's saved

- The browser keeps each market's plan, the markets that you've cleared, and a separate ledger of the numbered markets' hints and clears. The cleared markets and the ledger are taken on trust.
- A saved plan is passed over if its size or one of its numbers doesn't fit, which costs no other plan and no cleared market. An entry in the ledger that can't be read costs only itself, and its market is taken to have had a hint, if that can be made out.
- Undo and Redo last until you reload or change market, or another tab changes the plan that's on the board.

### The Branch line

The ninth stop has markets numbered from 1 to 9999 in each of three sizes, which play as the eight do. Quiet has three awnings, Busy four and Packed six. A size and a number give the same market to everyone, in this version and in later ones.

- The number that's suggested is the lowest of that size that you haven't cleared, or 1 once you've cleared them all. A number that you've typed stays when you change the size. It has to be all digits, though it may have leading zeros, and spaces round it.
- While a numbered market is open, the address ends like `?market=busy-4217`, and Copy link copies it. A link opens its market, which then counts as your last. Capitals and leading zeros don't matter. Any other `?market` opens your last market, and "There's no such market." shows until you choose one.
- Each size has a tally of the markets that you've cleared, and of those that had no hint before their first clear. A market counts once, nothing takes a hint back, and a later hint doesn't count.
- Next market opens the next uncleared number of that size, going round from 9999 to 1. It isn't offered if there's none left. The verdict for clearing all eight belongs to those eight alone.

Every numbered market is like this. A hinge *works* if it leaves its awning, hung where Hint hangs it and taken alone, with no collision or rigging fault.

- It can be cleared, and Hint leads there.
- No cloth appears twice. Each awning has at least two baskets of its color, with 18 at most in all.
- Baskets, posts and lampposts are wholly on the board, and don't overlap. Posts and lampposts are off the track.
- Each awning starts with no hinge, and neither placed nor turned as Hint would have it. As hinted, it overhangs the track when open, and stays on the board, open or folded.
- In Busy at least one awning, and in Packed at least two, have no working hinge parallel to the track. In Packed, some two awnings have working hinges that fold them into each other.
- Any hundred in a row of one size all differ, use all nine cloths, and include level and slanting tracks.

## The code

    stet test             # runs the tests, many of them in Chromium
    stet prove            # proves the claims
    stet release          # writes the site to site/dist
    slow/every_market.sh  # checks all 29,997 numbered markets, which takes several minutes

The code is in site/src.

| Where | What |
|-|-|
| geometry/ | Exact half-planes, convex regions and their unions, and their outlines for drawing |
| rules/ | Cloths, hinges, folding, the inspection and the eight markets |
| branch/ | Numbered markets: their names, how they're laid out, and the ledger of hints and clears |
| gesture, hints, timetable, outcome, topics, checklist, crowd, stalls, names, stop, pixels | Plain functions that the page is built on |
| game, ride, show, spotlight, progress, link | The state: the plan, the train's run, being on show, the fault that's picked out, what's saved and the address |
| press, stray, keys | A press on the board, a tap where Send the train was, and the keyboard |
| picture/ | The SVG |
| app, board, toolbar, report, foot, dispatch, branch_line, help, titled_dialog, sound | The page and its controls |

A module's tests and styles are beside it, under the same name. The layouts and the tallies span several modules, so they have layouts.tests and tallies.tests, and the page tests share helpers.tests. site/layouts.css names the layouts, and a style sheet uses one as in `@variant sideways { … }`.

A numbered market is laid out afresh whenever it's opened. So a change to branch/builder, draft or sites, to the list of cloths, or to the rules can change markets that people have shared. The fingerprints are there to catch that, and mustn't be rewritten.

The page uses Stet's look, icons, dialog, toasts, tooltips, shortcuts and extra/undo. It leaves out three parts that might seem to fit. extra/zoomable pans by dragging, which here moves cloth and draws hinges. A toast would come and go by itself, but the train's verdict has to last just as long as the plan that it's about, and "There's no such market." until another is chosen. Tabs take the arrow keys, which nudge awnings, so the markets and the choice of list are plain buttons.
