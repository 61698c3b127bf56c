# Awnings and the Train

A puzzle in eight markets and a branch line of thousands more, each with a railway running straight through it. Hang the awnings so that they shade every basket, and draw one hinge across each so that it folds clear. Then send the train, and watch the market fold and reopen in a ripple.

It's a web page of HTML and SVG, written in Stet. Stet's pages are experimental, and this one has been tried only in Chromium.

    stet run --watch      # serves it at http://127.0.0.1:8080, and needs Node 22.15 or later
    stet test             # runs the tests, some of them in Chromium
    stet prove            # proves the claims
    stet release          # writes the site to site/dist
    slow/every_market.sh  # checks all 29,997 numbered markets, which takes several minutes

## How to play

- Drag an awning to move it, and press R to turn it. A basket's rim has the color of the awning that it's meant for.
- Draw a hinge by dragging across an awning, starting on the ground, or starting anywhere with the Hinge tool. Slide it by its middle, and tilt it by a knob. A dashed outline shows where the flap will land, and stays while a stopped train keeps the flap folded. A stroke goes to the awning that it crosses most, and in a tie to the selected one. A hinge is always drawn on the open cloth, even where the flap is folded away.
- A handle works just when you can see it, so not while it's off the board or behind the verdict. The knobs, the slider and the bar go while the train runs and once it has cleared the market, and a press then acts as if they weren't there. After a clear, a click or a tap on the board brings them back, and leaves the plan and the verdict as they were. Until then, the line under the toolbar says to click or tap.
- While the train runs, and after a clear until the handles are back, a press that stays within 8 pixels of where it began never changes the plan, whether it's a finger's, a stylus's or a mouse's. One that goes further is a drag, measured from where it began. At all other times, a drag of one step moves an awning.
- While any of the board is in sight, no change to the plan moves it in the window. If the list gets shorter, the page keeps blank room at its foot, which goes as you scroll back up. Except in a sideways phone's layout, a desktop's scroll bar always shows, so that it can't resize the board by coming and going.
- No handle hides a post. A knob or a slider that's at one grows, and shows round it.
- The list beside the board says what's still wrong. Point at a line, or reach it with Tab, to find it on the board. A collision is marked in black and yellow checks, except that one with a lamppost shows as a red ring.
- The line that Tab reaches stays picked out until the focus leaves it, or the mouse is moved, pressed or has its wheel turned, or a line is tapped. Where the mouse rests makes no difference, so a Tab that reaches anything else picks out nothing.
- Sending the train may scroll the page to show the board. If a click or a tap on Send the train does that, then for one second a click or a tap where the button was does nothing, unless Skip ahead is there. Everything else works at once, including the keys, and a drag of over 8 pixels from that place.
- A market is cleared when the train gets through with nothing on the list. It stays cleared, whatever then becomes of its plan.

On a phone held sideways, which is any window up to 1000 by 480 that's wider than it's high, the controls stand beside the board. Only the list and the tip scroll there, and the verdict takes the tip's place. It does that on an upright phone too, which is any window up to 896 wide that's at least as high as it's wide.

The toolbar and the keys can do everything that the pointer can, and "How to play" lists the keys. Hint gives away one step. Your plans and the markets you've cleared are kept in the browser, where the list of cleared markets is taken on trust. Undo doesn't outlast a reload or a change of market.

## The list

A choice at the top of the list sorts it By problem, which is the default, or By awning. The browser remembers it, for all markets and all its tabs. Switching changes nothing else: not the plan, Undo, the train, the verdict or a tally.

By awning, each awning has a heading in its color, in the toolbar's order.

- Under it are the baskets with its color on their rim, then its collisions, then its rigging. They're worded, ordered and found on the board as they are By problem. The heading counts them.
- An awning has a check mark and "Ready for the train." only when nothing is wrong with it.
- A problem can concern two awnings, when they fold into each other or share a basket. Rule 5 still holds, so it's listed and counted once, under the one that comes first in the toolbar. The other isn't ready, even if its heading shows 0, and has a line such as "Shares 1 problem, listed under Green boot."
- Pressing a heading selects its awning, and the selected awning's heading is marked.
- Where the list scrolls in its own box, selecting an awning brings its heading into view, with as many of its problems as fit. That goes for any way of selecting it, even if it was selected already. The page never scrolls for this, and switching the list selects nothing.

## The Branch line

The ninth stop has markets numbered from 1 to 9999 in each of three sizes. Quiet has three awnings, Busy four and Packed six. They play as the eight do, each with its own saved plan. A size and a number give the same market to everyone, in this version and in later ones.

- The number that's suggested is the lowest of that size that you haven't cleared, or 1 once you've cleared them all. A number that you've typed stays when you change the size. It has to be all digits, though it may have leading zeros, and spaces round it.
- While a numbered market is open, the address ends like `?market=busy-4217`, and Copy link copies it. A link opens its market, which is then the one that you played last. Capitals and leading zeros don't matter. Any other `?market` opens your last market, and "There's no such market." shows until you choose one.
- Each size has a tally of the markets that you've cleared, and of those that had no hint before their first clear. Nothing takes a hint back, and a later hint doesn't count.
- Next market opens the next uncleared number of that size, going round from 9999 to 1. It isn't offered if there's none left. The verdict for clearing all eight belongs to those eight alone.

Every numbered market is like this. A hinge *works* if it leaves its awning, hung where Hint hangs it and taken alone, with no collision or rigging fault.

- It can be cleared, and Hint leads there.
- No cloth appears twice. Each awning has at least two baskets of its color, with 18 at most in all.
- Baskets, posts and lampposts are wholly on the board, and don't overlap. Posts and lampposts are off the track.
- Each awning starts with no hinge, and neither placed nor turned as Hint would have it. As hinted, it overhangs the track when open, and stays on the board, open or folded.
- In Busy at least one awning, and in Packed at least two, have no working hinge parallel to the track. In Packed, some two awnings have working hinges that fold them into each other.
- Any hundred in a row of one size all differ, use all nine cloths, and include level and slanting tracks.

## The rules

1. A folded flap is the exact mirror image of the open flap, across the hinge.
2. The open awnings shade all of every basket.
3. A folded awning misses the track, the lampposts and the other awnings' flaps.
4. Each awning has a hinge across it, and its fixed part covers its post.
5. Each unshaded basket and each collision is listed once.

Where the brief was silent, the page decides as follows.

- The flap is all the cloth on the far side of the hinge from the post, even if that's two pieces.
- A fixed part may be in two pieces, with the post under only one. The hinge is one stiff bar, and holds both.
- If a hinge runs through the very middle of its post, the side to the left on the screen is fixed, or the lower side if the hinge is level. Half the post is then beyond the hinge, so the awning is listed as off its post.
- A flap may land on neither another flap nor another awning's fixed part. Two fixed parts may overlap, and an open flap may overlap anything. It may even pass over a lamppost, since the brief asks only folded awnings to miss them.
- Touching isn't colliding, and two awnings can share the shading of one basket.
- Baskets, posts and lampposts are the octagons that you see. The track is the whole gravel bed. Shoppers are only scenery.
- Awnings snap to a grid and turn by quarters. A hinge goes through a point of the grid, in one of 24 directions, so the rules are judged in whole numbers with no tolerance.

## Known limits

- Undo keeps the last 1,000 steps.
- A collision beyond the board's edge may be out of sight, though it's still listed.
- The market that reopens is the last one opened in any tab.
- The letter keys need a Latin layout.
- In a window such as 880 by 490, T leaves the verdict out of sight. At 568 by 320, little of the list shows.
- A save that's been cut short loses the plans and the eight's cleared marks, with no message.
- High contrast hides which stops are cleared, large text doesn't fit a sideways phone, and a slow phone may take over a second to open a market. Those three were only emulated.

## What's proved

The rules below hold for any market and any plan, with two gaps that they all share:

- They're about the answers that are worked out, and not about the page. That the page asks about the plan on the board, and then shows and saves those answers, is only tested.
- They say that an answer is right, and not that there always is one. That nothing panics, as from an overflow, is only tested.

A "fault" is one problem on the list, and a "point" is any place whose coordinates are fractions. "Inside" a shape leaves out its edges, and the seams between an awning's panels. A point on one of those still counts as shaded or covered.

- **The shapes that are judged are the player's.** Each awning is its own cloth, moved and turned as the plan says. Its hinge is the plan's line, and the middle of its post is on the fixed side, with a tie settled as above. Baskets, lampposts and posts are octagons 4, 3 and 2 steps wide, where the market has them. The track reaches from 4.95 to 5 steps each side of its middle line. (`rules/scene.stet`, `market.stet`, `rigging.stet`, `cloth.stet`)
- **A fold is a mirror image.** A hinge divides an awning into its fixed part and its flap, and the folded flap is the open one's mirror image. Each point lands straight across the hinge, and just as far from it. (`rules/canopy.stet`, `geometry/side.stet`)
- **No fault is missed, however thin, and none is false.** A fault is found just when some point shows it: one inside a basket that's in the sun, one inside a post that isn't under its awning's fixed part, or one inside both a folded awning and something that it has to miss. An awning is found to be unhinged just when it has no hinge with cloth on both sides. (`rules/inspection.stet`, `geometry/helly.stet`)
- **No faults means no harm.** There are none just when every basket is shaded, every awning is hinged and covers its post, and no folded awning meets the track, a lamppost or another's flap. This is a second check, which doesn't use the definition of a fault. (`rules/harm.stet`)
- **By problem, each fault goes under one heading, once.** Two awnings that fold into each other are one fault. A heading has nothing under it just when what it promises, such as that every basket is in the shade, is true. (`topics.stet`)
- **By awning, each fault goes under just one of the market's awnings, and an awning is ready just when nothing is wrong with it.** That is, it's hinged and covers its post, every basket with its color is shaded, and folded, it misses the track, the lampposts and the other flaps, and its flap misses the other fixed parts. Which colors a basket has, which of two awnings lists a shared fault, the order of the lines and the count in "Shares 1 problem" are only tested. (`checklist.stet`)
- **A run ends as cleared just when the train wasn't stopped and the plan has no fault.** Whether the train has to stop, and for which awning, is only tested. The outcome is proved to name the awning that was found. (`outcome.stet`)
- **Recording a clear takes a plan for that market with no fault.** That's proved of `note_cleared`. Five other places may save: those for a hint, a plan, the last market, the sound and the choice of list. That none of them records a clear is only tested. (`progress.stet`, `app.stet`)
- **A hint is one step.** It gives an awning the solution's place and turn and no hinge, or, if it has those already, just the solution's hinge. Which awning gets the hint, and that there is one, are only tested. (`hints.stet`)
- **A numbered market has a solution with no fault.** That's checked by the inspection each time that one is laid out, and what's proved is that none is returned unless it passed. That every number gets one is only tested. (`branch/builder.stet`)
- **The tallies add up.** After any run of hints and clears, a market counts as cleared just when it had a clear, and as without hints just when it had a clear with no hint before it. It counts once, in its own size's tally. That each hint and each clear is recorded, against the right market, is only tested. (`branch/ledger.stet`)
- **No uncleared number is skipped.** The number that's suggested is the lowest uncleared one of the size, and the next market is the nearest uncleared one on, going round. One is always found, unless all 9999 are cleared. (`branch/ledger.stet`)

## What's only tested

The proofs stop at plain values, so these are left to tests.

- That the page gives the proved functions the plan that's on the board, draws a row and a mark for each fault that they return, words it rightly, and shows the verdict that they reach. The rows and the number of marks are compared with the inspection on 26 plans, two of them with over thirty faults. On the same plans, the list by awning is compared with the list by problem and the rims that are drawn.
- That the choice of list is remembered and changes nothing else, and that a selected awning's heading comes into view while the page stays still.
- That the board picks out the line that's pointed at, tapped or reached by Tab, wherever the mouse rests.
- That the board stays still while the plan changes, in seven windows and with both lists. Page tests have no scroll bars, so it was checked by hand that none comes or goes and resizes the board.
- That plans, hints, clears and the last market are saved rightly, and that changing the plan, even in another tab, calls the train off.
- Where the train stops, for which awning, and that it stops just when one is in its way. That uses floats, as does all the drawing.
- The tables that the claims take as given: that each cloth's panels are convex, and that the 24 directions are evenly spaced.
- That a drag or a key makes the plan that the player meant, and that a press picks up an awning where it's drawn.
- That a press may wobble by 8 pixels in a run and after a clear, and that a drag of one step works otherwise. Page tests have a mouse and a finger. A stylus was tried by hand, and only emulated.
- That a stray click or tap does nothing for that second, whatever has scrolled to the button's place, and that nothing else is held up.
- That a handle works just when it's in sight, that none hides a post, and when the dashed outline shows. No test reads the screen's pixels. They go by what's on top at a point, by classes and by the style sheets' colors, as does the test that a collision is unlike any stripes.
- That the board, the toolbar and Send the train fit a sideways phone, at 18 sizes from 667 by 375 to 932 by 430. On an upright one, that the nine stops fit and the verdict is clear of the board.
- That Undo and Redo are kept until another tab changes the plan that's on the board.
- That no plan overflows. Random plans are drawn from all that a player can reach, for the eight markets and for random numbered ones.
- That every market can be solved, that hints lead to a solution, and that a hint changes just a hinge only when that awning collides or is badly rigged.
- That every numbered market is as described above, and is the same as it always was. `stet test` checks numbers 1 to 100 and 9900 to 9999 of each size, and slow/every_market.sh checks them all. Both judge by the game's own rules, and compare with saved fingerprints.
- Links, the address, the number's field, and that the page shows the tallies and the suggested numbers. No test makes the browser refuse to copy a link.

The inspection is also compared with a plain model in floats, both ways, for every kind of fault.

A saved plan is checked as it's loaded, and passed over if its size or one of its numbers doesn't fit. That costs none of the other plans, and no cleared market.

The ledger, which records the numbered markets' hints and clears, is saved apart from the plans, and is taken on trust too. An entry that can't be read costs only itself, and its market is taken to have had a hint, if that can be made out. A hint is remembered only as well as the browser keeps it. If storage is full, the page says that it couldn't save, and a reload then forgets the hint. The browser's 5 MB has room for the plans of some 10,000 numbered markets.

The slowest numbered market to lay out is Packed 696. It opened in a third of a second in desktop Chromium. That was measured by hand, and not on a phone.

No test listens to the sound.

## The code

It's all in site/src.

| Where | What |
|-|-|
| geometry/ | Exact half-planes, convex regions and their unions, and their outlines for drawing |
| rules/ | Cloths, hinges, folding, the inspection and the eight markets |
| branch/ | Numbered markets: their names, how they're laid out, and the ledger of hints and clears |
| gesture, hints, timetable, outcome, topics, checklist, crowd, stalls, names, stop | Plain functions that the page is built on |
| game, ride, spotlight, progress, link | The state: the plan, the train's run, the fault that's picked out, what's saved and the address |
| picture/ | The SVG |
| app, board, toolbar, report, foot, dispatch, stray, branch_line, help, keys, sound | The page and its controls |

A numbered market is laid out afresh whenever it's opened. So a change to branch/builder, draft or sites, to the list of cloths, or to the rules can change markets that people have shared. The fingerprints are there to catch that, and mustn't be rewritten.

The page uses Stet's look, icons, dialog, toasts, tooltips, shortcuts and extra/undo. It leaves out three parts that might seem to fit. extra/zoomable pans by dragging, which here moves cloth and draws hinges. A toast would come and go by itself, but the train's verdict has to last just as long as the plan that it's about, and "There's no such market." until another is chosen. Tabs take the arrow keys, which nudge awnings, so the markets and the choice of list are plain buttons.
