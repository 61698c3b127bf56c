# Reviews

## 2027-01-09, of 690f077

I played the released page in Chromium, with its mouse, keys and emulated touch, but on no real phone. Places are in steps of the board's 72 by 48 grid.

### Bugs

**1. On an upright phone or tablet, By awning, a dragged awning jumps away from the finger.**

- Input: with nothing saved, open First Train at 820 by 1180. Choose By awning, and scroll to the foot of the page, where the whole board and the whole list are in sight. Drag the blue skirt from (34, 38) to (38, 31), over its baskets. Wobble the finger sideways by a pixel a few times, and let go.
- Right: the page stays still, and the skirt stays under the finger, with its baskets shaded. That's what happens By problem, or with the page scrolled to the top.
- Seen: once the skirt shades its baskets, the page jumps by 30 pixels at every wobble, and the skirt flips between (38, 31) and (38, 28). Where it's left depends on the last wobble. At (38, 28) it's off its post, the beans and mangoes are in the sun, and that plan is saved.
- The jump is 6 steps at 390 by 844, and 5 at 412 by 915 and 430 by 932. It also happens at 768 by 1024, and with a mouse at 860 by 1000.

**2. Tab marks the wrong problem on the board while the mouse rests on the list.**

- Input: with nothing saved, open Packed 9999 at 1366 by 768. Click the middle of By awning, and leave the mouse there. Press Tab 17 times, pausing a moment after each, to reach "The green skirt needs a hinge across it."
- Right: the green skirt is picked out, as it is with the mouse elsewhere. TICKET.md and README.md both say that reaching a line with Tab finds it on the board.
- Seen: the blue sail's beans are picked out, and stay so, though the focus ring is on the green skirt's line and the mouse hasn't moved. The 23rd Tab reaches "onions" and picks out the blue sail. The 25th reaches "The purple boot hits lamppost G." and picks out nothing. The 34th reaches the teal arrow's hinge and picks out the orange zigzag.
- It also happens at 1366 by 657 and 1920 by 950, and By problem, at the 22nd Tab.

### For the owner to decide

- **Start over can lose a plan for good.** It doesn't ask first, and after a reload Undo can't bring the plan back. README.md says that Undo doesn't outlast a reload or a change of market.
- **Undo keeps only the last 1,000 steps,** and each nudge is one. After 1,010, the first ten couldn't be undone. README.md gives no limit.
- **With storage full, a reload forgets a hint,** so a later clear would count as without hints. The page does say that it couldn't save, and README.md names this gap.
- **A save that's cut short loses every plan and the cleared marks of the eight, with no message.** I cut its last three characters by hand, which a browser is unlikely to do. The old text is kept in storage, but the page doesn't offer it.
- **In a short, narrow window, T leaves the verdict out of sight.** At 880 by 490 or 853 by 490, from the top of the page, it's below the window when the train stops. Clicking Send the train shows it.
- **At 568 by 320, one line of a Packed market's list is in sight,** and the page scrolls. That's smaller than the phones that README.md says were tested.

### What else I tried, and found right

- 13,440 checks during random play, over 192 visits to the eight markets and to numbered ones, against a separate model in exact fractions. (Its track used floats, and allowed the 4.95 to 5 steps that README.md gives.) The lines, the number of marks, each heading's count, "Ready for the train." and the verdict always agreed, and nothing panicked. Over 3,000 had a problem that two awnings share. Hint solved every market.
- The selected heading comes into view, with the page still, at 14 window sizes from 667 by 300 to 1920 by 950. The exception is the last heading in a desktop window only 400 high.
- Keys and the right button during a drag, letting go off the board, Caps Lock, and double clicks on headings.
- Links with capitals, forty leading zeros, signs, bad escapes, huge numbers and two markets.
- A hint taken in another tab, and coming Back to the page after another tab has cleared a market.

## 2027-01-09, a second look, of 314b498

The code is the same as above, so those two bugs are still there. I looked where that review didn't, again at the released page in Chromium. Touch, the stylus, high contrast and the slow processor were all emulated.

### Bug

**1. After a clear, a stylus's tap that wobbles moves an awning, and the verdict goes.**

- Input: with nothing saved, open First Train at 390 by 844. Press Hint four times, send the train, and let it clear the market. The page says "Click or tap the board to adjust your plan." Tap the blue skirt at (38, 35) with a stylus, which slips 3 pixels to the right before it lifts.
- Right: the handles come back, and the plan and the verdict stay. README.md says so, and that the tap "may wobble by up to 8 pixels". The same tap by a finger does that.
- Seen: the skirt moves from (38, 31) to (39, 31), the guavas are in the sun, and that plan is saved. The verdict goes, and Next market with it. Undo brings back the plan but not the verdict. The market stays cleared.
- It also happens at 412 by 915, and with a slip of 6 pixels at 820 by 1180 and 1180 by 820. A mouse's click that slips does the same.

### For the owner to decide

- **While the train runs, a finger's tap gets no allowance for wobble.** In First Train, solved, at 390 by 844 or 667 by 375, a tap on the blue skirt that slips 3 pixels moves it and calls the train off.
- **On an upright phone, Skip ahead may not be where Send the train was.** In First Train, solved, at 390 by 844, scroll to the foot of the page and tap Send the train. The page jumps 140 pixels. A second tap at the same place, half a second later, presses Nudge down, which spoils the plan and calls the train off. A quick double tap does no harm.
- **The market that reopens is the last one opened, and not the last one played.** Open Lamplighter, open a link to Busy 4217 in another tab, and close that. Solve Lamplighter and reload, and the page is at Busy 4217. No plan is lost.
- **Some collisions show no checks,** though README.md says that a collision is marked with them. One with a lamppost has only a red ring, like a post that isn't covered, as with all six at the start of Packed 9999. And a flap can hit the track beyond the board's edge, where its checks are out of sight. In The Slant, solved, give the red swallow a hinge through (6, 24) and (3, 28).
- **In high contrast (forced colors), a cleared stop looks like any other.** With a dark theme, the open stop's number is black on near black. By awning, the headings lose their colors.
- **A slow phone may take over a second to open a market,** which was the Branch line ticket's limit. Packed 696, the slowest, took 0.4 seconds here, 1.8 with the processor slowed four times, and 2.6 at six times. README.md says that no phone was measured.
- **Large text doesn't fit a sideways phone.** With the browser's font at 24 pixels, at 667 by 375, most of Start over is outside the window, and By awning is cut off.
- **The letter keys may need a Latin layout.** The R key, sent as a Russian keyboard sends it, did nothing. The toolbar still has every command.

### What else I tried, and found right

- All 29,997 numbered markets, laid out by the page's JavaScript (`stet test --js`), have the fingerprints in slow/every_market.sh, which checks only native code.
- The drawing, on 8,000 random plans in 20 markets. Each corner of a drawn flap had its mirror image on the dashed outline, and each hem enclosed the same area as its cloth. Nothing panicked.
- Saves of up to 9,000 plans and clears, or 4.5 MB. The tally was right, the page opened in under a second, and a nudge took 0.15 seconds at most.
- With storage blocked altogether, a market can be played and cleared, its hint counts, and the page says that it couldn't save.
- Double clicks on Send the train and on each dialog's Close, and quick double taps on Open market. None pressed what lay beneath, even where that was Hint or another stop.
- The keys, after the focused button is disabled or removed, after each dialog, and from the Folded switch. Enter held down on Send the train.
- Turning the phone during a drag, lifting a finger off the board's edge, and odd text in the number's field.
