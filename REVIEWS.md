# Reviews

## 2027-01-09, after "Ride it again, tighter" (7f6815b)

I found no fault in the rules, the hints, the reviews or the scores, and two small wrong statements on the page.

### What I tried

All of it was on the built page, in Chromium.

- 288 rides, on the twelve rounds and 252 jams, at usual and tighter deadlines, against a model and a search written afresh in JavaScript. Every position, hint's finish, par, review mark, shared link, kept ride, Best and Rewind agreed. The slowest jam took under 3 seconds to open, and so did the slowest hint and review.
- Odd addresses: the largest and smallest jam numbers, tightness at and past its limit, huge, signed, repeated or badly escaped numbers, and a ride of 5,000 moves.
- Double clicks and double taps on Review, Close, "Ride from here", "Try again", Rewind and "Tighter", at seven window sizes, and Enter held on Wait.
- Back and Forward between tightnesses, Back to a page that the browser had put aside, two tabs, scores that were cut short, a browser that can't save, and a tighter win's card down to 320x320.

### Bugs

1. **Round 12's tip is false on tighter deadlines.** Open `?round=12&tighter=2`, where "Tighter" leads from round 12. One move is spare there (par is 34, and the last deadline is 35), and none at `tighter=3`, so the tip shouldn't promise three. At both it says "Twelve crossings, and three moves to spare."
2. **Yesterday's jam is opened as "Today's jam".** Open `?jam=20270109` just before midnight on that day, ride `....>>^>^^.v>>>>>>^.v<.vv>vvvv`, and click "Tighter" after midnight. The caption should be "Daily jam, tighter by 2", since README.md gives "Today's jam" only "on that day". It's "Today's jam, tighter by 2", while "Today's jam" in Rounds opens 20270110.

### For the owner to decide

Each of these looks deliberate, and I saw each happen.

- **"Ride from here" can wipe a whole ride while it's being judged.** The review shows the start until then, which takes a second or two in some jams. At `?jam=20270280`, ride `...v<<<<<...<v.^`, press V, and click it during "Reading the traffic…". All 16 moves go, and Undo can't bring them back, as it can after a restart. Should the button wait for the judging, or for a step?
- **Leaving the page ends a restart's offer, even without a reload.** In round 1, ride `..>`, press R, go to another site and come Back. Z brings nothing back. README.md names only a move, a reload and another round as ending the offer.
- **"Ride again" on an old card clears another tab's kept ride.** Deliver round 1 in one tab, ride `..>` in a second, and click "Ride again" in the first. Nothing is kept for round 1 after that, though the first tab had no unfinished ride to clear.
- **A browser that can't save loses rides without a word.** With its storage full, ride `..>` in round 1, choose round 2 and go Back. Moves is 0, and the page never said that rides weren't being kept.
- **"Tighter" goes without a word at a round's limit.** Win `?round=12&tighter=2`, and the card has no "Tighter" and doesn't say why, though the ticket offers it on every delivered ride. The limit follows from the brief. But `tighter=3` can still be won, and only a typed address leads there.

## 2027-01-09, a second look at the same code (fe145cd)

I found one small bug, which shows only with high-contrast colors. No code has changed since the review above, so its two bugs stand.

### What I tried

I looked where that review didn't. The page was tried only in Chromium, with the devices and settings emulated.

- Every jam that "Random jam" can give, and every day's from 2027 to 2036: 93,653 in all, made by the same code built as a command. Each was found, and no two were alike. A search from the start always gave par. None had a dead end, a merge outside a crossing, a doorway with two ways in, or a way off the edge without a tunnel. I then timed the hardest on the page.
- About 2,500 random keys, clicks, taps, links, Backs and Forwards, mostly without waiting for the page. At about 500 stops, the address, caption, Moves, card, Best and kept ride agreed, and nothing overlapped or panicked.
- Storage that's blocked outright, copying a link on plain HTTP, scores and sound after Back wakes an old page, Caps Lock and the browser's own shortcuts, and memory over 45 rides.
- Thai, Persian and Arabic browsers, time zones 25 hours apart, a light theme, reduced motion, high-contrast colors, larger text, short phones, and what a screen reader is given.

### Bugs

1. **With high-contrast colors, every result shows three stars.** Turn on forced colors, as Windows' contrast themes do (in Chromium's DevTools, emulate `forced-colors: active`). At `?round=2`, ride `vv>.v.^^.>.<..<..<<^`. That's 20 moves against a par of 16, so the card should show one star. It shows three identical full stars. In Rounds, every round but the open one shows three too, even if it has never been ridden, so a player can't tell which are done. The open round's name can't be read there: it's black on near black in a dark theme, and white on white in a light one.

### For the owner to decide

- **A few jams take many seconds to give a hint or a review.** At `?jam=68601`, H at the start takes 8 to 14 seconds, and the page's heap passes 200 MB. At `?jam=20281228`, ride `v^.v^.^vv..^` and press V. "Reading the traffic…" stays for 22 to 40 seconds, and for 80 with the processor slowed four times, to stand in for a phone. The shorter times are the release's build. About one jam in 350 needs over 25 times the usual search. Nothing shows progress, and "Ride from here" can wipe the ride all that while, as the review above says. Should such jams be left out, though that would change what their addresses open?
- **Larger text doesn't fit a narrow window.** README.md promises its layout only at the usual size. With the browser's font at 24 pixels and a window 390 wide, each order covers the end of the one before, so round 9's "✓ on move 18" reads "✓ on move 1". Undo and the buttons under it run off the side. At 820x700, the map shrinks to 217 pixels.
- **A short phone held upright has its riding buttons off the screen.** At 375x553, round 12 shows only the top of Up, and the squares to tap instead are 30 pixels wide. Scrolling to all of the buttons takes Moves out of sight. README.md promises no scrolling only in wide windows.
- **A screen reader gets nothing of the map.** It's one picture called "The streets", and the four riding buttons don't say which ways are open. The game can then be played only by hints, or by trying each way.
