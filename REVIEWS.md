# Reviews

## 2027-01-09, after "Ride it again, tighter" (7f6815b)

I found no fault in the rules, the hints, the reviews or the scores, and two small wrong statements on the page.

### What I tried

All of it was on the built page, in Chromium.

- 288 rides, on the twelve rounds and 252 jams, at usual and tighter deadlines, against a model and a search written afresh in JavaScript. Every position, hint's finish, par, review mark, shared link, kept ride, Best and Rewind agreed. The slowest jam took under 3 seconds to open, and so did the slowest hint and review.
- Odd addresses: the largest and smallest jam numbers, tightness at and past its limit, huge, signed, repeated or badly escaped numbers, and a ride of 5,000 moves.
- Double clicks and double taps on Review, Close, "Ride from here", "Try again", Rewind and "Tighter", at seven window sizes, and Enter held on Wait.
- Back and Forward between tightnesses, Back to a page that the browser had put aside, two tabs, scores that were cut short, a browser that can't save, and a tighter win's card down to 320x320.

### Bugs

1. **Round 12's tip is false on tighter deadlines.** Open `?round=12&tighter=2`, where "Tighter" leads from round 12. One move is spare there (par is 34, and the last deadline is 35), and none at `tighter=3`, so the tip shouldn't promise three. At both it says "Twelve crossings, and three moves to spare."
2. **Yesterday's jam is opened as "Today's jam".** Open `?jam=20270109` just before midnight on that day, ride `....>>^>^^.v>>>>>>^.v<.vv>vvvv`, and click "Tighter" after midnight. The caption should be "Daily jam, tighter by 2", since README.md gives "Today's jam" only "on that day". It's "Today's jam, tighter by 2", while "Today's jam" in Rounds opens 20270110.

### For the owner to decide

Each of these looks deliberate, and I saw each happen.

- **"Ride from here" can wipe a whole ride while it's being judged.** The review shows the start until then, which takes a second or two in some jams. At `?jam=20270280`, ride `...v<<<<<...<v.^`, press V, and click it during "Reading the traffic…". All 16 moves go, and Undo can't bring them back, as it can after a restart. Should the button wait for the judging, or for a step?
- **Leaving the page ends a restart's offer, even without a reload.** In round 1, ride `..>`, press R, go to another site and come Back. Z brings nothing back. README.md names only a move, a reload and another round as ending the offer.
- **"Ride again" on an old card clears another tab's kept ride.** Deliver round 1 in one tab, ride `..>` in a second, and click "Ride again" in the first. Nothing is kept for round 1 after that, though the first tab had no unfinished ride to clear.
- **A browser that can't save loses rides without a word.** With its storage full, ride `..>` in round 1, choose round 2 and go Back. Moves is 0, and the page never said that rides weren't being kept.
- **"Tighter" goes without a word at a round's limit.** Win `?round=12&tighter=2`, and the card has no "Tighter" and doesn't say why, though the ticket offers it on every delivered ride. The limit follows from the brief. But `tighter=3` can still be won, and only a typed address leads there.
