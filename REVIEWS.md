# Reviews

Bugs 1 to 3 are fixed, and the owner has settled the questions of both reviews. README.md has the rules as they now stand.

## 2027-01-09, at 550d3ca
Two bugs, both in the controls. No figure was wrong for the scenario on the screen.

### Bugs
**1. When the cutoffs meet, the review cutoff's grip drags the decline cutoff.**
- Input: open the page at 1280 by 720. Drag the yellow grip from 52 to 60, where the purple one is, and let go. Press the middle of the yellow grip again, and drag it back to 52.
- Right answer: Accept 0–51, Review 52–59, Decline 60–99, at $717,675. README.md says that a drag changes only its own cutoff, and pushes the other no further than it must.
- What it did: Accept 0–51, Review none, Decline 52–99, at $1,835,700. The decline cutoff moved, and pushed the review cutoff along.
- It also happens with the cutoffs one score apart, or two on a phone 390 px wide, and after taking advice that has no reviews. The grip's left edge works, as does the slider below the chart.

**2. A slide whose touch is cancelled stays on the screen, but isn't saved and Undo stays off.**
- Input: open the page on a touch screen. Slide "How common fraud is" from 1 in 100 to 1 in 10, and have the system cancel the touch before the finger lifts (sent here as Chromium's `touchCancel`). Wait, and reload.
- Right answer: either the slide is dropped at once, as a cancelled drag on the chart is, or it counts. README.md says that a whole slide is one step to undo, and that a reload keeps the scenario.
- What it did: it went on showing 1 in 10 and $3,276,925, with Undo disabled and no "Not saved" warning. The reload gave 1 in 100 and $717,675.
- The cutoffs' slider and a second hump's are left unsaved in the same way.

### For the owner to decide
Each of these was seen. README.md allows it or names the gap, but it could hurt a user.
- **With few frauds, the advice fits their rounding, and the page doesn't say so.** At 0.01% and 4,999 applications there are 0 frauds, so it advises accepting everyone, for "$0 a month". At 5,000 it advises reviewing 66–99. Per 1,000, this passes into a comparison of products: the opening score's advice costs $0 at 77 applications, and $4,672 at 100,000. Those first cutoffs cost $12,905 at 100,000. Should the page warn?
- **A small month can hide a back-test's flag.** Paste `0,19,1000,100`, `20,49,8000,20` and `50,99,800,680`. "Runs backwards: 0–49" rests on 120 of its own frauds, but vanishes at 300 applications. Should the back-test's own counts be enough?
- **Per 1,000, moving a cutoff can change the All row's frauds.** Set 0.06%, and decline nobody. All has 1 fraud when reviews start at 52, and 0 when they start at 53. The month has 60 in both. Should the All row always be its nearest?
- **A heading is never read.** Under `From,To,Fraud,Honest`, the lines `0,49,20,9000` and `50,99,180,800` are taken with the groups swapped, as "9.1% accurate" and "98% fraud". Should that be refused?
- **Undo can wipe unsent text from the back-test's box.** Paste a back-test, type another without using it, press "Back to drawn curves", and then Undo. The first replaces the typed one, and Ctrl+Z in the box doesn't bring it back. Also, a reload after "Back to drawn curves" loses the back-test itself. Should either be kept?
- **Two dents under one straight string are one flag.** At 50%, paste `0,24,100,30`, `25,49,100,10`, `50,74,100,30` and `75,99,100,10`. It flags 0–99 and calls 25–99 safer than 0–24, though 50–74 is just as risky. It takes an exact tie. Should they be two flags?

### What was tried
All of it was on the built page, in Chromium.
- About 1,100 random scenarios, up to every limit and half with a pasted back-test, against a separate model in exact fractions: both tables, the four figures, the advice, the staffing, the accuracy and the flags. Only the extent of a backwards range differed: six times with back-tests of tiny counts, which tie as above, and once by one score in a far tail.
- About 1,700 random drags, slides, entries, pastes, undos, redos and reloads, checking the figures and the history after each.
- Odd numbers in the fields, in three browser languages. Pastes with a byte-order mark, quotes, a totals line, an empty cell and 20,000 lines. Replacing a back-test and getting it back. Both cutoffs at each end, touch, and windows from 360 to 1920 px wide.
- The largest scenario, with 100 bands and per 1,000, took about 35 ms for each step of a slider.

## 2027-01-09, at f09121b
A second look, at what the review above left out. One more bug, again in the controls, and no wrong figure or chart. The code is unchanged, so bugs 1 and 2 are still open.

### Bugs
**3. Beside a tall peak, the decline cutoff's grip drags the curve.**
- Input: open the page at 1280 by 720. Click the fraud peak and press Up four times, for a spread of 10. Drag the purple grip from 60 to 64, and let go. Press the middle of that grip again, which is in plain sight to the left of the peak's ring, and drag it back to 60.
- Right answer: Decline 60–99 at $615,275, with the score still "98.5% accurate". The press was on the cutoff's grip, and README.md says that a drag of a cutoff changes only the cutoffs.
- What it did: the cutoff stayed at 64, and the fraud curve moved from 66 to 62. The score became "97.2% accurate", the cost $625,025, and the advice's cost went from $373,575 to $582,575.
- It also happens with spreads of 8 and 4, and by touch on a phone 390 px wide, with the cutoff at 62. Unlike bug 1, the cutoffs are far apart. The grip's left edge works, and Undo puts the curve back.

### For the owner to decide
Each of these was seen. Nothing rules it out, but it could hurt a user.
- **Wide bands lower the accuracy, and the page doesn't say so.** TICKET.md's back-test A is "92.9% accurate". The same cases in two bands, `0,49,94700,440` and `50,99,4300,1560`, are "86.8% accurate". A committee could take that for proof that the score was oversold. Should the headline say that it depends on the bands?
- **Nothing says that your own cutoffs split a band.** Paste `0,39,91500,340`, `40,69,6400,420` and `70,99,1100,1240`, and set 100 reviewers. The advice splits no band, so there's no caveat, and it saves "$1,015,725". But that's against cutoffs of 52 and 60, whose cost assumes an even spread in 40–69. These are A's cases, and with A's ten bands those cutoffs cost $1,316,400, not $1,648,975. Should the table have the caveat too?
- **Three fields refuse without giving their limits.** 20,000,000 applications, 20,000 reviewers or 0 cases each gets only "This isn't valid." The sentences for them in scenario.stet, such as "Enter a whole number from 1 to 10,000,000.", aren't shown. The advice can lead there: at 10,000,000 applications and 50 cases each, it names 15,895 reviewers, which the field refuses. Should they say why, as the rate and the costs do?
- **"Runs backwards" can cover scores that run the right way.** Set "Unusual honest people" to 5%. It flags 60–99 and says "The higher scores are the safer ones", while the strip above the mark rises from 12.5% fraud at 60 to 77% at 74. That follows README.md's rule. Should the words say that only the two parts are compared?
- **Scrolling by touch can change the scenario.** On a phone, swipe up from the right end of the rate's slider. The page scrolls, and the rate goes from 1% to 15%, with Undo out of sight. The cutoffs' slider, which is as wide as the chart, does the same. So does a bare slider in Chromium, and the touch was emulated. Should a scroll leave them alone?

### What was tried
All of it was on the built page, in Chromium.
- The drawings, in 371 random scenarios, nearly half with a back-test, against a separate model: both curves, the true size, the curve of catches and its dots, and the strip. The hundred dots, the advice's marks and the bands that it names were checked against the table and the advice. None differed.
- 440 random slides, taps and swipes on the sliders, by mouse and by touch. What was saved always matched the screen. Also the cutoffs' slider by keyboard, at both ends and where the thumbs meet.
- Leaving the page and coming Back, with and without the browser's cache, the link to the back-test's box, a second tab opened from the first, a reload in mid-drag, and storage that's really full.
- The Tab order, the undo keys in and out of fields and on a Russian layout, a half-typed field followed by a drag or a button, and drags with text selected or a second button down.
- Pastes with semicolons, other thousands marks, percentages, huge counts and the same bands twice. Dark mode, forced colors, print styles and enlarged text.
