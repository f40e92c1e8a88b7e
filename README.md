# Where to Draw the Cutoff

This page is for a risk committee that has been told that a fraud score is highly accurate, and needs to see what that means. You set how the score falls for honest and fraudulent applicants, how rare fraud is, and two cutoffs that divide the applications into accept, review and decline. The page shows the catches, false alarms, workload and cost. It also recommends the cheapest cutoffs that your staff can handle, and flags score ranges that mislead.

## Try it
The page is written in Stet, and has no server. Run this in the project's folder, and open http://127.0.0.1:8080.

    stet run --watch

1. **Read the opening figures.** A month has 100,000 applications, and 1 in 100 is a fraud. The score is "97.7% accurate", and yet 85.4% of its alarms are honest people. Reviewing scores 52–59 and declining 60–99 catches 886 frauds, and costs $717,675 a month.
2. **Take the advice,** which is below the chart. It's to review 53–70 and decline 71–99. Press "Use these cutoffs", and the cost falls to $467,200, with 4,796 reviews for a staff that can do 4,800.
3. **Judge a real score.** Press Undo, to get the opening cutoffs back. Paste this back-test into the box below the table, and press "Use this back-test".

   ```
   From,To,Honest,Fraud
   0,49,9000,20
   50,99,800,180
   ```

   This score is "90.9% accurate", and your cutoffs cost $2,315,425. The advice is now to review 74–99 and decline nobody, for $1,446,750. The page cautions that both figures assume an even spread of cases in the band 50–99.

Then press "Back to drawn curves", drag a curve or a cutoff, or make fraud rarer, and watch the figures follow.

## What's proved and what's only tested
`stet prove` proves the claims, and `stet test` runs the tests, some of them in Chromium. The proofs hold for every scenario that the page can hold, with drawn curves or a back-test. The files named here are in site/src, and SPEC.md's three rules come first.

- **The month's table** is proved to show, in each row, the cases whose scores get that decision. The rows add up to the All row, which totals the applications (promises.stet). The Scores and Cost cells are only tested.
- **The recommended cutoffs** are proved to fit the review capacity. No pair of whole scores that fits costs less, and ties are broken as the rules say (cheapest.stet). The advice's words, its caution about few frauds and its marks on the chart are only tested.
- **Fraud's rarity** is proved to change neither shape: at any rate, each group's count below every cutoff is within half a case of its curve's share (promises.stet). The rate's slider and field change only the rate, and no step in the history changes both the rate and something else (assumptions.stet, app.stet). It's only tested that the rate is the one you entered, and that the chart's curves stay still.
- **The table per 1,000** is proved to add up to exactly 1,000, with every figure less than one off, and to be the closest rounding that does (promises.stet, rounding.stet). Its switch adds, undoes and redoes no step (outcome_table.stet). Its ties, its Scores cells, the month's costs that it starts from and the switch's other rules are only tested.
- **An accepted paste** is proved to be taken whole, to cover each score once and to leave neither group empty (backtest_text.stet, backtest.stet). It changes nothing else, and no control changes the humps behind it (backtest_box.stet, entry.stet). Reading a line's numbers, accepting good text and refusing bad text are only tested.
- **A back-test's counts** are proved to keep its shares at every band's edge, and its own rate is proved to be rounded and limited as the rules say (promises.stet, backtest.stet). The bands found to be split are just those whose scores don't all get the same decision (cutoffs.stet). Showing all that, and "Use its rate", are only tested.
- **The advice's savings** are proved true. That covers its comparison with your cutoffs, and any statement that more staff would save nothing. The reviewers named in "Staff is the limit" are the fewest who save that much, and no staff saves more (savings.stet). Putting that into words is only tested.
- **A flag** is proved never to split a band. In a "Mostly honest" range, fraud's curve is the taller throughout and most cases are honest. In a "Runs backwards" range, the lower part has the greater share of fraud (misleading.stet). That every misleading range is flagged, and no slight one, is only tested, against a slow model. So are its ends and the figures in its words.
- **A drag or an arrow key** on the chart is proved to change only its own hump or cutoff, except that a cutoff pushes the other as far as it must (handles.stet). A slid rate or second hump is proved to be within its limits (assumptions.stet, thumbs.stet). What a press takes, where a drag ends up and how a slide ends are only tested, with an emulated finger for touch.
- **Working out** the counts, the table's rows and the cheapest cutoffs is proved always to finish with an answer, and looking for flags can't panic. Some ranges in the drawing and the cutoffs' slider are checked at run time, and `stet check -v` lists them.
- **The screen is only tested.** No proof says what's drawn, or that the figures come from the scenario that you see. Tests compare the page with figures that were worked out separately, and with a plain model of its history. They also cover the accuracy, the charts, typed entries, undo, saving and the layout.
- **A drawn curve's bell shape is only tested,** since the proofs start from its share at each score, in billionths. In the tests, each count below a cutoff is within 0.505 of a case of the formula's.

Stet's pages are experimental, and the proofs about controls rely on its model of a page.

## The rules

### Scores and costs
- Scores are whole numbers from 0 to 99, and higher is more suspicious. Scores on another scale must be converted first. A score that equals a cutoff gets the stricter decision.
- Each drawn curve is one or two bell-shaped humps. The counts are expected values in whole cases, and not a random sample.
- "Accurate" means the area under the curve of catches against false alarms.
- A review always finds the truth. So a fraud that's reviewed or declined is a catch, and an honest applicant who is reviewed or declined is a false alarm.
- The cost is that of the accepted frauds, the declined honest customers and the reviews. Idle reviewers cost nothing.

### Limits
No control goes past these limits. A field refuses a number outside them, and the scenario stays as it was.

| Setting | Limits |
|-|-|
| Applications a month | 1 to 10,000,000 |
| Fraud rate | 0.01% to 50%, in steps of 0.01% |
| Reviewers | 0 to 10,000 |
| Monthly cases each | 1 to 100,000 |
| Each cost | 0 to 1,000,000 whole dollars, which may be typed as "$3,000" |
| A second hump | 0% to 50% of its group |
| A hump's spread | 2.0 to 30.0 scores |
| A cutoff | 0 to 100, which is above every score |

### The advice
- The advice follows the whole cases, so that it agrees with the table. The score chart marks it with dashed lines, and labels a cutoff of 100 "none".
- Among equally cheap cutoffs, it has the fewest reviews, then the highest review cutoff, and then the highest decline cutoff.
- With only a handful of frauds, it fits their rounding: 77 applications get cutoffs that "cost $0". So whenever the month has fewer than 50, with drawn curves or a back-test, it says how many, and that its cutoffs and cost are rough. That changes no figure and no advice.

### Ranges that mislead
Each kind is looked for in the smooth curves, and is flagged only if the whole cases show it too. Its percentages get as many decimals as it takes to show the difference.
- **Mostly honest** is a longest run of scores at each of which fraud's curve is the taller one, but an applicant is more likely honest. It's too slight to flag if it holds under 1% of the fraud curve.
- **Runs backwards** is a dent in the curve of catches against false alarms, where lower scores are more often fraud than higher ones. A string pulled tight over that curve bridges each dent. The range is the scores under one bridge, split where the dent is deepest. It's too slight to flag if the triangle from its two ends to that point covers under 0.05% of the chart.
- With a back-test, flags are looked for band by band in its own counts, so none splits a band. Each says how many of the back-test's own frauds lie in its range.

### Per 1,000 applications
- The table's switch changes only the table and its note. Everything else stays monthly, including the warning that the staff can't do the reviews. It's no step to undo, and the page opens and reloads on the month.
- A figure's exact value is the month's, times 1,000, divided by the month's applications, however few those are. Each is shown in whole people or dollars, less than one from that value. So a 0 may hide a rare case, and may stand beside a cost.
- The table still adds up, across and down, to 1,000 applications. Of the roundings that add up, it shows the one whose errors, totals included, come to the least. That's the nearest for every figure whenever those add up.
- The costs are rounded separately, and add up to the All row in the same way. So $333.33 and $333.33 show as $333, $334 and $667.
- Among equally close roundings, frauds and costs go up before the honest do, and a stricter decision's before a milder one's.

### Pasting a back-test
- Each line is a band: lowest score, highest score, honest count, fraud count. Bands come in any order and any widths, and cover each score from 0 to 99 once. Counts are whole, from 0 to 100,000,000, and each group needs at least one case.
- Tabs or commas separate the fields. On a line with tabs, a count may have thousands commas, in groups of three. Blank lines, spaces around fields and tabs at either end of a line are ignored.
- A first nonblank line with no digits is a heading. It isn't read, so under `From,To,Fraud,Honest`, the third field is still the honest count.
- A paste is taken whole or not at all, and changes nothing but the two shapes. A refusal keeps the text. It names the first bad line, counting every line, or else the lowest score that's missing or covered twice, or else the empty group.
- The box offers the back-test in use, in order and with commas. It keeps its text when you go back to drawn curves.

### Using a back-test
- It gives both shapes. The humps are kept behind it, and can't be changed until "Back to drawn curves".
- At any rate and volume, each group's count below every band's edge is less than one case from the back-test's share. So at its own totals you get back its very counts, though above 10,000 cases the rate's steps can't always give those totals exactly.
- Each band's cases are spread evenly over its scores. So the advice names each band that its cutoffs split, and a caution under the table does the same for the cutoffs in use, for a month or per 1,000. Each names a band once, in order, and changes no figure. Wide bands can also lower the accuracy, since they hide how the score ranks the cases inside each: the same cases can be "92.9% accurate" in ten bands and "89.6% accurate" in three.
- Its own fraud rate is shown to the nearest 0.01%, halves up. "Use its rate" enters that rounded rate, and is off if that is outside 0.01% to 50%.

### Dragging, sliding and keys
- A press takes the grip or the peak's ring that shows under it, by mouse or by finger, and a ring is drawn over a grip. Anywhere else it takes a peak or a cutoff's line that's near, or else the curve that it's on.
- A sideways drag keeps a curve's height, so that the peak stays under the pointer. Near either end of the scale that widens the curve.
- The arrow keys move peaks and cutoffs too. Left and Right keep a peak's spread. Up and Down change it, in tenths with Shift.
- A drag on the chart or a slide on a slider ends in one of these ways. One that's finished is one step to undo, and whatever was entered in the middle of it counts as if it had come before. One that's dropped goes at once, and is no step.

| What happens | A drag | A slide |
|-|-|-|
| You let go | Finished | Finished, for both cutoffs' thumbs at once, since they're one slider |
| The touch is cancelled | Dropped | Dropped |
| The touch becomes a scroll | Dropped | Dropped, unless the browser goes on moving the thumb |
| Escape | Dropped | Goes on |
| Undo or Redo | Dropped | First finished where it is |
| A paste is taken | Dropped for a curve, but not a cutoff | Dropped for a second hump, but no other |

### Undo and saving
- Pasting a back-test and going back to drawn curves are each one step to undo.
- Once no finger or button is down, the scenario on the screen is the one that's saved, unless the page says "Not saved".
- A scenario lasts for its tab, and a new tab starts over. A reload keeps it, with both a back-test and the humps behind it, but not what there was to undo.

### Layout
- The score chart and the four figures open in sight at 1280 by 720. The advice, the table and the back-test's box follow, in that order.
- The cutoffs' thumbs sit on their lines, and no flag's mark cuts a word.
- The table fits a phone, and scrolls sideways if its figures are too long.

## For its next programmer
A `Scenario` (scenario.stet) is all that a user sets, and each control changes it by an `Entry` (entry.stet). session.stet keeps its history, and works out what the views show. A drag's rules are in handles.stet and pressing.stet, and a slide's in thumbs.stet and sliding.stet. Each file's tests are beside it, and they share helpers.tests, gestures.tests and timeline.tests.

Of Stet's parts, the page uses the look, data_table, range_slider, shortcuts, toasts, icons and undo. It leaves out tooltips, since a committee at a projector needs the explanations in sight. The table's switch is the look's `segmented` buttons, and not tabs, since there's just one table. The back-test's box is a plain textarea, since code_view's `CodeField` takes over the Tab key, which here should lead to the button. Its lines aren't read by data_table's clipboard_text, which knows only tabs. There's no part for charts, so they are SVG. The scenario is saved with plain `Storage`, since with a `storage.slot` the compiler refuses the claims about the rate's controls.
