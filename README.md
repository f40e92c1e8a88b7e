# Where to Draw the Cutoff

A page for a risk committee that has been told that a fraud score is highly accurate. Drag the honest and fraudulent score curves, set how rare fraud is, and drag two cutoffs that divide the applications into accept, review and decline. The page shows the catches, false alarms, workload and cost, recommends the cheapest cutoffs that the staff can handle, and flags score ranges that mislead. The outcome table is for a month, or for every 1,000 applications. To judge a real score, paste its back-test in place of the drawn curves. The arrow keys move peaks and cutoffs too, and with Shift they change a spread in tenths. Escape drops a drag on the chart, though not on a slider.

    stet run --watch    # serves the page
    stet test           # runs the tests, some of them in Chromium
    stet prove          # proves the claims

It's written in Stet, whose pages are experimental, and it has no server.

## The model
- Scores are whole numbers from 0 to 99, and higher is more suspicious. Scores on another scale must be converted first. A score that equals a cutoff gets the stricter decision.
- Each drawn curve is one or two bell-shaped humps. The counts are expected values in whole cases, and not a random sample.
- A press takes the grip or the peak's ring that shows under it, by mouse or by finger, and a ring is drawn over a grip. Anywhere else it takes a peak or a cutoff's line that's near, or else the curve that it's on.
- A sideways drag keeps a curve's height, so that the peak stays under the pointer. Near either end of the scale that widens the curve. The arrow keys keep the spread.
- A review always finds the truth. So a fraud that's reviewed or declined is a catch, and an honest applicant who is reviewed or declined is a false alarm.
- The cost is that of the accepted frauds, the declined honest customers and the reviews. Idle reviewers cost nothing. Prices are whole dollars, and may be typed as "$3,000".
- The advice follows the whole cases, so that it agrees with the table. The score chart marks it with dashed lines, and labels a cutoff of 100 "none".
- With only a handful of frauds, the advice fits their rounding: 77 applications get cutoffs that "cost $0". So whenever the month has fewer than 50, with drawn curves or a back-test, the advice says how many, and that its cutoffs and cost are rough. That changes no figure and no advice.
- Among equally cheap cutoffs, the advice has the fewest reviews, then the highest review cutoff, and then the highest decline cutoff.
- "Accurate" means the area under the curve of catches against false alarms.
- A whole drag or slide is one step to undo, and whatever is entered in the middle of one counts as if it had come before it. A paste drops a peak's drag or a second hump's slide. Undo and Redo drop a drag, and first finish a slide where it is.
- A drag or slide whose touch is cancelled is dropped at once, and is no step to undo. So is a touch on a slider that becomes a scroll, unless the browser goes on moving the thumb. The cutoffs' two thumbs are one slider, so lifting a finger from either finishes the slide of both.
- Once no finger or button is down, the scenario on the screen is the one that's saved, unless the page says "Not saved".
- A scenario lasts for its tab. A reload keeps it, though not what there was to undo, and a new tab starts over.

A range of scores can mislead in two ways. Each is looked for in the smooth curves, and is flagged only if the whole cases show it too. Its percentages get as many decimals as it takes to show the difference.
- **Mostly honest** is a longest run of scores at each of which fraud's curve is the taller one, but an applicant is more likely honest. It's too slight to flag if it holds under 1% of the fraud curve.
- **Runs backwards** is a dent in the curve of catches against false alarms, where lower scores are more often fraud than higher ones. A string pulled tight over that curve bridges each dent. The range is the scores under one bridge, split where the dent is deepest. It's too slight to flag if the triangle from its two ends to that point covers under 0.05% of the chart.

## Per 1,000 applications
- A figure's exact value is the month's, times 1,000, divided by the month's applications, however few those are. Each is shown in whole people or dollars, less than one from that value. So a 0 may hide a rare case, and may stand beside a cost.
- The table still adds up, across and down, to 1,000 applications. Rounding each figure to its nearest would sometimes give 999 or 1,001, which SPEC.md rules out. So of the roundings that add up, it shows the one whose errors, totals included, come to the least. That's the nearest for every figure whenever those add up.
- The costs add up to the All row in the same way, so $333.33 and $333.33 show as $333, $334 and $667.
- Among equally close roundings, frauds and costs go up before the honest do, and a stricter decision's before a milder one's.
- The switch changes only the table and its note. Everything else stays monthly, including the warning that the staff can't do the reviews. It's no step to undo, and the page opens and reloads on the month.

## A back-test
Each line is a band: lowest score, highest score, honest count, fraud count.

    From,To,Honest,Fraud
    0,49,9000,20
    50,99,800,180

- Tabs or commas separate the fields. On a line with tabs, a count may have thousands commas, in groups of three. Blank lines, spaces around fields, tabs at either end of a line, and a first nonblank line with no digits are ignored.
- A heading isn't read, so it can't change the columns' order. Under `From,To,Fraud,Honest`, the third field is still the honest count.
- Bands come in any order and any widths, and cover each score from 0 to 99 once. Counts are whole, from 0 to 100,000,000, and each group needs at least one case.
- A paste is taken whole or not at all, and changes nothing but the two shapes. A refusal keeps the text. It names the first bad line, counting every line, or else the lowest score that's missing or covered twice, or else the empty group.
- A back-test gives both shapes, with each band's cases spread evenly over its scores. At any rate and volume, each group's count below every band's edge is less than one case from the back-test's share, so at its own totals you get back its very counts. A rate goes in steps of 0.01%, so above 10,000 cases its own totals can't always be set exactly.
- Wide bands can lower the accuracy, since they hide how the score ranks the cases inside each. The same cases can be "92.9% accurate" in ten bands and "89.6% accurate" in three.
- The humps are kept behind it, and can't be changed until "Back to drawn curves". Pasting and going back are each one step to undo, and a reload keeps both the back-test and the humps.
- Its own fraud rate is shown to the nearest 0.01%, halves up. "Use its rate" enters that rounded rate, and is off if that is outside 0.01% to 50%.
- The advice names each band that a recommended cutoff splits, since it assumes an even spread there. Under the table, for a month or per 1,000, a caution does the same for the cutoffs in use. Each names a band once, in order, and changes no figure.
- Flags are looked for band by band in the back-test's own counts, so none splits a band. Each says how many of the back-test's own frauds lie in its range.
- The box offers the back-test in use, in order and with commas. It keeps its text when you go back to drawn curves.

## What's proved
These hold for every scenario that the page can hold, with drawn curves or a back-test. Working out the counts, the table's rows and the cheapest cutoffs always finishes with an answer.

Three gaps are shared by the rules below:
- **The screen isn't proved.** No proof says what's drawn, which control a press lands on, or that the figures are worked out from the scenario that you see.
- **A drawn curve is taken as given.** The proofs start from its share at each score, in billionths. That those make a bell curve is only tested. A back-test's shares are exact.
- **Pages are experimental.** The rules about the rate's controls, the back-test's box and the table's switch rely on Stet's model of a page.

SPEC.md's three rules come first. The files are in site/src.

| Proved | Only tested |
|-|-|
| The month's Accept, Review and Decline rows each show the honest and fraudulent cases whose scores get that decision. They add up to the All row, which totals the applications (promises.stet). | The Scores and Cost cells. |
| The recommended cutoffs fit the review capacity, and no pair of whole scores that fits costs less, counting the month's whole cases. Ties are broken in the order above (promises.stet, cheapest.stet). | The advice's words, its caution about few frauds, and its marks on the chart. |
| Changing fraud's rarity changes neither shape. At any rate, each group's count below every cutoff is within half a case of the share that its curve gives (promises.stet). | That the curves on the chart stay still. |
| The rate's slider and field change nothing but the rate. No step in the history changes both the rate and something else (assumptions.stet, entry.stet, app.stet). | That the rate is the one you typed or slid to, and that Undo and Redo retrace those steps. |
| Per 1,000, every count and cost is less than one from its exact value. The table adds up, across and down, to exactly 1,000 applications (promises.stet). | The Scores cells, and that the month's costs, which these start from, are right. |
| Of all the roundings that add up and keep every figure less than one off, the table per 1,000 has the least total error. People and costs are rounded separately (rounding.stet). | Which of two equally close roundings is shown. |
| The table's switch adds no step to the history, and undoes or redoes none (outcome_table.stet). | That the rest of the page stays as it is, and that switching back or reloading gives the month's figures. |
| With a back-test, at any rate and volume, each group's count below every band's edge is less than one case from the back-test's share. If the group is as large as the back-test's, each band gets its own count back (promises.stet). | That the chart draws those bands. |
| An accepted paste is taken whole: every line with a digit is one of its bands. The bands cover each score once, and neither group is empty (backtest_text.stet, backtest.stet). | Reading a line's four numbers. That good text is accepted, and that bad text is refused with the right reason and changes nothing. |
| A paste changes nothing in the scenario but the back-test. While one is in use, no control changes the humps behind it (backtest_box.stet, entry.stet). | That a reload keeps both. |
| The bands that a pair of cutoffs is found to split are just those whose scores don't all get the same decision (cutoffs.stet). | That the table and the advice each name those for their own cutoffs, once and in order. |
| A back-test's own rate is rounded to the nearest 0.01%, halves up. It can be used exactly when that's from 0.01% to 50% (backtest.stet). | The rate that's shown, and the "Use its rate" button. |
| The advice's comparison with your cutoffs is true. The reviewers named in "Staff is the limit" are the fewest who save that much, and no staff saves more. If it says that more would save nothing, that's so (savings.stet). | Putting those answers into words. |
| In a "Mostly honest" range, fraud's curve is the taller throughout, and most of the range's cases are honest. In a "Runs backwards" range, the lower part has a greater share of fraud than the upper part. No flag splits a band, and looking for flags can't panic (misleading.stet). | That every misleading range is flagged, where it begins and ends, and that slight ones are left out. The percentages and back-test frauds in a flag's words. |
| Once a drag on the chart has hold of a hump or a cutoff, it changes only that one, except that a cutoff pushes the other as far as it must. An arrow key on a peak changes only that hump (handles.stet). | That it moves at all, and where it ends up. That a press takes hold of the right one. |

## What's only tested
- **The page's words and figures.** Page tests compare the table, the advice and the flags with figures that were worked out separately, including during a drag and after a main or a second hump has moved. Another takes drawn entries, pastes, key presses, switching the table, undoing, redoing and reloading, and checks the table, the advice and their cautions against a plain list of scenarios. A third interrupts drags with keys, entries, Undo, Redo and a second finger, and checks the whole history.
- **What a press takes,** in Chromium: the grip or ring that's in front, with both cutoffs and up to four peaks crowded together, by mouse and by an emulated finger, in windows from 320 to 1920 px wide.
- **How a slide ends,** in Chromium: each thumb is lifted, cancelled or turned into a scroll, alone and while other controls are used, and the screen, what's saved and the history are checked. The touch is emulated.
- **Finding the flags.** They're compared with a slow model that tries every range, or for a back-test one that uses its own counts, and both thresholds are tried from each side.
- **The curves.** A hump agrees with a table of the normal distribution. In drawn scenarios, of up to 10,000,000 applications, each count below a cutoff is within 0.505 of a case of what the formula for a bell curve gives.
- **The layout,** in Chromium: that the thumbs are on the cutoff lines, that no flag mark cuts a word, that the score chart and the four figures open in sight at 1280 by 720, that the advice, the table and the back-test's box follow in that order, and that the table fits a phone. Figures too long for a phone make the table scroll sideways.
- **The rest:** the accuracy, the charts, reading a typed rate or cost, dragging, undo and saving.

Some guards in the drawing and the sliders, such as that a slider's position is on its scale, are checked at run time. `stet check -v` lists them.

## Stet's parts
The page uses the look, data_table, range_slider, shortcuts, toasts, icons and undo. It leaves out tooltips, since a committee at a projector needs the explanations in sight. The table's switch is the look's `segmented` buttons, and not tabs, since there's just one table. The back-test's box is a plain textarea, since code_view's `CodeField` takes over the Tab key, which here should lead to the button. Its lines aren't read by data_table's clipboard_text, which knows only tabs. There's no part for charts, so they are SVG. The scenario is saved with plain `Storage`, since with a `storage.slot` the compiler refuses the claims about the rate's controls.
