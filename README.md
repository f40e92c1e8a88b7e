# Where to Draw the Cutoff

A page for a risk committee that has been told that a fraud score is highly accurate. Drag the honest and fraudulent score curves, set how rare fraud is, and drag two cutoffs that divide the applications into accept, review and decline. The page shows the catches, false alarms, workload and cost, recommends the cheapest cutoffs that the staff can handle, and flags score ranges that mislead. The arrow keys move peaks and cutoffs too, and Escape drops a drag. Nothing is saved, so a reload starts over.

    stet run --watch    # serves the page
    stet test           # runs the tests, some of them in Chromium
    stet prove          # proves the claims

It's written in Stet, whose pages are experimental, and it has no server.

## The model
- Scores are whole numbers from 0 to 99. A score that equals a cutoff gets the stricter decision.
- Each curve is one or two bell-shaped humps. The counts are expected values in whole cases, and not a random sample.
- A review always finds the truth. So a fraud that's reviewed or declined is a catch, and an honest applicant who is reviewed or declined is a false alarm.
- The cost is that of the accepted frauds, the declined honest customers and the reviews. Idle reviewers cost nothing.
- Among equally cheap cutoffs, the advice has the fewest reviews, and then the highest cutoffs.
- "Accurate" means the area under the curve of catches against false alarms.
- A range misleads if fraud's curve is the taller one but most applicants are honest, or if its lower scores are more often fraud than its higher ones. Very slight cases aren't flagged.

## The rules
These are proved, in site/src/promises.stet:
- The whole-number counts of accepted, reviewed and declined cases total the applications.
- The recommended cutoffs fit the review capacity, and no pair of whole scores that fits costs less.
- Changing fraud's rarity changes neither shape. At any rate, each group's count below every cutoff is within half a case of the share that its curve gives.

The proofs take a curve's weights as given. That those are a bell curve, and are never all zero, is only tested. So are the flags, the accuracy, the breaking of ties, dragging, undo, and what the page draws and says.

## Stet's parts
The page uses the look, data_table, range_slider, shortcuts, toasts, icons and undo. It leaves out tooltips, since a committee at a projector needs the explanations in sight. There's no part for charts, so they are SVG.
