// The proofs are about one scenario. This checks that the page shows the one that its controls set.
import test_tabs { open_tab }
import ./timeline { Step, Timeline, expect_shown, step_in_both }

with test_tabs

type Steps = List<Step> where it.size <= 8

test "the table and the advice follow any entries, switching, undoing and reloading" (
  steps: Steps,
) {
  set_time_limit(120s)
  tab = open_tab("/")
  var timeline = Timeline {}
  for step in steps {
    step_in_both(tab, edit timeline, step)
    expect_shown(tab, timeline)
  }
}
