// The scenario on the page, its history, and what follows from it.
import extra/undo { History }
import ./cutoffs { Cutoffs }
import ./scenario { Scenario }
import ./stories

pub var scenario = stories.opening

// The scenario as the last finished gesture left it. A whole drag is one step to undo.
pub var settled = stories.opening
var history = History<Scenario>.new()

pub live weights = @scenario.weights()
pub live desk = @scenario.desk()
pub live everyone = @desk.people.everyone()
pub live outcome = @desk.people.outcome(@scenario.cutoffs)
pub live advised = @desk.cheapest()
pub live can_undo = @history.can_undo()
pub live can_redo = @history.can_redo()

// Shows a change that is still under way. `settle` makes it a step to undo.
// Every new value comes through here, which the claims about the controls rely on.
pub fn preview(next: Scenario) { @scenario = next }

pub fn preview_cutoffs(cutoffs: Cutoffs) { preview(Scenario { ..@scenario, cutoffs }) }

pub fn settle() {
  if @scenario == @settled { return }
  @history.record(@settled)
  @settled = @scenario
}

pub fn set(next: Scenario) {
  preview(next)
  settle()
}

pub fn step_back() {
  settle()
  @history.undo(edit @settled)
  @scenario = @settled
}

pub fn step_forward() {
  settle()
  @history.redo(edit @settled)
  @scenario = @settled
}
