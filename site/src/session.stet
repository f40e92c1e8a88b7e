// The scenario on the page, and what follows from it.
import ./cutoffs { Cutoffs }
import ./stories

pub var scenario = stories.opening

pub live desk = @scenario.desk()
pub live everyone = @desk.people.everyone()
pub live outcome = @desk.people.outcome(@scenario.cutoffs)

pub fn move_cutoffs(cutoffs: Cutoffs) { @scenario.cutoffs = cutoffs }
