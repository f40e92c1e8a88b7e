// The scenario on the page, its history, and what follows from it.
import extra/undo { History }
import ./backtest { Backtest }
import ./entry { Entry, with_entry }
import ./handles { Drag, Spot }
import ./saving
import ./scenario { Scenario, opening }
import ./thumbs { Slide, Slides, Thumb, with_slides }

// The scenario as the last finished move left it. Each step of the history is one entry.
pub var settled = saving.load() else opening
var history = History<Scenario>.new()
pub var is_saved = true

// Moves that are under way are only laid over it, so no step can hold half of one.
var slides = Slides()
pub var drag: Drag? = none

live undragged = with_slides(@settled, @slides)

pub live scenario = if @drag is some(held) {
  with_entry(@undragged, held.entry())
} else {
  @undragged
}

pub live distributions = @scenario.distributions()
pub live weights = @distributions.weights
pub live desk = @scenario.desk_for(@distributions.people)
pub live everyone = @desk.people.everyone()
pub live outcome = @desk.people.outcome(@scenario.cutoffs)
pub live advised = @desk.cheapest()
pub live can_undo = @history.can_undo()
pub live can_redo = @history.can_redo()

task save {
  restart on @settled

  @is_saved = saving.save(@settled)
}

// Every change but Undo and Redo comes through here, which the claim in app.stet relies on.
fn add_step(next: Scenario) {
  if next == @settled { return }
  @history.record(@settled)
  @settled = next
}

pub fn enter(entry: Entry) { add_step(with_entry(@settled, entry)) }

// The peaks go and the humps' sliders are turned off, so a move of either couldn't be followed.
pub fn use_backtest(pasted: Backtest) {
  if @drag?.handle is some(:peak(_, _)) { drop_drag() }
  drop_slides([:second_hump(:honest), :second_hump(:fraud)])
  enter(:backtest(pasted))
}

// Shows a thumb's latest value, until its slide is finished or dropped.
pub fn slide(latest: Slide) { @slides.set(latest) }

pub fn finish_slides(thumbs: [Thumb]) {
  for thumb in thumbs {
    if @slides.remove(thumb) is some(latest) { enter(latest.entry()) }
  }
}

pub fn drop_slides(thumbs: [Thumb]) { @slides.drop(thumbs) }

pub fn start_drag(started: Drag) {
  if @drag is none { @drag = started }
}

pub fn continue_drag(pointer_id: Int, pointer: Spot) {
  if edit @drag is some(held) and held.pointer_id == pointer_id { held.pointer = pointer }
}

pub fn finish_drag(pointer_id: Int) {
  if @drag?.pointer_id == pointer_id and @drag.take() is some(held) { enter(held.entry()) }
}

pub fn cancel_drag(pointer_id: Int) {
  if @drag?.pointer_id == pointer_id { drop_drag() }
}

pub fn drop_drag() { @drag = none }

pub fn step_back() {
  drop_drag()
  finish_slides(@slides.thumbs())
  @history.undo(edit @settled)
}

pub fn step_forward() {
  drop_drag()
  finish_slides(@slides.thumbs())
  @history.redo(edit @settled)
}
