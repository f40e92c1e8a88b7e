// How a slide ends, on any slider.
import ./session { drop_slides, finish_slides }
import ./thumbs { Thumb }

// Goes round a slider that has these thumbs. No one event will do: a key has only `change`, and a
// thumb that's let go where it was has none, though a typed rate has gone to its stop. Once a touch
// has become a scroll, it may go on moving the thumb with only touch events.
pub view Sliding(thumbs: [Thumb], children: view()) {
  // Ending a slide leaves the chart's drag alone, and undoes or redoes nothing.
  claim session.start_drag never called and session.continue_drag never called
  claim session.drop_drag never called
  claim session.step_back never called and session.step_forward never called

  <div
    style.display="contents"
    on.change={finish_slides(thumbs)}
    on.pointerup={finish_slides(thumbs)}
    on.touchend={finish_slides(thumbs)}
    on.pointercancel={drop_slides(thumbs)}
    on.touchcancel={drop_slides(thumbs)}
  >
    children()
  </div>
}
