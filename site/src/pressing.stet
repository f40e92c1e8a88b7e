// What a press on the score chart takes hold of. That's the front grip or ring that shows under it,
// or else whatever the browser sent it to: a cutoff's line or a peak that's near, or a curve.
//
// The browser's choice isn't enough alone, since it may send a touch to a neighbor of what's under
// the finger. So the knobs, which are the grips and the rings, are measured first.
import page
import ./cutoffs { Line }
import ./handles { Drag, Handle, Spot }
import ./population { Group }
import ./session

// From back to front. `Curves` draws them from this list, so it's the order that shows.
pub live back_to_front = Line.all.map(line => Handle.cutoff(line)) + Group.all.flat_map(peaks)

fn peaks(group: Group) -> List<Handle> {
  session.distributions.outline(group).parts.map(part => Handle.peak(group, part))
}

// The id that a handle's grip or ring has to have, to be measured.
pub fn knob_id(handle: Handle) -> HtmlName {
  match handle {
    :cutoff(line) => "grip-{line.name}"
    :peak(group, part) => "ring-{group.name}-{part.name}"
  }
}

// A knob's ends are half circles.
fn is_on_knob(event: PointerEvent, handle: Handle) -> Bool {
  box = page.rect("#{knob_id(handle)}") else return false
  radius = box.height / 2.0
  x = max((event.client_x - (box.x + box.width / 2.0)).abs() - (box.width / 2.0 - radius), 0.0)
  y = event.client_y - (box.y + radius)
  x * x + y * y <= radius * radius
}

// The browser's choice. It's kept only while the event bubbles from that handle up to the plot.
var sent_to: Handle? = none

pub fn note_sent_to(handle: Handle) { @sent_to = handle }

// For an event that the plot hears. `top` is the share of a group that reaches the plot's top.
pub fn spot_under(event: PointerEvent, top: F64) -> Spot {
  Spot { x: 100.0 * event.x / event.width, height: top * (1.0 - event.y / event.height) }
}

pub fn press(event: PointerEvent, top: F64) {
  nearby = @sent_to.take()
  handle = @back_to_front.last_where(knob => is_on_knob(event, knob)) else nearby else return
  if event.button != 0 { return }
  (pointer, before) = (spot_under(event, top), session.scenario)
  session.start_drag(Drag {
    handle,
    pointer_id: event.id,
    pressed_at: pointer,
    pointer,
    before,
    top,
  })
}
