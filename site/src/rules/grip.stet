// Turns a drag, held keys and quick tugs into where the flyer's hand should go.
import ./hand { Reach }

pub table Key | event_key: Str | pull: F64 | step: F64 {
  down        | "ArrowDown"    | 1.0       | 0.0
  up          | "ArrowUp"      | -0.6      | 0.0
  left        | "ArrowLeft"    | 0.0       | -1.0
  right       | "ArrowRight"   | 0.0       | 1.0
}

// In pixels: the drag for a full pull or a full step, and the most that a tap may wander.
pub const full_drag = 110.0
const tap_wander = 6.0

const tug_seconds = 0.5

// One pointer that's down. The places are in pixels on the picture.
pub data Drag { pointer: Int, start: (F64, F64), now: (F64, F64), is_tap: Bool = true }

pub type Grip { pub readonly drag: Drag? = none, keys: List<Key> = [], tug_left: F64 = 0.0 }

pub fn Grip.new() -> Grip { Grip {} }

pub fn Grip.reach(self) -> Reach {
  var pull = @keys.sum(key => key.pull), step = @keys.sum(key => key.step)
  if @drag is some(drag) {
    pull += (drag.now.1 - drag.start.1) / full_drag
    step += (drag.now.0 - drag.start.0) / full_drag
  }

  Reach(pull: if @tug_left > 0.0 { 1.0 } else { pull }, step: step)
}

// A full pull that lets go by itself.
pub fn Grip.tug(edit self) { @tug_left = tug_seconds }

pub fn Grip.pass_time(edit self, seconds: F64) { @tug_left = max(@tug_left - seconds, 0.0) }

pub fn Grip.hold_key(edit self, key: Key) {
  if not @keys.has(key) { @keys.push(key) }
}

pub fn Grip.release_key(edit self, key: Key) { @keys.retain(held => held != key) }

// The line is in one hand, so a second finger does nothing.
pub fn Grip.press(edit self, pointer: Int, place: (F64, F64)) {
  if @drag is none { @drag = Drag { pointer, start: place, now: place } }
}

pub fn Grip.move(edit self, pointer: Int, place: (F64, F64)) {
  if edit @drag is some(drag) and drag.pointer == pointer {
    drag.now = place
    if (place.0 - drag.start.0).hypot(place.1 - drag.start.1) > tap_wander { drag.is_tap = false }
  }
}

// A press that ends without having moved is a tug.
pub fn Grip.lift(edit self, pointer: Int) {
  if @drag is some(drag) and drag.pointer == pointer and drag.is_tap { @tug() }
  @cancel(pointer)
}

pub fn Grip.cancel(edit self, pointer: Int) {
  if @drag?.pointer == pointer { @drag = none }
}
