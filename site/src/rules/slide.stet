// Turns a pointer on a slider, or in the close-up, into a setting. A finger that lands there may be
// about to scroll the page, so nothing is set until it has gone sideways or been lifted. A method
// that returns a number is saying to set that now.

// In pixels. A browser has chosen whether to scroll by the time that a finger has gone this far.
const scroll_slop = 16.0

// A finger that's `braking` landed on a page that was still scrolling, so lifting it is no tap.
pub type Gesture = undecided | braking | dragging

// `start` and `before` are where the pointer and the setting were when it was pressed.
pub data Hold { pointer: Int, start: (F64, F64), before: Int, wanted: Int, gesture: Gesture }

// A hold ends when the browser takes its finger for a scroll, and a finger that lands during a
// scroll never gets one. So `is_touched` says whether any finger is there, with a hold or not.
pub type Slide { hold: Hold? = none, is_touched: Bool = false }
  // A hold never forgets where it began.
  claim every pub method { keeps_its_start(old self, self) }

pub fn Slide.new() -> Slide { Slide {} }

pub fn Slide.is_held(self) -> Bool { @hold is not none }

// Only the first pointer counts. A mouse can't scroll the page, so it's dragging from the start.
pub fn Slide.press(edit self, event: PointerEvent, setting: Int) {
  claim if event.touch or event.pen { is_dragging(self) == is_dragging(old self) }
  claim if not old @is_held() and @hold is some(hold) {
    hold.before == setting and identical(hold.start, (event.client_x, event.client_y))
  }

  if event.button != 0 or @is_held() { return }
  @hold = Hold {
    pointer: event.id,
    start: (event.client_x, event.client_y),
    before: setting,
    wanted: setting,
    gesture: if event.touch or event.pen { :undecided } else { :dragging },
  }
}

// A finger's touch starts just after its press, if it has one.
pub fn Slide.start_touch(edit self, is_page_scrolling: Bool) {
  claim @is_touched and is_dragging(self) == is_dragging(old self)

  @is_touched = true
  if is_page_scrolling and edit @hold is some(hold) and hold.gesture == :undecided {
    hold.gesture = :braking
  }
}

pub fn Slide.end_touch(edit self, is_still_touched: Bool) { @is_touched = is_still_touched }

pub fn Slide.move(edit self, event: PointerEvent) -> Int? {
  claim if not is_dragging(self) { result is none }
  claim if is_dragging(self) and not is_dragging(old self) {
    (old @hold) is some(hold)
      and (event.client_x - hold.start.0).abs() > (event.client_y - hold.start.1).abs()
  }

  hold = try @hold_of(event)
  (across, down) = (event.client_x - hold.start.0, event.client_y - hold.start.1)
  is_sideways = across.abs() > down.abs() and across.hypot(down) > scroll_slop
  if hold.gesture == :dragging or not is_sideways { return none }
  @hold = Hold { ..hold, gesture: :dragging }
  hold.wanted
}

// Call this with the setting that the control is at. With no hold, that's the keyboard's doing, or
// else a scrolling finger's, since a browser moves its slider to any finger that lands on it.
pub fn Slide.want(edit self, setting: Int) -> Int? {
  claim if @is_held() {
    result == if is_dragging(self) { some(setting) } else { none }
  }

  claim if not @is_held() {
    result == if @is_touched { none } else { some(setting) }
  }

  claim @is_held() == old @is_held() and @is_touched == old @is_touched
  claim is_dragging(self) == is_dragging(old self)

  if edit @hold is some(hold) {
    hold.wanted = setting
    if hold.gesture == :dragging { setting } else { none }
  } else {
    if @is_touched { none } else { setting }
  }
}

pub fn Slide.lift(edit self, event: PointerEvent) -> Int? {
  claim lets_go_only_of(event, old self, self)

  hold = try @hold_of(event)
  @hold = none
  if hold.gesture == :undecided and hold.wanted != hold.before { hold.wanted } else { none }
}

// The browser cancels a pointer that turns out to be a scroll, or that's interrupted.
pub fn Slide.cancel(edit self, event: PointerEvent) -> Int? {
  claim lets_go_only_of(event, old self, self)
  claim result
    == if is_dragging(old self) and old @hold?.pointer == event.id {
      old @hold?.before
    } else {
      none
    }

  hold = try @hold_of(event)
  @hold = none
  if hold.gesture == :dragging { hold.before } else { none }
}

pub fn Slide.hold_of(self, event: PointerEvent) -> Hold? {
  if @hold?.pointer == event.id { @hold } else { none }
}

spec fn is_dragging(slide: Slide) -> Bool { slide.hold?.gesture == :dragging }

spec fn keeps_its_start(before: Slide, after: Slide) -> Bool {
  (some(earlier), some(later)) = (before.hold, after.hold) else return true
  identical(later, Hold { ..earlier, wanted: later.wanted, gesture: later.gesture })
}

spec fn lets_go_only_of(event: PointerEvent, before: Slide, after: Slide) -> Bool {
  is_its_own = before.hold?.pointer == event.id
  identical(after, if is_its_own { Slide { ..before, hold: none } } else { before })
}
