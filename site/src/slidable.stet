// Carries the browser's events to a Slide, for the sliders and the close-up alike.
import browser
import ./rules/slide { Slide }

// The control that's inside says where it's pressed and what setting the pointer is at, and this
// hears the rest. It can't take the press too: an element that hears both a pointerdown and a
// pointermove captures the pointer, and a browser's slider would never get it.
pub view Slidable(edit slide: Slide, on.slide: Int, children: view()) {
  fn set(setting: Int?) {
    if setting is some(chosen) { on.slide(chosen) }
  }

  <span
    class="slidable"
    on.pointermove={set(@slide.move(event))}
    on.pointerup={set(@slide.lift(event))}
    on.pointercancel={set(@slide.cancel(event))}
    on.touchstart={@slide.start_touch(is_page_scrolling(event))}
    on.touchend={@slide.end_touch(is_still_touched(event))}
    on.touchcancel={@slide.end_touch(is_still_touched(event))}
  >
    children()
  </span>
}

// A browser won't let a touchstart be canceled while it's scrolling the page.
fn is_page_scrolling(touchstart: BasicEvent) -> Bool { not touch_of(touchstart).cancelable }

// Whether another finger is on the element that this one has left.
fn is_still_touched(touchend: BasicEvent) -> Bool {
  not touch_of(touchend).target_touches.is_empty()
}

fn touch_of(event: BasicEvent) -> TouchEvent {
  browser.event_of(event.handle)?.as<TouchEvent>() else panic("a touch's handler gets a TouchEvent")
}
