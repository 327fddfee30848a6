// What the browser's touch events say, and its pointer events don't.
import browser

// A browser won't let a touchstart be canceled while it's scrolling the page.
pub fn is_page_scrolling(touchstart: BasicEvent) -> Bool { not touch_of(touchstart).cancelable }

// Whether another finger is on the element that this one has left.
pub fn is_still_touched(touchend: BasicEvent) -> Bool {
  not touch_of(touchend).target_touches.is_empty()
}

fn touch_of(event: BasicEvent) -> TouchEvent {
  browser.event_of(event.handle)?.as<TouchEvent>() else panic("a touch's handler gets a TouchEvent")
}
