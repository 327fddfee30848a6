import test_tabs { BrowserTab, css, open_tab, wait }

// Ten frames a second is the fewest at which the flight keeps up with the clock.
pub fn open_field() -> BrowserTab {
  tab = open_tab("/")
  tab.resize(1280, 800)
  tab.set_frame_rate(10)
  tab
}

// A tab whose kite has finished climbing.
pub fn open_steady() -> BrowserTab {
  tab = open_field()
  wait(18s)
  tab
}

pub fn text_of(tab: BrowserTab, selector: Str) -> Text {
  [text] = tab.texts(css(selector)) else panic("{selector} should match one element")
  text
}

// The number that a gauge begins with.
pub fn figure_in(tab: BrowserTab, selector: Str) -> Int {
  (digits, _) = text_of(tab, selector).replace("°", " ").cut(' ')
  digits.to_int() else panic("{selector} shows no number")
}

pub fn mood_in(tab: BrowserTab) -> Text { text_of(tab, ".mood strong") }
