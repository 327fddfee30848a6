// The keyboard: what each key does, and the focus, which decides who gets it.
import browser
import widgets/shortcuts
import ./field
import ./rules/grip { Key }
import ./rules/runner { Pace }

type Shortcut = pace(Pace) | gust

const letter_keys = Pace.all.flat_map(pace => in_either_case(:pace(pace), pace.label, pace.letter))
  + in_either_case(:gust, "Gust", "g")

var letter_listener = shortcuts.Listener()

// A button that has the focus keeps Space for itself, and a slider keeps the arrows.
pub fn press(event: KeyEvent) {
  if event.ctrl or event.alt or event.meta { return }
  if @letter_listener.press(event, letter_keys) is some(shortcut) {
    // A key that's held down mustn't start a new run or gust as soon as one is on offer again.
    if event.repeat { return }
    match shortcut {
      :pace(chosen) => field.set_pace(chosen)
      :gust => field.start_gust()
    }
  } else if event.key == " " and not is_focused("button") {
    event.prevent_default()
    if not event.repeat { field.tug() }
  } else if arrow_of(event) is some(key) and not is_focused("input") {
    event.prevent_default()
    field.hold_key(key)
  }
}

pub fn release(event: KeyEvent) {
  if arrow_of(event) is some(key) { field.release_key(key) }
}

// A button that's clicked would otherwise keep the focus, and the next Space would press it again
// and not tug. Call this on a mouseup, since a tap moves the focus only after its pointerup.
pub fn free_space_bar() { take_focus_from("button") }

// A slider that's let go would likewise keep the arrows, and pulling would change its setting.
pub fn free_arrows() { take_focus_from("input") }

fn take_focus_from(selector: Str) {
  if is_focused(selector) { document.active_element?.as<HTMLElement>()?.blur() }
}

fn in_either_case(id: Shortcut, label: Str, letter: Str) -> List<shortcuts.Command<Shortcut>> {
  ["", "shift+"].map(shift => shortcuts.Command { id, label, keys: "{shift}{letter}" })
}

fn arrow_of(event: KeyEvent) -> Key? { Key.all.first_where(key => key.event_key == event.key) }

fn is_focused(selector: Str) -> Bool { document.active_element?.matches(selector) else false }
