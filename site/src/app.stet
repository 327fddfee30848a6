import browser
import widgets/tooltips
import ./gauges { Gauges }
import ./keys
import ./panel { Panel }
import ./sound { BrowserSpeaker, Speaker }
import ./stage { Stage }

with Speaker = BrowserSpeaker {}

// Nothing is saved.
claim never uses Storage

view Page() {
  // Left to itself, a tooltip that the keyboard brought up gives way only to another tooltip.
  var is_tip_hidden = false

  <main
    class="light"
    class.tipless={@is_tip_hidden}
    on.keydown={keys.press(event)}
    on.keyup={keys.release(event)}
    on.mouseup={keys.free_space_bar()}
    on.pointerover={@is_tip_hidden = is_on_tipless_control(event)}
    on.focusin={@is_tip_hidden = false}
  >
    <Stage/>
    <Gauges/>
    <Panel/>
    <tooltips.Tooltips popup_class="tip"/>
  </main>
}

fn is_on_tipless_control(event: PointerEvent) -> Bool {
  target = browser.event_of(event.handle)?.target?.as<Element>()
  target?.closest("button:not([data-tip]), .slider, #bridle") is not none
}
