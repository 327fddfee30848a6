import widgets/tooltips
import ./field
import ./gauges { Gauges }
import ./panel { Panel }
import ./sound { BrowserSpeaker, Speaker }
import ./stage { Stage }

with Speaker = BrowserSpeaker {}

// Nothing is saved.
claim never uses Storage

view Page() {
  <main
    class="light"
    on.keydown={field.press_key(event)}
    on.keyup={field.release_key(event)}
    on.mouseup={field.free_space_bar()}
  >
    <Stage/>
    <Gauges/>
    <Panel/>
    <tooltips.Tooltips/>
  </main>
}
