// The close-up of the bridle, in which the knot can be dragged.
import browser
import ./field
import ./paint/closeup
import ./paint/pen { keep_painted }

const pixels_a_centimeter = 2.0

// Where the pointer and the knot were when a drag began.
data Hold { pointer: Int, x: F64, knot: Int }

pub view BridleView() {
  var hold: Hold? = none

  fn grab(event: PointerEvent) {
    if event.button == 0 and @hold is none {
      @hold = Hold { pointer: event.id, x: event.x, knot: field.setup.trim.knot }
    }
  }

  fn slide(event: PointerEvent) {
    if @hold is some(hold) and hold.pointer == event.id {
      centimeters = ((event.x - hold.x) / pixels_a_centimeter).round().to_int_clamped(-999, 999)
      field.set_knot(hold.knot + centimeters)
    }
  }

  fn let_go(event: PointerEvent) {
    if @hold?.pointer == event.id { @hold = none }
  }

  // The browser cancels a touch that turns out to be a scroll, and that mustn't trim the kite.
  fn put_back(event: PointerEvent) {
    if @hold is some(hold) and hold.pointer == event.id { field.set_knot(hold.knot) }
    let_go(event)
  }

  <figure class="closeup">
    <canvas
      id="bridle"
      role="img"
      aria-label="The kite and its bridle from the side, in the air that passes them"
      on.mount={await keep_painted(element, pen => closeup.paint(pen, field.outing.flight))}
      on.pointerdown={grab(event)}
      on.pointermove={slide(event)}
      on.pointerup={let_go(event)}
      on.pointercancel={put_back(event)}
    ></canvas>
    <figcaption>
      if field.is_trim_unseen { "Unpause to see the new trim" } else { "Drag the gold knot" }
    </figcaption>
    <dl class="legs">
      for reading in field.reading.legs {
        <div>
          <dt>"{reading.leg.label} cord"</dt>
          <dd class.slack={reading.newtons is none}>
            if reading.newtons is some(newtons) { "{newtons} N" } else { "slack" }
          </dd>
        </div>
      }
    </dl>
  </figure>
}
