// The close-up of the bridle, in which the knot can be dragged.
import browser
import ./field
import ./paint/closeup
import ./paint/pen { keep_painted }
import ./rules/slide { Slide }
import ./slidable { Slidable }

const pixels_a_centimeter = 2.0

pub view BridleView() {
  var slide = Slide()

  // The canvas hears each move before Slidable does. So when a move turns out to begin a drag, it's
  // this place that's set, and not the one before. `set_knot` keeps the knot within its range.
  fn aim_knot(event: PointerEvent) {
    hold = @slide.hold_of(event) else return
    pixels = event.client_x - hold.start.0
    centimeters = (pixels / pixels_a_centimeter).round().to_int_clamped()
    if @slide.want(hold.before + centimeters) is some(knot) { field.set_knot(knot) }
  }

  <figure class="closeup">
    <Slidable slide={edit @slide} on.slide={field.set_knot(value)}>
      <canvas
        id="bridle"
        role="img"
        aria-label="The kite and its bridle from the side, in the air that passes them"
        on.mount={await keep_painted(element, pen => closeup.paint(pen, field.outing.flight))}
        on.pointerdown={@slide.press(event, field.setup.trim.knot)}
        on.pointermove={aim_knot(event)}
      ></canvas>
    </Slidable>
    <figcaption>
      if field.is_trim_unseen { "Unpause to see the new trim" } else { "Drag the gold knot" }
    </figcaption>
    <dl class="legs">
      for reading in field.reading.legs {
        <div>
          <dt>"{reading.leg.label} cord"</dt>
          <dd class.slack={reading.newtons is none}>
            if reading.newtons is some(newtons) { "{newtons} N" } else { "slack" }
          </dd>
        </div>
      }
    </dl>
  </figure>
}
