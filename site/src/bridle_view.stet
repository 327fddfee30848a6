// The close-up of the bridle, in which the knot can be dragged.
import browser
import ./field
import ./paint/closeup
import ./paint/pen { keep_painted }
import ./rules/slide { Slide }
import ./touch { is_page_scrolling }

const pixels_a_centimeter = 2.0

pub view BridleView() {
  var slide = Slide()

  fn set(knot: Int?) {
    if knot is some(chosen) { field.set_knot(chosen) }
  }

  fn follow(event: PointerEvent) {
    hold = @slide.hold_of(event) else return
    pixels = event.client_x - hold.start.0
    centimeters = (pixels / pixels_a_centimeter).round().to_int_clamped(-999, 999)
    set(@slide.want(hold.before + centimeters))
    set(@slide.move(event))
  }

  <figure class="closeup">
    <canvas
      id="bridle"
      role="img"
      aria-label="The kite and its bridle from the side, in the air that passes them"
      on.mount={await keep_painted(element, pen => closeup.paint(pen, field.outing.flight))}
      on.pointerdown={@slide.press(event, field.setup.trim.knot)}
      on.touchstart={if is_page_scrolling(event) { @slide.brake() }}
      on.pointermove={follow(event)}
      on.pointerup={set(@slide.lift(event))}
      on.pointercancel={set(@slide.cancel(event))}
    ></canvas>
    <figcaption>
      if field.is_trim_unseen { "Unpause to see the new trim" } else { "Drag the gold knot" }
    </figcaption>
    <dl class="legs">
      for reading in field.reading.legs {
        <div>
          <dt>"{reading.leg.label} cord"</dt>
          <dd class.slack={reading.newtons is none}>
            if reading.newtons is some(newtons) { "{newtons} N" } else { "slack" }
          </dd>
        </div>
      }
    </dl>
  </figure>
}
