// The strip under the field, which says what the kite is doing.
import browser
import ./field
import ./paint/chart
import ./paint/pen { keep_painted }
import ./rules/mood { advice_for }

pub view Gauges() {
  reading = field.reading

  <section class="gauges" aria-label="How it's flying">
    <div class="mood" role="status">
      <strong>{field.mood.label}</strong>
      <span>{advice_for(field.mood, field.setup.wind, field.pace, field.is_out_of_breath)}</span>
    </div>
    <dl>
      <div><dt>"Height"</dt><dd id="height">"{reading.height} m"</dd></div>
      <div>
        <dt>"Angle to the air"</dt>
        <dd id="angle" class.stalled={reading.is_stalled}>
          if reading.angle is some(angle) { "{angle}°" } else { "–" }
        </dd>
      </div>
      <div class="at-hand">
        <dt>"Pull at hand"</dt><dd id="at-hand">"{reading.pull_at_hand} N"</dd>
      </div>
      <div class="at-kite">
        <dt>"Pull at kite"</dt><dd id="at-kite">"{reading.pull_at_kite} N"</dd>
      </div>
    </dl>
    <figure>
      <canvas
        id="pulls"
        role="img"
        aria-label="The pull at the hand and at the kite"
        on.mount={await keep_painted(element, pen => chart.paint(pen, field.outing))}
      ></canvas>
      <figcaption>"Both pulls, last 4 seconds"</figcaption>
    </figure>
  </section>
}
