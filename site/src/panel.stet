// The controls beside the field.
import ./bridle_view { BridleView }
import ./field
import ./keys
import ./rules/air { Wind }
import ./rules/line { fewest_in_air, total_lengths }
import ./rules/reel { is_reel_wanted }
import ./rules/slide { Slide }
import ./rules/trim {
  Preset, deepest_bow, describe_bow, describe_knot, describe_tail, longest_slide, longest_tail,
}
import ./slidable { Slidable }

pub view Panel() {
  <aside aria-label="Trim, line and wind">
    <Presets/>
    <BridleView/>
    <TrimSliders/>
    <LineControl/>
    <Winds/>
  </aside>
}

view Presets() {
  <div class="presets" role="group" aria-label="Trims to try">
    for preset in Preset.all {
      <button aria-pressed={field.setup.trim == preset.trim} on.click={field.set_trim(preset.trim)}>
        {preset.label}
      </button>
    }
  </div>
}

view TrimSliders() {
  chosen = field.setup.trim

  <Slider
    label="Bridle knot"
    amount={chosen.knot}
    words={describe_knot(chosen.knot)}
    least={-longest_slide}
    most={longest_slide}
    on.slide={field.set_knot(value)}
  />
  <Slider
    label="Bow of the spars"
    amount={chosen.bow}
    words={describe_bow(chosen.bow)}
    least={0}
    most={deepest_bow}
    on.slide={field.set_bow(value)}
  />
  <Slider
    label="Tail"
    amount={chosen.tail}
    words={describe_tail(chosen.tail)}
    least={0}
    most={longest_tail}
    on.slide={field.set_tail(value)}
  />
}

// The slider is what the flyer wants, and the tally is where the reel has got to.
view LineControl() {
  reading = field.reading

  <div class="reel">
    <Slider
      label="Line to let out"
      amount={field.setup.lengths}
      words="{field.setup.lengths} lengths"
      least={fewest_in_air}
      most={total_lengths}
      on.slide={field.set_lengths(value)}
    />
    <div class="tally" aria-hidden="true">
      for i in 0..total_lengths { <i class.in-air={i < reading.in_air}></i> }
    </div>
    <p id="lengths">
      "{reading.in_air} in the air + {reading.on_reel} on the reel = {total_lengths}"
    </p>
    <p id="holdup" role="status">
      // A paused flight hasn't heard that no more is wanted, so this asks the slider too.
      if reading.holdup is some(holdup)
          and is_reel_wanted(reading.in_air, field.setup.lengths, reading.status) {
        "Waiting: {holdup.words}"
      }
    </p>
  </div>
}

view Winds() {
  <div class="winds" role="group" aria-label="Wind">
    <span aria-hidden="true">"Wind"</span>
    for wind in Wind.all {
      <button aria-pressed={field.setup.wind == wind} on.click={field.set_wind(wind)}>
        {wind.label}
      </button>
    }
  </div>
}

view Slider(label: Str, amount: Int, words: Str, least: Int, most: Int, on.slide: Int) {
  var slide = Slide()

  // A swipe ends with no click. A tap, or a click on the label, moves the focus after its
  // pointerup.
  <label class="slider" on.pointerup={keys.free_arrows()} on.pointercancel={keys.free_arrows()}>
    <span>{label}</span>
    <small>{words}</small>
    <Slidable slide={edit @slide} on.slide={on.slide(value)}>
      <input
        type="range"
        aria-label={label}
        aria-valuetext={words}
        min={least}
        max={most}
        value={amount}
        on.pointerdown={@slide.press(event, amount)}
        on.input={if @slide.want(value) is some(chosen) { on.slide(chosen) }}
        on.click={keys.free_arrows()}
      />
    </Slidable>
  </label>
}
