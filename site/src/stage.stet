// The big picture of the field, which is also where the line is held.
import browser
import icons { Icon }
import ./field
import ./footing { Footing }
import ./paint/pen { Pen, keep_painted }
import ./paint/scene
import ./sound

fn paint_field(pen: Pen) {
  scene.paint(pen, field.camera.lens(pen.frame), field.outing, field.grip.drag)
}

pub view Stage() {
  <div class="stage">
    <canvas
      id="sky"
      role="img"
      aria-label="The kite over its field"
      class.held={field.grip.drag is not none}
      on.mount={await keep_painted(element, pen => paint_field(pen))}
      on.pointerdown={field.press(event)}
      on.pointermove={field.move(event)}
      on.pointerup={field.lift(event)}
      on.pointercancel={field.cancel(event)}
    ></canvas>
    <header>
      <h1>"Tugging a Round Kite"</h1>
      <p>"Tap the sky to tug. Drag down to pull, up to give slack, and sideways to step."</p>
      <p class="keys">"Or use " <kbd>"Space"</kbd> " and the arrow keys."</p>
      <p class="keys"><kbd>"S"</kbd> " " <kbd>"W"</kbd> " " <kbd>"R"</kbd> " set the pace."</p>
      <p class="keys"><kbd>"G"</kbd> " calls up a gust."</p>
    </header>
    <Toolbar/>
    if field.outing.flight.status == :down {
      <button class="primary launch" on.click={field.launch_again()}>"Launch again"</button>
    }
    <Footing/>
  </div>
}

view Toolbar() {
  <div class="toolbar">
    <button data-tip="Give the line a quick tug" on.click={field.tug()}>
      <Icon name={icons.hand_grab}/><span>"Tug"</span>
    </button>
    <button
      data-tip="Call up a gust, once in ten seconds"
      disabled={not field.offers_gust}
      on.click={field.start_gust()}
    >
      <Icon name={icons.wind}/><span>"Gust"</span>
    </button>
    <button
      data-tip="Quarter speed, to watch a tug travel"
      aria-pressed={field.is_slow}
      on.click={field.toggle_slow()}
    >
      <Icon name={icons.snail}/><span>"Slow"</span>
    </button>
    <button
      data-tip="Hold everything still"
      aria-pressed={field.is_paused}
      on.click={field.toggle_paused()}
    >
      <Icon name={icons.pause}/><span>"Pause"</span>
    </button>
    <button data-tip="Hear the kite hum" aria-pressed={sound.is_on} on.click={sound.toggle()}>
      <Icon name={icons.volume_2}/><span>"Hum"</span>
    </button>
  </div>
}
