// The big picture of the field, which is also where the line is held.
import browser
import ./field
import ./paint/pen
import ./paint/scene

fn keep_painted(canvas: HTMLCanvasElement) {
  loop {
    if pen.prepare(canvas) is some(ready) {
      scene.paint(ready, field.camera.lens(ready.frame), field.outing, field.grip.drag)
    }

    _ = await Window.next_frame()
  }
}

pub view Stage() {
  <div class="stage">
    <canvas
      id="sky"
      role="img"
      aria-label="The kite over its field"
      tabindex="0"
      class.held={field.grip.drag is not none}
      on.mount={await keep_painted(element)}
      on.pointerdown={field.press(event)}
      on.pointermove={field.move(event)}
      on.pointerup={field.lift(event)}
      on.pointercancel={field.cancel(event)}
    ></canvas>
    <header>
      <h1>"Tugging a Round Kite"</h1>
      <p>"Tap the sky to tug. Drag down to pull, up to give slack, and sideways to step."</p>
      <p class="keys">"Or use " <kbd>"Space"</kbd> " and the arrow keys."</p>
    </header>
  </div>
}
