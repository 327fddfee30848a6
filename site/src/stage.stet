// The big picture of the field.
import browser
import ./field
import ./paint/pen
import ./paint/scene

fn keep_painted(canvas: HTMLCanvasElement) {
  loop {
    if pen.prepare(canvas) is some(ready) {
      scene.paint(ready, field.camera.lens(ready.frame), field.outing)
    }

    _ = await Window.next_frame()
  }
}

pub view Stage() {
  <div class="stage">
    <canvas
      id="sky"
      role="img"
      aria-label="The kite over its field"
      on.mount={await keep_painted(element)}
    ></canvas>
    <h1>"Tugging a Round Kite"</h1>
  </div>
}
