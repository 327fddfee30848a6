// The page's inks, and a few strokes that every picture uses.
import browser
import math { tau }
import ./camera { Frame, Point }

pub const ink = "#23293a"
pub const paper = "#fbf1dc"
pub const vermilion = "#d9432b"
pub const gold = "#f2b134"
pub const indigo = "#24467a"
pub const bamboo = "#7a5226"

pub data Pen { context: CanvasRenderingContext2D, frame: Frame }

// Gives the canvas one pixel for each of the screen's, and clears it. The pen draws in CSS pixels.
// A canvas that takes up no room has no pen.
fn prepare(canvas: HTMLCanvasElement) -> Pen? {
  frame = Frame { width: F64(canvas.client_width), height: F64(canvas.client_height) }
  if frame.width < 1.0 or frame.height < 1.0 { return none }

  sharpness = min(window.device_pixel_ratio, 2.0)
  width = (frame.width * sharpness).round().to_int_clamped()
  height = (frame.height * sharpness).round().to_int_clamped()
  if canvas.width != width { canvas.width = width }
  if canvas.height != height { canvas.height = height }

  context = try canvas.get_context("2d")
  context.set_transform(sharpness, 0.0, 0.0, sharpness, 0.0, 0.0)
  context.clear_rect(0, 0, frame.width, frame.height)
  context.line_cap = :round
  context.line_join = :round
  Pen { context, frame }
}

pub fn Pen.trace(self, points: [Point]) {
  @context.begin_path()
  for point in points { @context.line_to(point.x, point.y) }
}

pub fn Pen.stroke(self, points: [Point], color: Str, width: F64) {
  @trace(points)
  @context.stroke_style = color
  @context.line_width = width
  @context.stroke()
}

pub fn Pen.fill(self, points: [Point], color: Str) {
  @trace(points)
  @context.fill_style = color
  @context.fill()
}

pub fn Pen.oval(self, center: Point, half_width: F64, half_height: F64, color: Str) {
  @context.begin_path()
  @context.ellipse(center.x, center.y, half_width, half_height, 0, 0, tau)
  @context.fill_style = color
  @context.fill()
}

pub fn Pen.dot(self, center: Point, radius: F64, color: Str) {
  @oval(center, radius, radius, color)
}

// Fills a band across the frame with colors that run evenly from its top to its bottom.
pub fn Pen.wash(self, top: F64, bottom: F64, colors: [Str]) {
  gradient = @context.create_linear_gradient(0, top, 0, bottom)
  for i, color in colors {
    gradient.add_color_stop(F64(i) / F64(colors.size - 1), color)
  }

  @context.fill_style = gradient
  @context.fill_rect(0, top, @frame.width, bottom - top)
}

// A number from 0 to 1 that looks random, but is the same in every frame.
pub fn scatter(index: Int, salt: Int) -> F64 {
  ((F64(index) * 12.9898 + F64(salt) * 78.233).sin() * 43758.5453).floor_mod(1.0)
}

// A taut cord is straight and dark, and a slack one droops and is pale.
pub fn Pen.cord(self, from: Point, to: Point, is_taut: Bool, width: F64) {
  span = (to.x - from.x).hypot(to.y - from.y)
  droop = if is_taut { 0.0 } else { 0.16 * span }
  @trace([from])
  @context.quadratic_curve_to(
    (from.x + to.x) / 2.0 + droop,
    (from.y + to.y) / 2.0 + droop,
    to.x,
    to.y,
  )
  @context.stroke_style = if is_taut { ink } else { "rgb(35 41 58 / 0.4)" }
  @context.line_width = width
  @context.stroke()
}

// Paints the canvas in every frame, for as long as it's on the page.
pub fn keep_painted(canvas: HTMLCanvasElement, paint: fn(Pen)) {
  loop {
    if prepare(canvas) is some(pen) { paint(pen) }
    _ = await Window.next_frame()
  }
}
