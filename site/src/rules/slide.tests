fn finger_at(x: F64, y: F64) -> PointerEvent {
  PointerEvent { touch: true, id: 2, client_x: 100.0 + x, client_y: 300.0 + y }
}

// A finger has landed where the setting would be 9. It's 5.
fn touched() -> Slide {
  var slide = Slide()
  slide.press(finger_at(0.0, 0.0), 5)
  expect slide.want(9) is none
  slide
}

test "a finger is dragging once it has gone over sixteen pixels, more across than up or down" {
  (x, y, is_drag) = each(
    (16.0, 0.0, false),
    (17.0, 0.0, true),
    (-13.0, 12.0, true),
    (30.0, -30.0, false),
    (0.0, 90.0, false),
  )
  var slide = touched()
  expect slide.move(finger_at(x, y)) == if is_drag { some(9) } else { none }
  expect slide.want(12) == if is_drag { some(12) } else { none }
  expect slide.cancel(finger_at(x, y)) == if is_drag { some(5) } else { none }
  expect not slide.is_held()
}

test "a finger that only stops the page from scrolling is no tap, but can go on to drag" {
  var tapping = touched(), braking = touched(), dragging = touched()
  tapping.start_touch(false)
  braking.start_touch(true)
  dragging.start_touch(true)
  expect tapping.lift(finger_at(0.0, 0.0)) == 9 and braking.lift(finger_at(0.0, 0.0)) is none
  expect dragging.move(finger_at(20.0, 0.0)) == 9
}

test "while any finger of a scroll is on a slider it sets nothing, and then the keyboard does" {
  var slide = touched()
  slide.start_touch(false)
  expect slide.cancel(finger_at(0.0, 40.0)) is none and slide.want(3) is none

  // A second finger lands in the middle of the scroll, and outstays the first.
  slide.start_touch(true)
  slide.end_touch(true)
  expect slide.want(12) is none
  slide.end_touch(false)
  expect slide.want(6) == 6
}

test "a pen waits as a finger does, and a mouse doesn't" {
  pen = each(true, false)
  var slide = Slide()
  slide.press(PointerEvent { pen }, 5)
  expect slide.want(9) == if pen { none } else { some(9) }
}
