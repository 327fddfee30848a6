test "a drag pulls by how far it has come down, and steps by how far it has gone across" {
  var grip = Grip()
  grip.press(1, (200.0, 100.0))
  grip.move(1, (90.0, 155.0))
  expect grip.reach() == Reach(pull: 0.5, step: -1.0)
  grip.lift(1)
  expect grip.reach() == Reach()
}

test "a tap is a tug for half a second, but a drag that comes back to its start isn't" {
  var grip = Grip()
  grip.press(1, (0.0, 0.0))
  grip.move(1, (2.0, 2.0))
  grip.lift(1)
  grip.pass_time(0.4)
  expect grip.reach() == Reach(pull: 1.0)
  grip.pass_time(0.2)
  expect grip.reach() == Reach()

  grip.press(1, (0.0, 0.0))
  grip.move(1, (0.0, 50.0))
  grip.move(1, (0.0, 0.0))
  grip.lift(1)
  expect grip.reach() == Reach()
}

test "a second finger neither takes the line nor drops it" {
  var grip = Grip()
  grip.press(1, (0.0, 0.0))
  grip.move(1, (0.0, 55.0))
  grip.press(2, (300.0, 300.0))
  grip.move(2, (0.0, 0.0))
  grip.lift(2)
  expect grip.reach() == Reach(pull: 0.5)
}

test "a touch that's interrupted isn't a tug" {
  var grip = Grip()
  grip.press(1, (0.0, 0.0))
  grip.cancel(1)
  expect grip == Grip()
}

test "a key that repeats is still let go by one release" {
  var grip = Grip()
  for key in [Key.left, Key.left, Key.down] { grip.hold_key(key) }
  expect grip.reach() == Reach(pull: 1.0, step: -1.0)
  grip.release_key(:left)
  expect grip.reach() == Reach(pull: 1.0)
}

type Arrow = Int where 0 <= it <= 3

test "the held arrows add up: down pulls, up gives slack, and left and right step that way" (
  events: List<(Arrow, Bool)>,
) {
  names = ["ArrowDown", "ArrowUp", "ArrowLeft", "ArrowRight"]
  var grip = Grip(), held = [0.0; 4]
  for (arrow, is_press) in events {
    key = Key.all.first_where(key => key.event_key == names[arrow]) else panic("it has no key")
    if is_press { grip.hold_key(key) } else { grip.release_key(key) }
    held[arrow] = if is_press { 1.0 } else { 0.0 }

    [down, up, left, right] = held
    expect grip.reach().pull == down - 0.6 * up and grip.reach().step == right - left
  }
}
