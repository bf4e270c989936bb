import ./samples { between }

fn inside(window: Window) -> List<Int> {
  [9, 10, 19, 20].filter(micros => window.has(Moment.epoch() + 1us * micros))
}

test "a window has its start, but not its end" { expect inside(between(10, 20)) == [10, 19] }

test "an end that isn't given is open" {
  expect inside(between(10, none)) == [10, 19, 20]
  expect inside(between(none, 20)) == [9, 10, 19]
  expect inside(Window {}) == [9, 10, 19, 20]
}
