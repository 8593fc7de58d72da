// Takes an error after a step, whose expected change is all that's meant.
fn Watch.see(
  edit self,
  size: F64,
  noise: F64 = 0.01,
  expected: F64 = 0.0,
  stride: F64 = 0.0,
  possible: F64 = 0.0,
) {
  allowance = Allowance { meant: expected, possible, is_fall_suspect: false }
  @observe(Reading { size, noise, expected, stride }, allowance)
}

// Starts from an error of 1.
fn strikes_after(sizes: [F64], expected: F64 = 0.0, stride: F64 = 0.0) -> Int {
  var watch = Watch.new(1.0)
  for size in sizes { watch.see(size, expected: expected, stride: stride) }
  watch.strikes
}

test "each clear rise is a strike, until a clear fall" {
  expect strikes_after([1.2, 1.4, 1.6]) == 3
  expect strikes_after([1.2, 1.4, 1.2, 1.4]) == 1
}

test "noise is no strike" { expect strikes_after([1.01, 1.02, 1.03, 0.98, 1.04]) == 0 }

test "an error that creeps up is caught" {
  expect strikes_after(List.filled_by(20, i => 1.0 + 0.01 * F64(i))) == 3
}

test "staying high is only a strike after a step has backfired" {
  expect strikes_after([2.0, 2.0, 2.0]) == 1
  expect strikes_after([2.0, 2.0, 2.0], expected: -0.5) == 3
}

test "swinging up and down isn't a recovery, but falling steadily is" {
  expect strikes_after([2.0, 1.0, 2.0, 1.0, 2.0], expected: -0.5) == 3
  expect strikes_after([8.0, 4.0, 2.0, 2.0, 1.0], expected: -0.5) == 1
  expect strikes_after([8.0, 4.0, 2.0, 1.0, 0.5], expected: -0.5) == 0
}

test "a rise that was meant is no strike" {
  expect strikes_after([1.2, 1.4, 1.6], expected: 0.2) == 0
}

test "after a backfire, an error that drops back and then ignores what steps promise is a strike" {
  expect strikes_after([8.0, 7.0, 7.0, 7.0, 7.0, 7.0], expected: -0.5) == 3
  expect strikes_after([8.0, 7.0, 7.0, 7.0, 7.0, 7.0], expected: -0.04) == 1
}

test "a step that promises too little to see is only blamed if it's sizable, and follows a strike" {
  expect strikes_after([2.0, 3.0, 3.0], expected: -0.01, stride: 0.1) == 3
  expect strikes_after([2.0, 3.0, 3.0], expected: -0.01, stride: 0.01) == 2
  expect strikes_after([2.0, 2.0, 2.0], expected: -0.01, stride: 0.1) == 1
}

test "a step isn't blamed for a rise that came before it, and was hidden by noise" {
  var watch = Watch.new(1.0)
  watch.see(2.0, noise: 0.5)
  for _ in 0..3 { watch.see(1.9, expected: -0.1, stride: 0.1) }
  expect watch.strikes == 1
}

test "a fall that comes in time pays off what was promised" {
  expect strikes_after([8.0, 7.0, 7.0, 6.0, 6.0, 5.0, 5.0, 4.0, 4.0], expected: -0.5) == 1
}

test "only the part of a rise that's past its excuse is a strike, and an excuse isn't saved up" {
  var watch = Watch.new(1.0)
  for size in [1.5, 2.0, 2.0, 2.0] { watch.see(size, possible: 0.5) }
  expect watch.strikes == 0
  watch.see(2.7, possible: 0.5)
  expect watch.strikes == 1
}

test "a large cut keeps the count of worsenings, and only excuses the next error" {
  var watch = Watch.new(1.0)
  watch.see(2.0, expected: -0.5, stride: 0.5)
  watch.note_large_cut()
  watch.observe_after_large_cut(9.0, noise: 0.01)
  watch.see(9.0)
  expect watch.strikes == 1

  watch.note_large_cut()
  watch.see(10.0)
  expect watch.strikes == 2 and not watch.had_large_cut
}
