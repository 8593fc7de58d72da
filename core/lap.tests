// Moves a shaft with 100 counts in a turn from count 99, a step each 1/8 s. A turn needs 10
// samples.
fn turns_of(steps: [Int]) -> List<Turn> {
  var lap = Lap.new(100, 10), position = 99, turns = List<Turn>()
  for step in steps {
    move = Move { from: position.floor_mod(100), step }
    if lap.advance(move, 0.125) is some(turn) { turns.push(turn) }
    position += step
  }

  turns
}

// The first lap is always partial, so it's left out.
fn flaws_of(steps: [Int]) -> List<Flaw?> { turns_of(steps)[1..].map(turn => turn.flaw) }

fn times(n: Size, step: Int) -> List<Int> { List.filled(n, step) }

test "the first lap is partial, and later ones have a speed" {
  partial = Turn { flaw: :partial, speed: none }
  expect turns_of(times(11, 10)) == [partial, Turn { flaw: none, speed: 0.8, blur: 0.01 }]
  expect turns_of(times(20, -10)) == [partial, Turn { flaw: none, speed: -0.8, blur: 0.01 }]
}

test "nine samples are too few" {
  expect flaws_of([10] + times(8, 11) + [12]) == [:too_few_samples]
}

test "standing still or trembling adds no samples" {
  trembling = [0, 0, -1, 1, 0, -1, 1]
  expect flaws_of([10] + trembling + times(8, 11) + [12]) == [:too_few_samples]
  expect flaws_of([10] + trembling + times(10, 10)) == [none]
}

test "a gap spoils a turn that has plenty of samples" {
  expect flaws_of([1, 19] + times(81, 1)) == [none]
  expect flaws_of([1, 20] + times(80, 1)) == [:gap]
}

test "a gap across angle zero spoils the turns on both sides" {
  expect flaws_of(times(90, 1) + [20] + times(191, 1)) == [:gap, :gap, none]
}

test "going back spoils a turn" {
  expect flaws_of(times(50, 1) + times(19, -1) + times(70, 1)) == [none]
  expect flaws_of(times(50, 1) + times(20, -1) + times(71, 1)) == [:backtracked]
}

test "leaving by the way in isn't a turn" {
  expect flaws_of(times(100, 1) + times(200, -1)) == [:partial, none]
  expect flaws_of([1, -1, 1, -1]) == [:partial, :partial, :partial]
}

test "a shaft that jumps whole turns still has a speed" {
  expect turns_of([250, 250])[1] == Turn { flaw: :too_few_samples, speed: 20.0, blur: 0.01 }
}

test "a turn with more samples than counts has its speed to within a sample" {
  steps = List.filled_by(400, i => if i % 2 == 0 { 1 } else { 0 })
  expect turns_of(steps)[1] == Turn { flaw: none, speed: 0.04, blur: 0.005 }
}

test "the blur comes from the longer of the waits at a turn's two ends" {
  (first_wait, last_wait) = each((2.0, 1.0), (1.0, 2.0))
  var lap = Lap.new(100, 10)
  _ = lap.advance(Move { from: 99, step: 1 }, first_wait)
  _ = lap.advance(Move { from: 0, step: 99 }, 1000.0 - last_wait)
  expect lap.advance(Move { from: 99, step: 1 }, last_wait)?.blur == 0.002
}
