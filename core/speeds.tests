const edges = [5.0, 10.0]

test "every speed has a band, and each direction has its own" {
  speeds = [0.001, 5.0, 9.99, 10.0, F64.infinity()]
  expect speeds.map(speed => band_of(edges, speed)) == [0, 1, 1, 2, 2]
  expect speeds.map(speed => band_of(edges, -speed)) == [3, 4, 4, 5, 5]
  expect band_of([], 3.0) == 0 and band_of([], -3.0) == 1
}

test "a band is kept until the speed is 2% past its edge" {
  speeds = [4.89, 4.91, 10.19, 10.21, -7.0]
  expect speeds.map(speed => next_band(edges, 1, speed)) == [0, 1, 1, 2, 4]
  expect speeds.map(speed => next_band(edges, 4, -speed)) == [3, 4, 4, 5, 1]
}

test "a speed only moves as far as a turn shows that it must, unless it has clearly changed" {
  sign = each(1.0, -1.0)
  expect steadied(8.5 * sign, 8.0 * sign, 0.125) == 8.5 * sign
  expect steadied(9.5 * sign, 8.0 * sign, 0.125) == 9.0 * sign
  expect steadied(6.5 * sign, 8.0 * sign, 0.125) == 7.0 * sign
  expect steadied(each(10.5, 5.5, -8.0) * sign, 8.0 * sign, 0.125) == 8.0 * sign
}

test "a speed of zero or infinity is taken as it is" {
  speed = each(0.0, F64.infinity())
  expect steadied(each(0.0, 1.0, F64.infinity()), speed, 0.125) == speed
}

test "a band is known by its direction and its two edges" {
  expect span_of([5.0, 15.0], 0) == Span { is_backward: false, from: 0.0, to: 5.0 }
  expect span_of([5.0, 15.0], 2) == Span { is_backward: false, from: 15.0, to: none }
  expect span_of([5.0, 15.0], 4) == Span { is_backward: true, from: 5.0, to: 15.0 }
  expect span_of([], 1) == Span { is_backward: true, from: 0.0, to: none }
}
