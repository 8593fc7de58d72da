test "a phasor gives back its size and phase" {
  wave = Phasor.polar(2.0, -1.0)
  expect wave.size().is_near(2.0, 1e-15) and wave.phase().is_near(-1.0, 1e-15)
}

test "a power of an angle is a multiple of it" {
  order = each(0, 1, 2, 7, 1000)
  expect Phasor.polar(1.0, 0.3).power(order).minus(Phasor.polar(1.0, 0.3 * F64(order))).size()
    < 1e-12
}
