test "a phasor gives back its size and phase" {
  wave = Phasor.polar(2.0, -1.0)
  expect wave.size().is_near(2.0, 1e-15) and wave.phase().is_near(-1.0, 1e-15)
}

test "a power of an angle is a multiple of it" {
  order = each(0, 1, 2, 7, 1000)
  expect Phasor.polar(1.0, 0.3).power(order).minus(Phasor.polar(1.0, 0.3 * F64(order))).size()
    < 1e-12
}

test "a phasor that's cut to fit keeps its phase, and all of the size that's allowed" (
  size_scale: i8,
  most_scale: i8,
  seed: u16,
) {
  wave = Phasor.polar((10.0).powi(Int(size_scale)), F64(seed))
  most = (1.0 + F64(seed) / 7.0) * (10.0).powi(Int(most_scale))
  wanted = Phasor.polar(min(most, wave.size()), F64(seed))
  expect wave.capped(most).minus(wanted).size() <= 1e-14 * wanted.size()
}
