test "the noise is the standard error of the mean" {
  var average = Average.new()
  for (re, im) in [(4.0, 1.0), (2.0, 1.0), (3.0, 2.0), (3.0, 0.0)] {
    average.add(Phasor { re, im }, speed: re, blur: 0.0, grain: 0.0)
  }

  measured = average.measurement()
  expect measured.wave.minus(Phasor { re: 3.0, im: 1.0 }).size() < 1e-15
  expect measured.speed == 3.0
  expect measured.noise.is_near((1.0 / 3.0).sqrt(), 1e-15)
}

test "the wobble is the largest change of speed, and not the latest" {
  var average = Average.new()
  for speed in [1.0, 2.0, 2.0] { average.add(zero, speed, blur: 0.0, grain: 0.0) }
  expect average.measurement().wobble.is_near((2.0).ln(), 1e-15)
}

test "the wobble leaves out what two turns' blur could explain" {
  var average = Average.new()
  for speed in [1.0, 2.0] { average.add(zero, speed, blur: 0.125, grain: 0.0) }
  expect average.measurement().wobble.is_near((2.0).ln() - 0.25, 1e-15)
}

test "the mean speed is only blurred by the ends of all its turns" {
  var average = Average.new()
  for blur in [0.25, 0.125] { average.add(zero, 1.0, blur, grain: 0.0) }
  expect average.measurement().blur == 0.125
}
