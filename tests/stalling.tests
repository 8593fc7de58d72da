// What is and isn't taken for a harmonic that has stalled.

import onceperturn { Settings }
import ./rig { Rig, roomy }

test "with the drive off, a harmonic is frozen at its best correction until it's thawed" {
  var rig = Rig.new()
  rig.gain = 0.0
  _ = rig.run(40)
  expect rig.report().status == :frozen and rig.report().correction.size().is_near(1.2, 0.05)
  _ = rig.run(160)
  expect rig.peak_correction <= 4.5

  rig.gain = 1.0
  expect rig.run(100) < 0.1 and rig.report().status == :frozen
  rig.canceller.thaw()
  _ = rig.run(100)
  expect rig.report().status == :cancelling and rig.left() < 0.01
}

test "a drive that's off is noticed through noise, whichever turn it went off in" {
  var rig = Rig.new(turns: each(100..105), noise: 0.05)
  rig.gain = 0.0
  _ = rig.run(40)
  expect rig.report().status == :frozen and rig.report().correction.size().is_near(1.2, 0.05)
  _ = rig.run(160)
  expect rig.peak_correction <= 4.5
}

test "a drive that's off is noticed when the steps are small" {
  var rig = Rig.new(Settings { ..roomy, step: 0.02 }, turns: 600)
  expect rig.report().status == :cancelling
  rig.gain = 0.0
  _ = rig.run(400)
  expect rig.report().status == :frozen and rig.report().correction.size() < 1.25
}

test "a drive that loses half its gain hasn't stalled" {
  var rig = Rig.new()
  rig.gain = 0.5
  _ = rig.run(500)
  expect rig.report().status == :cancelling and rig.left() < 0.01
  expect rig.report().correction.size().is_near(2.4, 0.01)
}

test "a harmonic that follows a gentle drift hasn't stalled" {
  var rig = Rig.new()
  for _ in 0..200 {
    rig.disturbance.re += 0.021
    _ = rig.run(1)
  }

  expect rig.report().status == :cancelling and rig.left().is_near(0.21, 0.005)
}

test "a harmonic that's merely limited hasn't stalled" {
  rig = Rig.new(Settings { ..roomy, limit: 0.5 }, turns: 600)
  expect rig.report().status == :limited and rig.left().is_near(0.7, 0.005)
}
