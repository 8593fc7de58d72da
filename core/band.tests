const usual = Settings {
  harmonics: [1, 2],
  counts_per_turn: 16,
  counter_size: 16,
  band_edges: [],
  limit: 3.0,
  trial: 0.125,
  step: 1.0,
  patience: 1,
}

// Gives the band a measurement for each pair of errors.
fn Band.see(edit self, pairs: [[F64; 2]]) { @see_with(usual, pairs) }

fn Band.see_with<n>(edit self, settings: Settings, rows: [[F64; n]]) {
  for errors in rows {
    averages = errors.map(re => {
      var average = Average.new()
      for _ in 0..2 {
        average.add(Phasor { re, im: 0.0 }, speed: 1.0, blur: 0.0, grain: 0.0)
      }

      average
    })

    @learn(averages, SmallCuts.new(n), settings)
  }
}

fn Band.has_sizes(self, sizes: [F64; 2]) -> Bool {
  [0, 1].all(i => @harmonics[i].correction.size().is_near(sizes[i], 1e-12))
}

test "the limit wins when two best corrections don't fit together" {
  var band = Band.new(2)
  band.see([[2.0, 0.5], [2.125, 0.625], [2.0, 0.5]])
  expect band.has_sizes([2.0, 0.5])

  // The first does best with 2, and then needs less, but its error never gets under the trial's
  // effect. The second then does best with 2 as well.
  band.see([[-0.2, 0.3]])
  for _ in 0..6 { band.see([[-0.2, 0.2]]) }
  expect band.has_sizes([0.6, 2.0])
  band.see([[-0.2, 0.0], [9.0, 9.0]])
  expect band.harmonics.all(harmonic => harmonic.stage is :frozen) and band.has_sizes([2.0, 1.0])

  // What rounding leaves of the limit isn't room to grow into.
  frozen = band.harmonics.map(harmonic => harmonic.correction)
  band.see([[0.0, 0.0], [0.0, 0.0]])
  expect band.harmonics.map(harmonic => harmonic.correction) == frozen
}

test "a harmonic that freezes takes its room back from the others at once" {
  var band = Band.new(2)
  band.see([[2.0, 0.5], [2.125, 0.625], [2.0, 0.5], [-0.2, 0.3]])
  for _ in 0..6 { band.see([[-0.2, 0.2]]) }
  band.see([[9.0, 0.2]])
  expect band.harmonics[1].is_limited and band.has_sizes([2.0, 1.0])
}

test "the others give way to a harmonic that freezes in proportion to their sizes" {
  settings = Settings { ..usual, harmonics: [1, 2, 3], step: 0.5, limit: 6.0 }
  var band = Band.new(3)
  band.see_with(settings, [[4.0, 1.0, 1.0], [4.125, 1.125, 1.125], [4.0, 1.0, 1.0]])

  // The first does best with 2, and then hands its room to the other two, which need the same.
  band.see_with(settings, [[-0.2, 1.0, 1.0]])
  for _ in 0..15 { band.see_with(settings, [[-0.2, 0.2, 0.2]]) }
  expect band.harmonics[1].correction.size() > 2.4

  band.see_with(settings, [[9.0, 0.2, 0.2]])
  sizes = band.harmonics.map(harmonic => harmonic.correction.size())
  expect sizes[0].is_near(2.0, 1e-12)
    and sizes[1].is_near(2.0, 1e-12)
    and sizes[2].is_near(2.0, 1e-12)
}

test "a harmonic that would need far more than the limit still gets just what the others leave" {
  var band = Band.new(2)
  band.see([[2.0, 1e-30], [2.125, 2e-30], [2.0, 1e-30], [0.0, 1e-30]])
  band.see_with(Settings { ..usual, patience: 9 }, [[0.0, 1e-12]])
  expect band.harmonics[0].correction.size().is_near(2.0, 1e-6)
  expect band.harmonics[1].correction.size().is_near(1.0, 1e-6)
}
