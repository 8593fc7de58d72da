const usual = Settings {
  harmonics: [1, 2],
  counts_per_turn: 16,
  counter_size: 16,
  band_edges: [],
  limit: 3.0,
  trial: 0.125,
  step: 1.0,
  patience: 1,
}

// Gives the band a measurement for each pair of errors.
fn Band.see(edit self, pairs: [[F64; 2]]) {
  for errors in pairs {
    averages = errors.map(re => {
      var average = Average.new()
      for _ in 0..2 { average.add(Phasor { re, im: 0.0 }, speed: 1.0) }
      average
    })

    @learn(averages, usual)
  }
}

fn Band.has_sizes(self, sizes: [F64; 2]) -> Bool {
  [0, 1].all(i => @harmonics[i].correction.size().is_near(sizes[i], 1e-12))
}

test "the limit wins when two best corrections don't fit together" {
  var band = Band.new(2)
  band.see([[2.0, 0.5], [2.125, 0.625], [2.0, 0.5]])
  expect band.has_sizes([2.0, 0.5])

  // The first does best with 2, and then needs less. The second then does best with 2 as well.
  band.see([[0.0, 0.1], [-0.1, 0.1]])
  for _ in 0..13 { band.see([[-0.1, 0.1]]) }
  expect band.has_sizes([0.6, 2.0])
  band.see([[0.0, 0.0], [9.0, 9.0]])
  expect band.harmonics.all(harmonic => harmonic.stage is :frozen) and band.has_sizes([2.0, 1.0])
}

test "a harmonic that freezes takes its room back from the others at once" {
  var band = Band.new(2)
  band.see([[2.0, 0.5], [2.125, 0.625], [2.0, 0.5], [0.0, 0.1]])
  for _ in 0..14 { band.see([[-0.1, 0.1]]) }
  band.see([[9.0, 0.1]])
  expect band.harmonics[1].is_limited and band.has_sizes([2.0, 1.0])
}
