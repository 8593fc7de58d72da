test "a 16-bit counter wraps in the middle of a 1000-count turn" {
  var counter = Counter.new(65_536, 1000, 65_530)
  expect counter.turns == 0 and counter.offset == 530
  expect counter.advance(4) == Move { from: 530, step: 10 }
  expect counter.turns == 0 and counter.offset == 540
  expect counter.advance(64_000) == Move { from: 540, step: -1540 }
  expect counter.turns == -1 and counter.offset == 0
}

test "a signed counter wraps from its largest value to its smallest" {
  var counter = Counter.new(65_536, 100, 32_767)
  expect counter.advance(-32_768).step == 1
  expect counter.advance(32_766).step == -2
}

test "a 64-bit counter is followed by its low 32 bits" {
  var counter = Counter.new(max_counts, 100, Int.max_value())
  expect counter.advance(Int.min_value()).step == 1
}

test "every small counter follows the shaft out and back" {
  size = each(3..12)
  counts_per_turn = each(1..12)
  var counter = Counter.new(size, counts_per_turn, 0), position = 0
  for step in 1..=(size - 1) / 2 {
    for i in 0..90 {
      position += if i < 30 { step } else { -step }
      _ = counter.advance(position.floor_mod(size))
      expect counter.turns == position.floor_div(counts_per_turn)
      expect counter.offset == position.floor_mod(counts_per_turn)
    }
  }
}

test "a reading is placed the shorter way around the counter, ahead or behind" {
  var counter = Counter.new(65_536, 1000, 65_530)
  _ = counter.advance(4)
  expect counter.offset_of(65_530) == 530 and counter.offset_of(-6) == 530
  expect counter.offset_of(504) == 40 and counter.offset_of(64_000) == 0
  expect counter.offset_of(4 + 32_768) == 308 and counter.offset_of(4 + 32_769) == 773
}
