// Laws about several calls. Each is a function that makes those calls, and is only here to be
// proved.

import ./core/counter { Counter, Counts }

// Wherever the shaft really goes, a counter that's read before it has moved by half its size knows
// exactly how far it went.
pub fn follow_shaft(size: Counts, counts_per_turn: Counts, path: [Int]) -> Counter {
  require not path.is_empty()
  require every i in 1..path.size { -size < 2 * (path[i] - path[i - 1]) < size }
  claim result.position() == path[0].floor_mod(counts_per_turn) + path[path.size - 1] - path[0]

  var counter = Counter.new(size, counts_per_turn, path[0])
  for i in 1..path.size {
    invariant counter.size == size and counter.reading == path[i - 1].floor_mod(size)
    invariant counter.position() == path[0].floor_mod(counts_per_turn) + path[i - 1] - path[0]

    _ = counter.advance(path[i].floor_mod(size))
  }

  counter
}
