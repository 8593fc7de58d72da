// Sorts speeds into bands. The forward bands come first, slowest to fastest, and then the backward
// ones. They're separate because a lag in time shifts the angle the other way going backward.

// How far past its edge a band reaches, as a part of the edge's speed. Without this, a machine that
// runs right at an edge would keep switching bands, and learn in neither.
const overlap = 0.02

// A change of 1% in speed is taken to change a disturbance by up to this many percent. An unbalance
// grows by 2, and its timing shifts too.
pub const speed_sensitivity = 3.0

pub fn band_count(edges: [F64]) -> Int { 2 * (edges.size + 1) }

// A band's direction and edges. The fastest has no top.
pub data Span { is_backward: Bool, from: F64, to: F64? }

pub fn span_of(edges: [F64], band: Size) -> Span {
  is_backward = band > edges.size
  rank = if is_backward { band - edges.size - 1 } else { band }
  Span { is_backward, from: edges.get(rank - 1) else 0.0, to: edges.get(rank) }
}

// A speed that's exactly at an edge is in the faster band.
pub fn band_of(edges: [F64], speed: F64) -> Int {
  claim 0 <= result < band_count(edges)
  claim (result > edges.size) == (speed < 0.0)

  // A band's speeds are at or above each edge below it, and under the rest.
  claim if is_rising(edges) {
    rank = if speed < 0.0 { result - edges.size - 1 } else { result }
    every i, edge in edges { (edge <= speed.abs()) == (i < rank) }
  }

  rank = edges.count(edge => edge <= speed.abs())
  if speed < 0.0 { edges.size + 1 + rank } else { rank }
}

pub spec fn is_rising(edges: [F64]) -> Bool {
  every i in 0..edges.size {
    every j in i + 1..edges.size { edges[i] < edges[j] }
  }
}

// Whether a band holds a speed, or would if that were 2% faster or slower.
pub spec fn reaches(edges: [F64], band: Int, speed: F64) -> Bool {
  band == band_of(edges, speed)
    or band_of(edges, speed / 1.02) <= band <= band_of(edges, speed / 0.98)
}

pub fn next_band(edges: [F64], current: Int, speed: F64) -> Int {
  claim result == if reaches(edges, current, speed) { current } else { band_of(edges, speed) }

  is_near =
    band_of(edges, speed / (1.0 + overlap)) <= current <= band_of(edges, speed / (1.0 - overlap))
  if is_near { current } else { band_of(edges, speed) }
}

// A turn's speed may be out by `blur` of itself, so even a steady shaft's jitters. If the speed
// before could be the same one, this keeps as close to it as the turn allows.
pub fn steadied(before: F64, speed: F64, blur: F64) -> F64 {
  ratio = before / speed
  if (ratio - 1.0).abs() <= 2.0 * blur {
    speed * min(max(ratio, 1.0 - blur), 1.0 + blur)
  } else {
    speed
  }
}

// As a part of the speed. Samples with no time between them give an infinite speed.
pub fn speed_change(from: F64, to: F64) -> F64 {
  if from == to { 0.0 } else { (to / from).abs().ln().abs() }
}

// The same, but zero unless the speed rose.
pub fn speed_gain(from: F64, to: F64) -> F64 {
  if to.abs() > from.abs() { speed_change(from, to) } else { 0.0 }
}
