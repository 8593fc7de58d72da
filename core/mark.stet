// Where the encoder's index mark is. It's fixed to the shaft, so it shows how far the zero has
// moved.

// A part of a turn from angle zero, which means the same whatever the counts in a turn.
pub type Place = F64 where 0.0 <= it <= 1.0

pub type Mark =
  | unknown
  | carried(Place)  // It comes from a save with the same zero, and holds until one is given.
  | awaited(Place)  // It comes from a save with another zero, and so do all the timings.
  | given(Place)

pub fn Mark.place(self) -> Place? {
  match self {
    :unknown => none
    :carried(place) | :awaited(place) | :given(place) => place
  }
}
