// Shares the limit among harmonics that together want more than it allows.

// Sizes that were fitted to a limit can add up to this part more or less than it, by rounding.
pub const limit_tolerance = 1e-12

// The size of correction that a harmonic wants, and how much error each unit of it removes.
pub data Bid { size: F64, response: F64 }

// Cuts the bids until they add up to the room, in the way that leaves the least squared error. That
// is to cut each in inverse proportion to its response squared, so a harmonic that the machine
// hardly responds to can't crowd out the others. A bid above zero needs a response above zero.
pub fn share(edit bids: [Bid], room: F64) {
  // Each pass either cuts enough, or cuts some bid to nothing.
  for _ in 0..bids.size {
    excess = bids.sum(bid => bid.size) - room
    if excess <= 0.0 { return }

    var weakest = F64.infinity()
    for bid in bids {
      if bid.size > 0.0 { weakest = min(weakest, bid.response) }
    }

    total_give = bids.sum(bid => bid.give(weakest))
    for edit bid in bids {
      bid.size = max(0.0, bid.size - excess * (bid.give(weakest) / total_give))
    }
  }
}

// This is relative to the weakest response, so that it can't overflow.
fn Bid.give(self, weakest: F64) -> F64 {
  if @size > 0.0 { (weakest / @response).powi(2) } else { 0.0 }
}
