// The least that it costs to give one item each date, as a list of pieces in order of date. A date
// that's in no piece can't be afforded.

must not panic

// Far beyond any date that a range and the gaps can lead to, so these stand for the open sides.
pub const dawn: i128 = -(1 << 120)
pub const dusk: i128 = (1 << 120) - 1

// No two dates are this far apart, so it stands for the most of gaps that have none.
pub const eternity: i128 = 1 << 121

// The dates from low to high, which all cost the same.
pub data Piece { low: i128, high: i128, cost: i128 }

// The costs of an item that comes from least to most later. Each date takes the cheapest that leads
// to it.
pub fn carry(pieces: [Piece], least: i128, most: i128) -> List<Piece> {
  var carried = List<Piece>()
  carried.reserve(pieces.size)
  for piece in pieces {
    wider = Piece { low: piece.low + least, high: min(piece.high + most, dusk), cost: piece.cost }
    if wider.low <= dusk { overlay(edit carried, wider) }
  }

  carried
}

// Adds a piece that ends no sooner than the others, and leaves the cheaper wherever it overlaps
// them. From its start on, their costs only rise, so those that it undercuts are the last ones.
fn overlay(edit pieces: List<Piece>, piece: Piece) {
  while pieces.last() is some(last) and last.low >= piece.low and last.cost >= piece.cost {
    _ = pieces.pop()
  }

  end = pieces.size - 1
  if pieces.is_empty() or pieces[end].high < piece.low {
    pieces.push(piece)
  } else if pieces[end].cost > piece.cost {
    pieces[end].high = piece.low - 1
    pieces.push(piece)
  } else if pieces[end].cost == piece.cost {
    pieces[end].high = piece.high
  } else if pieces[end].high < piece.high {
    pieces.push(Piece { ..piece, low: pieces[end].high + 1 })
  }
}

// Adds the price to each date outside low..=high, and drops those that it takes over the budget.
pub fn charge(pieces: [Piece], low: i128, high: i128, price: i128, budget: i128) -> List<Piece> {
  var charged = List<Piece>()
  charged.reserve(pieces.size)
  for piece in pieces {
    cost = piece.cost + price
    if piece.low < low and cost <= budget {
      charged.push(Piece { low: piece.low, high: min(piece.high, low - 1), cost })
    }

    if piece.low <= high and low <= piece.high {
      charged.push(Piece { ..piece, low: max(piece.low, low), high: min(piece.high, high) })
    }

    if piece.high > high and cost <= budget {
      charged.push(Piece { low: max(piece.low, high + 1), high: piece.high, cost })
    }
  }

  charged
}

// Whether some date in low..=high is within the budget when its two costs are added. The second
// list is of mirrored dates, so it's read from its end.
pub fn can_afford(pieces: [Piece], mirrored: [Piece], low: i128, high: i128, budget: i128) -> Bool {
  var at = 0, left = mirrored.size
  while at < pieces.size and left > 0 {
    (ours, theirs) = (pieces[at], mirrored[left - 1])
    (their_low, their_high) = (-1 - theirs.high, -1 - theirs.low)
    if max(low, max(ours.low, their_low)) <= min(high, min(ours.high, their_high))
        and ours.cost + theirs.cost <= budget {
      return true
    }

    if ours.high < their_high { at += 1 } else { left -= 1 }
  }

  false
}
