type Small = Int where 0 <= it <= 4
type SmallDate = Int where -6 <= it <= 6
type Budget = Int where 0 <= it <= 12

// An item's range and its price, and the gap after it.
type Sample { low: SmallDate, longer: Small, price: Small, least: Small, slack: Small }

fn cost_at(pieces: [Piece], date: Int) -> i128? {
  pieces.first_where(piece => piece.low <= date <= piece.high).map(piece => piece.cost)
}

test "the pieces agree with a cost for each date" (samples: [Sample; 6], budget: Budget) {
  // The table's first entry is for this date, and no sample moves a cost past its last.
  origin = -10
  var table = List.filled_by(70, at => if at <= 20 { some(i128(0)) } else { none })
  var pieces: List<Piece> = [Piece { low: origin, high: origin + 20, cost: 0 }]
  for count, sample in samples[..] {
    (high, most) = (sample.low + sample.longer, sample.least + sample.slack)
    charged = charge(pieces, sample.low, high, sample.price, budget)
    pieces = costs_after(charged, Passage { least: sample.least, most })
    for at, edit entry in table {
      if entry is some(cost) and not (sample.low <= origin + at <= high) {
        entry = if cost + sample.price <= budget { cost + sample.price } else { none }
      }
    }

    table = List.filled_by(table.size, at => {
      table[max(at - most, 0)..max(at - sample.least + 1, 0)].filter_map(entry => entry).min()
    })

    for at, entry in table { expect cost_at(pieces, origin + at) == entry }

    // Only a range makes more pieces, which is what limits the time.
    expect pieces.size <= 2 * count + 3
  }
}

test "pieces of the same cost are joined when the dearer dates between them are gone" {
  pieces = [
    Piece { low: 0, high: 0, cost: 1 },
    Piece { low: 1, high: 1, cost: 2 },
    Piece { low: 2, high: 2, cost: 1 },
  ]
  expect costs_after(pieces, Passage { most: 2 }) == [Piece { low: 0, high: 4, cost: 1 }]
  expect costs_after(pieces, Passage { least: 5, most: eternity })
    == [Piece { low: 5, high: dusk, cost: 1 }]
}

test "only the dates at which a passage may end are left" {
  pieces = [Piece { low: 0, high: 4, cost: 1 }, Piece { low: 5, high: 9, cost: 2 }]
  expect costs_after(pieces, Passage { most: 2, low: 6, high: 8 })
    == [Piece { low: 6, high: 6, cost: 1 }, Piece { low: 7, high: 8, cost: 2 }]
  expect costs_after(pieces, Passage { most: 2, low: 7 }) == [Piece { low: 7, high: 11, cost: 2 }]
  expect costs_after(pieces, Passage { most: 2, low: 12 }).is_empty()
}
