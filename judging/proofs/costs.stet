// Why only the last pieces have to be looked at when another is laid over them.

part of costs

spec fn end_by(pieces: [Piece], date: Int) -> Bool {
  every piece in pieces { piece.high <= date }
}

// From this date to their end, the pieces leave no date out and never get cheaper.
spec fn rise_from(pieces: [Piece], date: Int) -> Bool {
  every i, piece in pieces {
    if piece.low > date {
      i > 0 and pieces[i - 1].high + 1 == piece.low and pieces[i - 1].cost <= piece.cost
    }
  }
}

proof fn last_cost_is_enough(pieces: [Piece], from: Int) {
  require rise_from(pieces, from)
  claim if pieces.last() is some(last) {
    every date: i128, cost: i128 {
      if from <= date <= last.high and last.cost <= cost { offers(pieces, date, cost) }
    }
  }

  if pieces.size > 0 { last_cost_is_enough(pieces[..pieces.size - 1], from) }
}

// The two pieces share a date in low..=high, and together they're within the budget.
spec fn Piece.meets(self, mirrored: Piece, low: Int, high: Int, budget: Int) -> Bool {
  max(low, max(@low, -1 - mirrored.high)) <= min(high, min(@high, -1 - mirrored.low))
    and @cost + mirrored.cost <= budget
}
