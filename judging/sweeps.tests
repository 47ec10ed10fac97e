import ../clues { Gap }
import ./trust { Trust }

fn cost(dates: [Int?], gap: Gap, trusts: [Trust]) -> i128 {
  items = dates.map(date => Range { earliest: date, latest: date })
  cheapest_cost(Evidence { items, gaps: List.filled(dates.size - 1, gap), trusts })
}

const one = Trust.level(1)

test "clues that can all be right cost nothing" {
  expect cost([1, none, 3], Gap { least: 1, most: 1 }, [one; 3]) == 0
  expect cost([none], Gap {}, [:level(-5)]) == 0
}

test "the cheaper side of a conflict is paid for" {
  expect cost([9, 1, 2, 3], Gap {}, [:level(2), one, one, one]) == 2
  expect cost([9, 1, 2, 3], Gap {}, [each(Trust.level(4), :certain), one, one, one]) == 3
}

test "gaps add up across undated items" {
  gap = Gap { least: 2, most: 3 }
  expect cost([0, none, each(4, 6)], gap, [one; 3]) == 0
  expect cost([0, none, each(3, 7)], gap, [one; 3]) == 1
}

test "a date that a certain range rules out stays out, however wide the next gap is" {
  items = [Range.exactly(0), Range.between(5, 9), Range.exactly(7)]
  trusts = [Trust.level(3), :certain, one]
  expect cheapest_cost(Evidence { items, gaps: [Gap { most: 0 }, Gap {}], trusts }) == 3
}

test "a cost may be more than an Int holds" {
  expect cost([4, 3, 2, 1], Gap {}, [Trust.level(Int.max_value()); 4]) == i128(Int.max_value()) * 3
}
