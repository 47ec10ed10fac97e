test "paces compare as fractions do" (a: i16, b: u8, c: i16, d: u8) {
  (left, right) = (Pace { time: a, weight: Int(b) + 1 }, Pace { time: c, weight: Int(d) + 1 })
  expect left.is_below(right) == (left.time * right.weight < right.time * left.weight)
}

test "paces compare even when their cross products overflow" {
  tiny = Pace { time: 1, weight: 1 << 100 }
  huge = Pace { time: 1 << 64, weight: 1 }
  expect tiny.is_below(huge) and not huge.is_below(tiny)
  expect Pace { ..huge, time: -huge.time }.is_below(tiny)
}

test "large paces compare as the same fractions do in lowest terms" (a: i8, b: u8, c: i8, d: u8) {
  (left, right) = (Pace { time: a, weight: Int(b) + 1 }, Pace { time: c, weight: Int(d) + 1 })
  large = Pace { time: left.time * (1 << 100), weight: left.weight * (1 << 100) }
  expect large.is_below(right) == left.is_below(right)
  expect right.is_below(large) == right.is_below(left)
}

test "a length keeps each gap within its limits, and is rounded once" {
  third = Pace { time: 1, weight: 3 }
  var length = Length {}
  for gap in [Gap {}, Gap { least: 10 }, Gap {}, Gap { most: 100, weight: 999 }, Gap {}] {
    length.add(gap, third)
  }

  expect length.date_from(0, :forward, third) == 111
}
