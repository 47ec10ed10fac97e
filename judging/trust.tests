import ../tests/helpers { refusal }

const box = [Range.unknown(), Range.not_before(1), Range.not_after(2)]

test "each item needs a trust" {
  trusts = List.filled(each(0, 2, 4), Trust.level(0))
  expect refusal(() => validate_trusts(box, trusts)) == "there has to be one trust for each item"
}

test "the first trust below 1 is named, unless its range is unknown" {
  low = Trust.level(each(0, -1, Int.min_value()))
  expect refusal(() => validate_trusts(box, [low, low, low])) == "item 1's trust is less than 1"
  expect refusal(() => validate_trusts(box, [low, :level(1), low]))
    == "item 2's trust is less than 1"
  expect refusal(() => validate_trusts(box, [low, :level(Int.max_value()), :certain])) == "accepted"
}
