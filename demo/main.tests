test "the letters are dated" {
  lines = report(box_of_letters(), Gap { least: 14 }).lines().map(line => copy line)
  expect lines[1] == "Leaving home  unbounded   1850-11-05  1851-02-16"
  expect lines[4] == "The fever     1851-03-30  1851-10-23  1851-12-31"
}

test "a conflict is explained by the letters' subjects" {
  expect report(box_of_letters(), Gap { least: 14, most: 90 })
    == "\"Safe arrival\" and \"The wedding\" are at least 587 days apart, "
      + "but the gaps between them total at most 450."
}

test "a wrong year is set aside and explained" {
  lines = report_doubts(box_with_a_wrong_year(), Gap { least: 14 }).lines().map(line => copy line)
  expect lines[4] == "The fever     rejected     1851-10-23"
  expect lines[6] == "A proposal    kept         1852-06-14"
  expect lines[9..] == ["\"The fever\" and \"A proposal\" are out of order by at least 1462 days."]
}
