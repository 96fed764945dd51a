fn march(day: time.Day) -> Date { Date { year: 2027, month: 3, day } }

const season = Calendar { starts: march(1), weeks: 4 }

test "a Sunday sailing is in the week that ends, and a Monday one in the next" {
  expect season.count_back(march(21), 14) == 0
  expect season.count_back(march(22), 14) == 1
}

test "a sailing on the day before the season isn't in its first week" {
  expect season.count_back(march(15), 14) == 0
  expect season.count_back(march(14), 14) == -1
}
