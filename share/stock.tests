fn free_each_week(stock: [Int]) -> List<Int> {
  List.filled_by(stock.size, week => free(stock, week))
}

test "fruit in the coolstore isn't free if a later sailing needs it" {
  stock = project([100, 100, 0, 50], [0, 30, 150, 0])
  expect stock == [100, 170, 20, 70]
  expect free_each_week(stock) == [20, 20, 20, 70]
  expect tightest_week(stock, 0, no_load) == 2
  expect first_short_week(stock) is none
}

test "nothing is free up to a short week, and a week with no stock left isn't short" {
  stock = [50, 0, -10, -40, 30]
  expect free_each_week(stock) == [0, 0, 0, 0, 30]
  expect first_short_week(stock) == some(2)
}

test "a shipment can reuse its own trays, but not before they're packed" {
  (stock, holds) = ([40, 90, 5, 25], Load { week: 2, trays: 100 })
  expect List.filled_by(4, week => room(stock, week, holds)) == [40, 90, 105, 125]
}

test "a shipment in a short week can keep its trays, and can't add to them" {
  expect room([80, -30, 10], 1, Load { week: 1, trays: 100 }) == 100
}

test "the first of two equally tight weeks is named" {
  expect tightest_week([9, 4, 7, 4], 0, no_load) == 1
}

test "no missing tray counts twice" {
  stock = [-10, -30, -25, 40, -30, -31]
  expect List.filled_by(6, week => missing(stock, week)) == [10, 20, 0, 0, 0, 1]
  expect List.filled_by(3, week => missing([50, 0, -5], week)) == [0, 0, 5]
}
