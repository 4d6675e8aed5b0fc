import ../map/samples { merge_and_fork }

test "going straight on sorts before turning off, and that before getting off" {
  routes = Routes.of(merge_and_fork())
  var destinations: List<Size> = [2, 3, 4, 5]
  destinations.sort_with((one, other) => rides_ahead(routes, 0, one, other))
  expect destinations == [4, 5, 3, 2]
}
