import error

test "a link whose total is too large for an Int is refused" {
  var usage = Usage.new()
  usage.add_minutes(0, [Int.max_value() - 1, 1])
  expect usage.add_minutes(60, [1]) fails error.Error { status: 422, .. }
}
