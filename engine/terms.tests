test "terms read back as they were pushed" (values: List<u8?>) {
  var terms = Terms<u8>.new()
  for value in values { terms.push(value) }

  expect terms.size == values.size
  expect terms.leading_zeros == (values.find_where(value => value is not none) else values.size)
  for index, value in values { expect terms.nonzero(index) == value }
}

test "zeros at either end take no room" {
  var terms = Terms<u8>.new()
  for index in 0..1000 {
    terms.push(if index is 500 | 502 { 7 } else { none })
  }

  expect terms.span == [7, none, 7] and terms.end() == 503
}
