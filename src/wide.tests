fn Wide.whole(self) -> i128 {
  parts = [@rounded, @rest].map(part => part.to_int() else panic("it fits in an Int"))
  i128(parts[0]) + i128(parts[1])
}

test "sums and products are exact where an F64's would be rounded" (a: i32, b: i32, c: i8, d: i8) {
  // This has up to 55 bits.
  exact = i128(a) * i128(b / 128)
  product = Wide(F64(a)).times(Wide(F64(b / 128)))
  expect product.whole() == exact

  (left, right) = (product.times(Wide(F64(c))), Wide(F64(d / 2)).times(product))
  expect left.plus(right).whole() == exact * (i128(c) + i128(d / 2))
  expect left.minus(right).whole() == exact * (i128(c) - i128(d / 2))
}

test "a scene's smallest number isn't lost beside its largest" {
  expect Wide(1e15).plus(Wide(1e-15)).minus(Wide(1e15)) == Wide(1e-15)
}

test "a product undoes a quotient to 30 digits" (a: i32, b: i32) {
  (top, bottom) = (Wide(F64(a)).times(Wide(0.1)), Wide(F64(b)).plus(Wide(0.3)))
  error = top.over(bottom).times(bottom).minus(top)
  expect error.rounded.abs() <= 1e-30 * top.rounded.abs()
}
