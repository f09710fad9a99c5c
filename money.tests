test "a fraction of a price is rounded to the nearest cent, and a half goes up" {
  expect Fraction.percent(30).of_price(8.32) == 2.50
  expect Fraction.percent(30).of_price(8.31) == 2.49
  expect Fraction.percent(50).of_price(0.01) == 0.01
  expect Fraction.percent(14.975).of_price(1000) == 149.75
}

test "a fraction of an amount is rounded to the nearest millionth, and a half goes up" {
  expect Fraction.percent(30).of(0.000832) == 0.000250
  expect Fraction.percent(30).of(0.000831) == 0.000249
  expect Fraction.percent(50).of(0.000001) == 0.000001
}

test "the largest amount doesn't overflow" {
  largest = Money.units(Int.max_value())
  expect Fraction.percent(100).of(largest) == largest
  expect Fraction.percent(50).of(largest) == Money.units(1 << 62)
}

test "a cut of many single millionths adds up to the cut of their total" {
  var taken: Money = 0
  for at in 0..100 {
    var span = Span { start: Money.units(at), end: Money.units(at + 1) }
    taken += span.deduct(Fraction.percent(30))
  }

  expect taken == 0.000030
}

test "a cut and what's left make the whole" (span: Span, fraction: Fraction) {
  var left = span
  cut = left.deduct(fraction)
  expect cut + left.amount() == span.amount()
}
