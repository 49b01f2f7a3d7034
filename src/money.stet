// Exact amounts, in whichever currency a client uses.

pub type Money = Decimal(2)

// An amount that comes from outside. Its limit leaves room to add up many of them.
pub type Amount = Money where 0 <= it <= 1_000_000_000_000

pub fn show(amount: Money) -> Text { amount.text().with_commas() }

// Divides `amount` in proportion to the weights, into parts that add up to it exactly. If no weight
// is above zero, all of the parts are zero.
pub fn divide(amount: Money, weights: [Int]) -> List<Money> {
  require amount >= 0, weights.all(weight => weight >= 0)

  claim result.size == weights.size
  claim result.sum() == if weights.any(weight => weight > 0) { amount } else { 0 }
  claim every i in 0..weights.size { result[i] >= 0 and (weights[i] > 0 or result[i] == 0) }

  if weights.all(weight => weight == 0) { return List.filled(weights.size, Money(0)) }
  amount.split_by_weights(weights) else panic("some weight is above zero")
}

expect show(1234567.5) == "1,234,567.50" and show(-1000) == "-1,000.00"
expect divide(1, [1, 0, 1, 1]) == [0.34, 0, 0.33, 0.33]
expect divide(1, [0, 0]) == [0, 0]
