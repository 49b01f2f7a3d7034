// Exact amounts, in whichever currency a client uses.
import decimal

pub type Money = Decimal(2)

pub const largest_amount: Money = 1_000_000_000_000

// An amount that comes from outside. Its limit leaves room to add up many of them.
pub type Amount = Money where 0 <= it <= largest_amount

// What daily limits are rounded to a multiple of.
pub type Step = Money where 0.01 <= it <= largest_amount

pub fn show(amount: Money) -> Text { amount.text().with_commas() }

pub fn show_cents(cents: i128) -> Text { decimal.text(cents, 2).with_commas() }

// Reads an amount that a person typed. Commas have to separate thousands, since 12,50 isn't 1,250.
pub fn parse(text: Str) -> Amount? {
  digits = text.trim().replace(",", "")
  if text.has(',') and digits.with_commas() != text.trim() { return none }
  Amount.of(try Money.read(digits))
}

// Turns an estimate into money. One that's more than any budget could be stops at that limit, since
// it leaves nothing to share out either way.
pub fn round_up_cents(cents: F64) -> Amount {
  // The nudge keeps a float's own error from adding a cent to a whole number of them.
  Money.units((cents - 1e-6).ceil().to_int_clamped(0, largest_amount.units))
}

// Divides `amount` in proportion to the weights, into parts that add up to it exactly. If no weight
// is above zero, all of the parts are zero.
pub fn divide(amount: Money, weights: [Int]) -> List<Money> {
  require amount >= 0, weights.all(weight => weight >= 0)

  claim result.size == weights.size
  claim result.sum() == if weights.any(weight => weight > 0) { amount } else { 0 }
  claim every i in 0..weights.size { result[i] >= 0 and (weights[i] > 0 or result[i] == 0) }

  // Each part is within a cent of its exact share.
  claim if weights.sum() > 0 {
    every i in 0..weights.size { is_share(result[i], amount, weights[i], weights.sum()) }
  }

  if weights.all(weight => weight == 0) { return List.filled(weights.size, Money(0)) }
  amount.split_by_weights(weights) else panic("some weight is above zero")
}

// One part of an amount that's to be divided, and the range that it has to stay in.
pub data Part { weight: Size = 0, least: Money = 0, most: Money = 0 }
  where 0 <= least <= most and (weight > 0 or most == 0)

// Divides `amount` in proportion to the weights, except that a part which would leave its range
// stays at the edge, and the others share the difference.
pub fn divide_within(amount: Money, parts: [Part]) -> List<Money> {
  require parts.sum(part => part.least) <= amount <= parts.sum(part => part.most)

  claim result.size == parts.size and result.sum() == amount
  claim every i, part in parts { part.least <= result[i] <= part.most }

  var narrowed = copy parts
  loop {
    invariant narrowed.size == parts.size
    invariant every i, part in parts {
      part.least <= narrowed[i].least and narrowed[i].most <= part.most
    }

    invariant narrowed.sum(part => part.least) <= amount <= narrowed.sum(part => part.most)

    wanted = divide_unsettled(amount, narrowed)
    nearest = List.filled_by(parts.size, i => wanted[i].clamp(narrowed[i].least, narrowed[i].most))
    if nearest == wanted { return wanted }

    // Only one side can be settled yet. If raising the low parts takes more than the high ones give
    // up, the rest will get less, which may bring a high one back in range but never a low one.
    if nearest.sum() >= amount {
      narrowed = List.filled_by(parts.size, i => {
        if wanted[i] < nearest[i] { Part { ..narrowed[i], most: nearest[i] } } else { narrowed[i] }
      })

      prove every i, part in narrowed { part.least <= nearest[i] <= part.most }
      prove nearest.sum() <= narrowed.sum(part => part.most)
    } else {
      narrowed = List.filled_by(parts.size, i => {
        if wanted[i] > nearest[i] { Part { ..narrowed[i], least: nearest[i] } } else { narrowed[i] }
      })

      prove every i, part in narrowed { part.least <= nearest[i] <= part.most }
      prove narrowed.sum(part => part.least) <= nearest.sum()
    }
  }
}

// A part whose range is one amount gets that, and the others share the rest by their weights alone.
fn divide_unsettled(amount: Money, parts: [Part]) -> List<Money> {
  proved require parts.sum(part => part.least) <= amount <= parts.sum(part => part.most)

  claim result.size == parts.size and result.sum() == amount

  settled = parts.map(part => if part.least == part.most { part.least } else { Money(0) })
  weights = parts.map(part => if part.least == part.most { 0 } else { Int(part.weight) })
  shared = divide(amount - settled.sum(), weights)
  List.filled_by(parts.size, i => settled[i] + shared[i])
}

// Whether `part` is less than a cent from `amount * weight / whole`.
pub spec fn is_share(part: Money, amount: Money, weight: Int, whole: Int) -> Bool {
  (part.units - 1) * whole < amount.units * weight < (part.units + 1) * whole
}

expect show(1234567.5) == "1,234,567.50" and show(-1000) == "-1,000.00"
expect parse(" 1,200.5 ") == 1200.50 and parse("1200") == 1200
expect ["12,50", "-1", "0.001", "", "1e13"].all(text => parse(text) is none)
expect divide(1, [1, 0, 1, 1]) == [0.34, 0, 0.33, 0.33]
expect divide(1, [0, 0]) == [0, 0]

expect round_up_cents(100.2) == 1.01
  and round_up_cents(0.0) == 0
  and round_up_cents(1e30) == largest_amount
