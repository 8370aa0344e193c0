// Dollars and cents. Money that comes into the account is positive, and money that leaves is
// negative.
pub type Money = Decimal(2)

// What one line may be for. The limit keeps a month's totals far from overflowing.
pub type Amount = Money
  where it != 0 and -9_999_999_999.99 <= it <= 9_999_999_999.99,
    "Enter an amount other than zero, such as 1250.00, or -89.50 for money out."

pub fn dollars(money: Money) -> Text {
  sign = if money < 0 { "−" } else { "" }
  "{sign}${money.abs().text().with_commas()}"
}

// For a change, whose direction matters as much as its size.
pub fn signed_dollars(money: Money) -> Text {
  if money > 0 { "+{dollars(money)}" } else { dollars(money) }
}

expect dollars(1234567.8) == "$1,234,567.80" and dollars(-0.05) == "−$0.05"
expect signed_dollars(9) == "+$9.00" and signed_dollars(0) == "$0.00"
