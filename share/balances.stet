// The guide trusts the statement, so a slip in typing that would become a false correction. The
// balances that the bank prints are a check on the typing.
import ./ledger { Line, total }
import ./money { Money, dollars }

pub type Balance = Money
  where -9_999_999_999.99 <= it <= 9_999_999_999.99, "Enter a balance such as 52000.00."

pub data Balances { opening: Balance, closing: Balance }

// Returns none if the statement's lines lead from the opening balance to the closing one.
pub fn Balances.problem(self, lines: [Line]) -> Text? {
  reached = @opening + total(lines, :bank)
  if reached == @closing { return none }

  gap = dollars((@closing - reached).abs())
  "The statement's lines lead to {dollars(reached)}, which is {gap} off its closing balance."
}
