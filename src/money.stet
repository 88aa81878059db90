// Prices and amounts, in hundredths of the papers' one currency.

pub type Price = Int where 0 <= it <= 99_999_999_999

// One line can bill more than an Int or a Decimal holds.
pub type Amount = i128

pub fn cost(units: Int, price: Price) -> Amount { i128(units) * price }

// Reads 4, 4.5 or 4.50. Like a quantity, 1.200 isn't guessed at.
pub fn parse_price(text: Str) -> Price? {
  (whole, after_point) = text.cut('.')
  decimals = after_point else "00"
  if whole.is_empty() or not (1 <= decimals.size <= 2) { return none }
  Price.of(try "{whole}{decimals.pad_end(2, '0')}".parse_digits(10))
}

// Returns a text such as "1,234.50".
pub fn written(amount: Amount) -> Text {
  require amount >= 0

  "{amount / 100}.{Int(amount % 100).zero_pad(2)}".with_commas()
}
