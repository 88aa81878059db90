test parse_price {
  "0"                        => 0
  "4"                        => 400
  "4.5"                      => 450
  "4.05"                     => 405
  "000000000000000000000004" => 400
  "999999999.99"             => 99_999_999_999
}

test "anything else isn't a price" {
  expect parse_price(each("4,50", "1.200", "-1", "+1", "£4", "4.", ".5", ".", "", "1e3")) is none
  expect parse_price(each("4.-5", "4..", "4.5.", "4 50", "1_0", "n/a", "\u{667}", "4.é")) is none
  expect parse_price(each("1000000000", "184467440737095516.17")) is none
}

test written {
  0                                     => "0.00"
  5                                     => "0.05"
  99_999                                => "999.99"
  123_450                               => "1,234.50"
  cost(999_999_999_999, 99_999_999_999) => "999,999,999,989,000,000,000.01"
}

test "a price that's written reads back, without its commas" (price: Price) {
  expect parse_price(written(price).replace(",", "")) == price
}
