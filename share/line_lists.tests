test "spacing doesn't matter, unless it tells two lines of one name apart" {
  expect places_by_line_key(["Net pay"], ["Tax", "NET\u{a0}\tpay"]) == [1]
  pair: List<Text> = ["Net pay", "Net  pay"]
  expect places_by_line_key(pair, pair) == [0, 1]
    and places_by_line_key(pair, pair.reversed()) == [1, 0]
}
