test "each run of tabs, CRs and LFs is one space, and other spaces are kept" {
  expect tidy("Yoga\t\r\n\nmats\rand props") == "Yoga mats and props"
  expect tidy("\n Yoga \n\u{a0}mats\t") == "Yoga  \u{a0}mats"
  expect key("Yoga \n \tmats") == key("Yoga mats")
}

test "no other control character is a space" {
  control = each("\u{0}", "\u{b}", "\u{c}", "\u{1b}", "\u{85}", "\u{2028}", "\u{2029}")
  expect key("Yoga{control}mats") == "yoga\u{fffd}mats"
}
