test "each run of tabs, CRs and LFs is one space, and other spaces are kept" {
  expect tidy("Yoga\t\r\n\nmats\rand props") == "Yoga mats and props"
  expect tidy("\n Yoga \n\u{a0}mats\t") == "Yoga  \u{a0}mats"
  expect key("Yoga \n \tmats") == key("Yoga mats")
}

test "no other control character is a space" {
  control = each("\u{0}", "\u{b}", "\u{c}", "\u{1b}", "\u{85}", "\u{2028}", "\u{2029}")
  expect key("Yoga{control}mats") == "yoga\u{fffd}mats"
}

test "the direction marks are left out, and every other character but a break is kept" {
  var changed = List<Int>()
  for code in 0..=0x10ffff {
    char = Char.of(u32(code)) else continue
    if tidy("a{char}b") != "a{char}b" { changed.push(code) }
  }

  breaks: List<Int> = [0x9, 0xa, 0xd]
  marks: List<Int> = [
    0x61c, 0x200e, 0x200f, 0x202a, 0x202b, 0x202c, 0x202d, 0x202e, 0x2066, 0x2067, 0x2068, 0x2069,
  ]
  expect changed == breaks + marks
  expect marks.all(code => tidy("a{Char.of(u32(code)) else panic("{code}")}b") == "ab")
}

test "a direction mark doesn't divide a run of breaks, or keep a name from being trimmed" {
  expect tidy("\u{2068} Yoga\r\u{200f}\nmats\u{b}\n\u{2069}") == "Yoga mats"
}

test "straight and curly apostrophes differ, and so do Turkish İ and i" {
  expect key("Kids' class") != key("Kids’ class") and key("İsim") != key("isim")
}
