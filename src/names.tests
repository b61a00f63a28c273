import server/scenarios { CommandResult }
import ./mistake { Mistake }
import ./partnership { Item }
import ./sheet { parse }
import ./testing/disguises { Disguise }
import ./testing/saved { saved_report }
import ./testing/sheets { Sheets }

test "each run of tabs, CRs and LFs is one space, and other spaces are kept" {
  expect tidy("Yoga\t\r\n\nmats\rand props") == "Yoga mats and props"
  expect tidy("\n Yoga \n\u{a0}mats\t") == "Yoga  \u{a0}mats"
  expect key("Yoga \n \tmats") == key("Yoga mats")
}

test "no other control character is a space" {
  control = each("\u{0}", "\u{b}", "\u{c}", "\u{1b}", "\u{85}", "\u{2028}", "\u{2029}")
  expect key("Yoga{control}mats") == "yoga\u{fffd}mats"
}

test "the direction marks are left out, and every other character but a break is kept" {
  var changed = List<Int>()
  for code in 0..=0x10ffff {
    char = Char.of(u32(code)) else continue
    if tidy("a{char}b") != "a{char}b" { changed.push(code) }
  }

  breaks: List<Int> = [0x9, 0xa, 0xd]
  marks: List<Int> = [
    0x61c, 0x200e, 0x200f, 0x202a, 0x202b, 0x202c, 0x202d, 0x202e, 0x2066, 0x2067, 0x2068, 0x2069,
  ]
  expect changed == breaks + marks
  expect marks.all(code => tidy("a{Char.of(u32(code)) else panic("{code}")}b") == "ab")
}

test "a direction mark doesn't divide a run of breaks, or keep a name from being trimmed" {
  expect tidy("\u{2068} Yoga\r\u{200f}\nmats\u{b}\n\u{2069}") == "Yoga mats"
}

test "straight and curly apostrophes differ, and so do Turkish İ and i" {
  expect key("Kids' class") != key("Kids’ class") and key("İsim") != key("isim")
}

// These are about the names on the sheets.

test "partners whose names would be printed alike are refused" {
  (first, second) = each(("Maya", "Maya\u{200e}"), ("M\u{1}", "M\u{2}"), ("Zoë", "ZOE\u{308}"))
  expect Sheets.headed(first, second).combined() fails Mistake {
    message: "both sheets are headed \"{first}\", but each needs its own partner's name",
  }
}

test "a zero-width space doesn't make a second partner" {
  expect Sheets.headed("Maya", "Maya\u{200b}").combined() fails Mistake {
    message: "both sheets are headed \"Maya\", but each needs its own partner's name",
  }
}

test "a direction mark doesn't make a second item" {
  expect Sheets("Mats,70\nMats\u{200e},30", "Mats,30\nMats\u{200e},70").combined() fails Mistake {
    message: "line 3: \"Mats\" is listed twice",
  }
}

test "a name that was pasted matches one that was typed" {
  agreement =
    Sheets("Studio\u{a0}name\u{200e},100", "Studio name,100").combined(indivisible: ["Studio name"])
  expect agreement.partnership.items
    == [Item { name: "Studio\u{a0}name", first: 100, second: 100, is_indivisible: true }]
}

test "a partner's name has to show" { expect parse("item,\u{200e}\na,100") fails Mistake { .. } }

test "names that look the same are the same, wherever they're compared" (disguises: [Disguise; 3]) {
  spellings = disguises.map(disguise => disguise.compared_as("Zoë Li"))
  expect Sheets.headed(spellings[0], spellings[1]).combined() fails Mistake { .. }
  expect parse("item,Maya\n{spellings[0]},70\n{spellings[1]},30") fails Mistake { .. }

  agreement = Sheets("{spellings[0]},70\nZoë,30", "Zoë,60\n{spellings[1]},40")
    .combined(indivisible: [spellings[2]])
  expect agreement.partnership.items == [
    Item { name: tidy(spellings[0]), first: 70, second: 40, is_indivisible: true },
    Item { name: "Zoë", first: 30, second: 60 },
  ]
}

test "a name that looks like nothing is refused" (disguise: Disguise) {
  blank = disguise.compared_as(" ")
  expect parse("item,{blank}\na,100") fails Mistake { .. }
  expect parse("item,Maya\n{blank},100") fails Mistake { message: "line 2: the item has no name" }
}

test "names that look different stay different" (disguises: [Disguise; 2]) {
  one = disguises[0].compared_as("Zoë Li")
  other = disguises[1].compared_as(each("Zoe Li", "ZoëLi", "Zoë-Li", "Zoë Li 2"))
  rows = "{one},70\n{other},30"
  sheets = Sheets { maya: rows, noor: rows, maya_name: one, noor_name: other }
  agreement = sheets.combined(indivisible: [other])
  expect agreement.partnership.items.map(item => item.is_indivisible) == [false, true]
}

// The rest are about what the command prints.

test "a line break or a tab in a cell is a space" with scenarios {
  sheets = Sheets("Studio name,60\n\"Yoga\r\nmats\",40", "\"Studio\tname\",70\nYoga mats,30")
  arguments = "maya noor --shares 1:1 --indivisible 'Yoga mats'"
  report = sheets.report(arguments)
  expect report.contains("\nYoga mats (indivisible)  ") and report.contains("\nStudio name  ")
  expect report == saved_report("line_break_in_name")
}

test "rows that differ by a line break are one item listed twice" with scenarios {
  sheets =
    Sheets("Name,60\nYoga mats,25\n\"Yoga\nmats\",15", "Name,70\nYoga mats,20\n\"Yoga\nmats\",10")
  expect sheets.run("maya noor --shares 1:1") == CommandResult {
    exit_code: 1,
    stderr: "divide: maya: line 4: \"Yoga mats\" is listed twice\n",
  }
}

test "direction marks aren't compared or printed" with scenarios {
  sheets = Sheets {
    maya: "\u{2068}Name\u{2069},60\nMats,40",
    noor: "Name,70\n\u{202a}Yoga mats\u{202c},30",
    noor_name: "\u{200e}Noor",
  }

  arguments = "maya noor --shares 1:1 --same 'Mats=Yoga mats' --indivisible Name"
  report = sheets.report(arguments)
  expect report.bytes.is_ascii()
  expect report == saved_report("direction_marks")
}

// This report has every kind of line that names a partner or an item.
fn report_spelled(spell: fn(Int, Str) -> Text) -> Text {
  sheets = Sheets {
    maya_name: "\"{spell(0, "Maya Rao")}\"",
    maya: """
      "{spell(1, "The studio name")}",60
      "{spell(2, "Yoga mats")}",5
      "{spell(3, "Evening slots")}",35
      "{spell(4, "Potted fern")}",0
      """,
    noor_name: "\"{spell(5, "Noor Ali")}\"",
    noor: """
      "{spell(6, "The studio name")}",70
      "{spell(7, "Mats and props")}",30
      "{spell(8, "Evening slots")}",0
      "{spell(9, "Potted fern")}",0
      """,
  }

  same = "{spell(10, "Yoga mats")}={spell(11, "Mats and props")}"
  marked = spell(12, "The studio name")
  sheets.report("maya noor --shares 2:1 --worth 48000 --same '{same}' --indivisible '{marked}'")
}

test "the report is the same, however each name is spelled" (disguises: [Disguise; 13])
    with scenarios {
  expect report_spelled((at, name) => disguises[at].printed_as(name))
    == report_spelled((_, name) => copy name)
}
