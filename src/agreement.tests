import ./testing/sheets { Sheets }

test "items are matched by name, in any order and case" {
  agreement =
    Sheets("Name,70\nFern,0\nCafé,30\nMats,0", "mats,5\nCAFÉ,55\nname,40\nfern,0").combined()
  expect agreement.partnership.items == [
    Item { name: "Name", first: 70, second: 40 },
    Item { name: "Café", first: 30, second: 55 },
    Item { name: "Mats", first: 0, second: 5 },
  ]
  expect agreement.unvalued == ["Fern"]
  expect agreement.name(:first) == "Maya" and agreement.name(:second) == "Noor"
}

test "two rows that are matched are one item, under the first sheet's name" {
  agreement =
    Sheets("Mats,70\nName,30", "Name,55\nYoga mats,45").combined(same: ["mats=YOGA  MATS"])
  expect agreement.partnership.items
    == [Item { name: "Mats", first: 70, second: 45 }, Item { name: "Name", first: 30, second: 55 }]
  expect agreement.matches == [Match { first: "Mats", second: "Yoga mats" }]
}

test "a match outranks the names" {
  agreement = Sheets("a,70\nb,30", "a,55\nb,45").combined(same: ["a=b", "b=a"])
  expect agreement.partnership.items.map(item => item.second) == [45, 55]
}

test "an item that's on only one sheet is refused" {
  expect Sheets("a,100\nb,0", "a,100").combined() fails Mistake {
    message: "\"b\" is on Maya's sheet, but not on Noor's",
  }

  expect Sheets("a,100", "a,100\nb,0").combined() fails Mistake {
    message: "\"b\" is on Noor's sheet, but not on Maya's",
  }
}

test "an item is marked indivisible by its name, which has to be on the sheets" {
  agreement = Sheets("Name,70\nMats,30", "Name,50\nMats,50").combined(indivisible: [" NAME"])
  expect agreement.partnership.items.map(item => item.is_indivisible) == [true, false]
  expect Sheets("Name,100", "Name,100").combined(indivisible: ["Nmae"]) fails Mistake {
    message: "\"Nmae\" is marked indivisible, but isn't on the sheets",
  }
}

test "a matched item is marked indivisible by either name" {
  mark = each("mats", "yoga  MATS")
  agreement = Sheets("Mats,70\nName,30", "Name,55\nYoga mats,45")
    .combined(indivisible: [mark], same: ["Mats=Yoga mats"])
  expect agreement.partnership.items.map(item => item.is_indivisible) == [true, false]
}

test "a name that's on both sheets marks the first sheet's item" {
  (mark, marks) = each(("a", [true, false]), ("b", [false, true]), ("c", [false, true]))
  agreement = Sheets("a,70\nb,30", "b,55\nc,45").combined(indivisible: [mark], same: ["a=b", "b=c"])
  expect agreement.partnership.items.map(item => item.is_indivisible) == marks
}

test "the same partner's sheet twice is refused" {
  expect Sheets.headed("Maya", "maya").combined() fails Mistake {
    message: "both sheets are headed \"Maya\", but each needs its own partner's name",
  }
}
