import ./sheet { parse }
import ./testing/sheets { sheet_text }

test "a match is cut at its first =, and its names are trimmed" {
  expect parse_match(each("Mats=Yoga mats", " Mats =\u{a0}Yoga mats "))
    == Match { first: "Mats", second: "Yoga mats" }
  expect parse_match("Sign=Yoga = life") == Match { first: "Sign", second: "Yoga = life" }
  expect parse_match("Sign==") == Match { first: "Sign", second: "=" }
}

test "a match needs a name that shows on each side of an =" {
  expect parse_match(each("", "Mats", "=", "Mats=", "=Mats", "Mats= ", " =a=b")) is none
  expect parse_match(each("Mats=\t\u{a0}", "\u{200b}=Mats")) is none
}

// Each letter of `maya` and `noor` is an item, and each word of `same` is a match.
fn refusal(maya: Str, noor: Str, same: Str) -> Text? {
  matches = same.words().map(word => parse_match(word) else panic("bad match"))
  _ = pair_rows(sheet_of("Maya", maya), sheet_of("Noor", noor), matches) catch Mistake(mistake) {
    return mistake.message
  }

  none
}

fn sheet_of(partner: Str, letters: Str) -> Sheet {
  rows = letters.char_list().map(letter => "\n{letter},0")
  parse(sheet_text(partner, "rest,100{rows.join("")}")) catch _ { panic("bad sheet") }
}

test "each name has to be on its own sheet" {
  expect refusal("a", "x", "b=x")
    == "--same says that \"b\" is \"x\", but \"b\" isn't on Maya's sheet"
  expect refusal("a", "x", "a=x a=y")
    == "--same says that \"a\" is \"y\", but \"y\" isn't on Noor's sheet"
  expect refusal("a", "x", "x=a")
    == "--same says that \"x\" is \"a\", but \"x\" isn't on Maya's sheet"
}

test "a row can't be matched with two others" {
  expect refusal("a", "xy", "a=x A=y")
    == "--same matches \"A\" on Maya's sheet with two different items"
  expect refusal("ab", "x", "a=x b=x")
    == "--same matches \"x\" on Noor's sheet with two different items"
  expect refusal("ab", "xy", "a=y a=x b=y") is not none
}

test "a matched row isn't also matched by its name" {
  expect refusal("a", "ab", "a=b")
    == "\"a\" on Noor's sheet has no match, since --same matches Maya's \"a\" with another item"
  expect refusal("ab", "b", "a=b")
    == "\"b\" on Maya's sheet has no match, since --same matches Noor's \"b\" with another item"
  expect refusal("ab", "ab", "a=b") is not none
}

test "matches may be repeated, swap names, or only confirm them" {
  expect refusal("ab", "ab", each("a=b b=a", "a=a", "a=b A=B b=a")) is none
  expect refusal("ab", "bc", "a=b b=c") is none
}

// A slow model, as the partners would do it by hand: they cross out the two rows of each match, and
// what's left of the sheets has to be alike.
fn pairs_off(maya: Str, noor: Str, same: [Text]) -> Bool {
  var first = maya.char_list(), second = noor.char_list()
  for word in Set.of(same) {
    letters = word.char_list()
    _ = first.remove(first.find(letters[0]) else return false)
    _ = second.remove(second.find(letters[2]) else return false)
  }

  first.sorted() == second.sorted()
}

test "up to three matches are accepted just when the rows then pair off" {
  (maya, noor) = (each("a", "ab", "abc"), each("b", "ba", "bc", "cab"))
  words: List<Text> = ["a=a", "a=b", "a=c", "b=a", "b=b", "b=c", "c=a", "c=b", "c=c"]
  for digits in 0..1000 {
    same = [digits % 10, digits / 10 % 10, digits / 100].filter_map(at => copy words.get(at))
    expect (refusal(maya, noor, same.join(" ")) is none) == pairs_off(maya, noor, same)
  }
}
