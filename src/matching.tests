import server/scenarios { CommandResult }
import ./sheet { parse }
import ./testing/samples { Sample, Stake }
import ./testing/saved { saved_report }
import ./testing/sheets { Sheets, reworded, sheet_text, studio }

test "a match is cut at its first =, and its names are trimmed" {
  expect parse_match(each("Mats=Yoga mats", " Mats =\u{a0}Yoga mats "))
    == Match { first: "Mats", second: "Yoga mats" }
  expect parse_match("Sign=Yoga = life") == Match { first: "Sign", second: "Yoga = life" }
  expect parse_match("Sign==") == Match { first: "Sign", second: "=" }
}

test "a match needs a name that shows on each side of an =" {
  expect parse_match(each("", "Mats", "=", "Mats=", "=Mats", "Mats= ", " =a=b")) is none
  expect parse_match(each("Mats=\t\u{a0}", "\u{200b}=Mats")) is none
}

// Each letter of `maya` and `noor` is an item, and each word of `same` is a match.
fn refusal(maya: Str, noor: Str, same: Str) -> Text? {
  matches = same.words().map(word => parse_match(word) else panic("bad match"))
  _ = pair_rows(sheet_of("Maya", maya), sheet_of("Noor", noor), matches) catch Mistake(mistake) {
    return mistake.message
  }

  none
}

fn sheet_of(partner: Str, letters: Str) -> Sheet {
  rows = letters.char_list().map(letter => "\n{letter},0")
  parse(sheet_text(partner, "rest,100{rows.join("")}")) catch _ { panic("bad sheet") }
}

test "each name has to be on its own sheet" {
  expect refusal("a", "x", "b=x")
    == "--same says that \"b\" is \"x\", but \"b\" isn't on Maya's sheet"
  expect refusal("a", "x", "a=x a=y")
    == "--same says that \"a\" is \"y\", but \"y\" isn't on Noor's sheet"
  expect refusal("a", "x", "x=a")
    == "--same says that \"x\" is \"a\", but \"x\" isn't on Maya's sheet"
}

test "a row can't be matched with two others" {
  expect refusal("a", "xy", "a=x A=y")
    == "--same matches \"A\" on Maya's sheet with two different items"
  expect refusal("ab", "x", "a=x b=x")
    == "--same matches \"x\" on Noor's sheet with two different items"
  expect refusal("ab", "xy", "a=y a=x b=y") is not none
}

test "a matched row isn't also matched by its name" {
  expect refusal("a", "ab", "a=b")
    == "\"a\" on Noor's sheet has no match, since --same matches Maya's \"a\" with another item"
  expect refusal("ab", "b", "a=b")
    == "\"b\" on Maya's sheet has no match, since --same matches Noor's \"b\" with another item"
  expect refusal("ab", "ab", "a=b") is not none
}

test "matches may be repeated, swap names, or only confirm them" {
  expect refusal("ab", "ab", each("a=b b=a", "a=a", "a=b A=B b=a")) is none
  expect refusal("ab", "bc", "a=b b=c") is none
}

// A slow model, as the partners would do it by hand: they cross out the two rows of each match, and
// what's left of the sheets has to be alike.
fn pairs_off(maya: Str, noor: Str, same: [Text]) -> Bool {
  var first = maya.char_list(), second = noor.char_list()
  for word in Set.of(same) {
    letters = word.char_list()
    _ = first.remove(first.find(letters[0]) else return false)
    _ = second.remove(second.find(letters[2]) else return false)
  }

  first.sorted() == second.sorted()
}

test "up to three matches are accepted just when the rows then pair off" {
  (maya, noor) = (each("a", "ab", "abc"), each("b", "ba", "bc", "cab"))
  words: List<Text> = ["a=a", "a=b", "a=c", "b=a", "b=b", "b=c", "c=a", "c=b", "c=c"]
  for digits in 0..1000 {
    same = [digits % 10, digits / 10 % 10, digits / 100].filter_map(at => copy words.get(at))
    expect (refusal(maya, noor, same.join(" ")) is none) == pairs_off(maya, noor, same)
  }
}

// The rest are about what the command prints.

test "an item under two names is divided under the first" with scenarios {
  sheets = Sheets(
    "Mats,20\nClient list,50\nEvening slots,30",
    "Yoga mats,45\nClient list,30\nEvening slots,25",
  )
  arguments = "maya noor --shares 50:50 --same 'Mats=Yoga mats'"
  report = sheets.report(arguments)
  expect report.lines()[1] == "\"Mats\" is \"Yoga mats\" on Noor's sheet."
  expect report.contains("\nMats                      20             45  Noor\n")
  expect report == saved_report("one_match")
}

test "the second name of a match may have an = in it" with scenarios {
  sheets = Sheets("Neon sign,60\nMats,40", "Yoga = life sign,20\nMats,80")
  arguments = "maya noor --shares 3:4 --same 'Neon sign=Yoga = life sign' --indivisible 'Neon sign'"
  report = sheets.report(arguments)
  expect report.lines()[1] == "\"Neon sign\" is \"Yoga = life sign\" on Noor's sheet."
  expect report == saved_report("match_with_equals_sign")
}

test "a name may mean a different item on each sheet, and then marks the first's" with scenarios {
  report = Sheets("Room,70\nStudio,30", "Studio,50\nBrand,50")
    .report("maya noor --shares 1:1 --same Studio=Brand --same Room=Studio --indivisible Studio")
  expect report.contains("\nStudio (indivisible)             30             50  Noor\n")
  expect report == saved_report("chained_matches")
}

fn with_match_lines(report: Str, lines: Str) -> Text {
  (ownership, some(rest)) = report.cut('\n') else panic("{report}")
  "{ownership}\n{lines}{rest}"
}

test "matches are listed in the first sheet's order, and either name is indivisible"
    with scenarios {
  noor =
    "Speakers,4\nMats and props,11\nClient list,20\nEvening slots,30\nMorning slots,5\nBrand,30"
  same = "--same 'sound  SYSTEM = speakers' --same 'Studio name=Brand'"
  report = Sheets(studio.maya, noor)
    .report("maya noor --shares 50:50 {same} --indivisible Brand --worth 48000")
  lines = """
    "Studio name" is "Brand" on Noor's sheet.
    "Sound system" is "Speakers" on Noor's sheet.

    """
  expect report == with_match_lines(saved_report("studio"), lines)
}

test "matching renamed items only adds their lines to the report" (
  sample: Sample,
  first: Stake,
  second: Stake,
  shift: u8,
) with scenarios {
  rows = sample.rows()

  // Every other item takes a name further on, which is often that of another item of Maya's.
  var renamed = List<Text>(), marks = "", options = "", lines = ""
  for at, row in rows {
    name = if at % 2 == 0 { "LOT {at + 2 * (shift % 4)}" } else { row.name }
    renamed.push(name)
    if row.is_indivisible { marks += " --indivisible '{row.name}'" }
    if at % 2 == 0 {
      options = " --same '{row.name.lower_ascii()} = {name.lower_ascii()}'{options}"
      lines += "\"{row.name}\" is \"{name}\" on Noor's sheet.\n"
    }
  }

  arguments = "maya noor --shares {first}:{second} --worth 48000{marks}"
  plain = Sheets.of(rows, (_, name) => copy name).report(arguments)
  expect Sheets.of(rows, (at, _) => renamed[at]).report(arguments + options)
    == with_match_lines(plain, lines)
}

test "a match without two names exits with 2, and --same is named" with scenarios {
  for same in ["Mats", "'Mats= '", "' =Mats'", "=", "''", "", "Name=Sign --same Mats"] {
    run = reworded.run("maya noor --shares 50:50 --same {same}")
    expect run.exit_code == 2 and run.stdout == "" and run.stderr.contains("--same")
  }
}

test "matches that disagree exit with 1" with scenarios {
  expect reworded.run("maya noor --shares 1:1 --same Name=Sign --same Name=Mats") == CommandResult {
    exit_code: 1,
    stderr: "divide: --same matches \"Name\" on Maya's sheet with two different items\n",
  }
}

test "a match that can't be followed prints no report, and says what's wrong" with scenarios {
  (clients, same, exit_code, named) = each(
    ("Client list", "Mats=Yoga matts", 1, "\"Yoga matts\" isn't on Noor's sheet"),
    ("Client list", "Rugs=Yoga mats", 1, "\"Rugs\" isn't on Maya's sheet"),
    ("Customers", "Mats=Yoga mats", 1, "\"Customers\" is on Noor's sheet, but not on Maya's"),
    ("Client list", "Mats", 2, "--same"),
    ("Client list", "Mats= ", 2, "--same"),
  )
  sheets = Sheets(
    "Mats,20\nClient list,50\nEvening slots,30",
    "Yoga mats,45\n{clients},30\nEvening slots,25",
  )
  run = sheets.run("maya noor --shares 50:50 --same '{same}'")
  expect run.exit_code == exit_code and run.stdout == "" and run.stderr.contains(named)
}
