import server/scenarios { CommandResult, run_command }
import ./main { with_tool }
import ./testing/samples { Sample }
import ./testing/saved { saved_report }
import ./testing/sheets { Sheets }

fn listing(text: Str) -> Text {
  sheet = parse(text) catch mistake { return mistake.message }
  entries = sheet.entries.values().map(entry => "{entry.name}={entry.points}")
  "{sheet.partner}: {entries.join(" ")}"
}

test "a sheet has a partner's name and their points" {
  expect listing("item,Maya\nName,60\nMats,40\nFern,0\n") == "Maya: Name=60 Mats=40 Fern=0"
}

test "a spreadsheet's export is read as it is" {
  expect listing("\u{feff}Item,Maya,\r\n\"Mats, blocks\", 100 ,\r\n,,\r\n")
    == "Maya: Mats, blocks=100"
  expect listing("item;Zoë\nMats, blocks;100") == "Zoë: Mats, blocks=100"
  expect listing("item\tMaya\n\nMats\t100") == "Maya: Mats=100"
}

test "points that don't add up to 100 are refused" {
  expect listing("item,Maya\na,60\nb,39") == "the points add up to 99, but must add up to 100"
  expect listing("item,Maya\na,60\nb,41") == "the points add up to 101, but must add up to 100"
  expect listing("item,Maya\n") == "the points add up to 0, but must add up to 100"
}

test "points are whole numbers from 0 to 100" {
  points = each("-1", "101", "12.5", "ten", "99999999999999999999")
  expect listing("item,Maya\na,0\nb,{points}")
    == "line 3: points must be a whole number from 0 to 100, not \"{points}\""
}

test "a sheet needs its header" {
  expect listing("") == "the file is empty; {header_hint}"
  expect listing(each("Mats,100", "item\na,100", "item,\na,100", "item,Maya,Noor\na,100,100"))
    == "line 1: {header_hint}"
}

test "a mistake in a row gives its line" {
  expect listing("item,Maya\nMats,50\n\nMATS ,50") == "line 4: \"MATS\" is listed twice"
  expect listing("item,Maya\n,100") == "line 2: the item has no name"
  expect listing("item,Maya\n{each("Mats", "Mats,", "Mats,50,50")}")
    == "line 2: expected an item and its points, as in: Mats,15"
  expect listing("item,Maya\n\"Mats,100") == "line 2: a quote isn't closed"
}

test "a name can't end in (indivisible), even with no points" {
  expect listing("item,Maya\nMats,100\n{each("(indivisible)", "Fern(Indivisible) ")},0")
    .starts_with("line 3: an item's name can't end in \"(indivisible)\"")
  name = each("Indivisible rug", "Rug, indivisible", "(indivisible) rug", "Rug (not indivisible)")
  expect listing("item;Maya\n{name};100") == "Maya: {name}=100"
}

test "a sheet has to be UTF-8" {
  expect parse([0xff]) fails Mistake { message: "the file isn't UTF-8 text" }
}

test "a damaged sheet is refused, or still has 100 points" (position: u16, new_byte: u8?) {
  var input = copy "item,Maya\n\"Mats, blocks\",60\r\nName,40\n".bytes
  at = Int(position) % input.size
  if new_byte is some(byte) { input[at] = byte } else { input.truncate(at) }
  sheet = parse(input) catch _ { return }
  expect sheet.entries.values().sum(entry => entry.points) == 100
}

table Separator | text: Str {
  comma         | ","
  semicolon     | ";"
  tab           | "\t"
  bar           | "|"
}

table Oddity | text: Str {
  nothing    | ""
  commas     | ", big, small"
  semicolons | "; big; small"
  bars       | "|big|small"
  quote      | " 27\""
  line_break | "\nand more"
}

fn Oddity.as_read(self) -> Str {
  if self == :line_break { " and more" } else { @text }
}

// Quotes a cell only where a spreadsheet would.
fn cell(text: Str, separator: Separator) -> Text {
  is_plain = [separator.text, "\"", "\n"].all(special => not text.contains(special))
  if is_plain { text } else { "\"{text.replace("\"", "\"\"")}\"" }
}

// What may follow a row's last cell, and mean nothing. Each _ stands for the separator.
table Ending | pattern: Str {
  plain      | "\n"
  empty_cell | "_\r\n"
  empty_row  | "_\r\n_\r\n"
  spaces     | "\n \t\n"
}

fn Ending.text(self, separator: Separator) -> Text { @pattern.replace("_", separator.text) }

test "a sheet is read back as it was written, and is refused if it's a point over" (
  sample: Sample,
  separator: Separator,
  oddities: [Oddity; 3],
  partner_oddity: Oddity,
  margin: Ending?,
  header_ending: Ending,
  endings: [Ending; 2],
) {
  between = separator.text
  partner = "Maya{partner_oddity.text}"
  var text = margin?.text(separator) else "", entries = List<Entry>()
  text += "item{between}{cell(partner, separator)}{header_ending.text(separator)}"
  for at, row in sample.rows() {
    name = row.name + oddities[at % 3].text
    text += "{cell(name, separator)}{between}{row.first}{endings[at % 2].text(separator)}"
    entries.push(Entry { name: row.name + oddities[at % 3].as_read(), points: row.first })
  }

  sheet = parse(text)
  expect sheet.partner == "Maya{partner_oddity.as_read()}" and sheet.entries.values() == entries
  expect listing("{text}Fern{between}1") == "the points add up to 101, but must add up to 100"
}

test "commas in names aren't taken for the separator" {
  expect listing("item|Rao, Maya\nMats, blocks|60\nName, logo|40")
    == "Rao, Maya: Mats, blocks=60 Name, logo=40"
  expect listing("item\tMaya\n \nMats, blocks\t60\nName, logo\t40\t")
    == "Maya: Mats, blocks=60 Name, logo=40"
}

test "tabs may line up cells that have another separator" {
  expect listing("item\t| Maya\nMats\t| 100") == "Maya: Mats=100"
}

test "the two sheets may come from different spreadsheets" with scenarios {
  maya = "\u{feff}Item;Maya;\r\nFern;0;\r\nName; 70 ;\r\n;;\r\nMats, blocks;30;\r\n"
  noor = "item\tNoor\nMATS,  BLOCKS\t50\nname\t50\nFern\t0\n"
  with_tool([("maya", maya), ("noor", noor)], () => {
    expect run_command("maya noor --shares 40:60 --indivisible fern")
      == CommandResult { stdout: saved_report("exported_sheets") }
  })
}

// The rest run the command, on names that could pass for the report's label.

test "an item that only looks marked indivisible is refused" with scenarios {
  sheets = Sheets("Name (indivisible),60\nMats,40", "Name (indivisible),70\nMats,30")
  expect sheets.run("maya noor --shares 1:1") == CommandResult {
    exit_code: 1,
    stderr: "divide: maya: line 2: an item's name can't end in \"(indivisible)\"; to mark the item, use --indivisible instead\n",
  }
}

test "a partner's name may end in (indivisible)" with scenarios {
  sheets = Sheets {
    maya: "Name,60\nMats,40",
    noor: "Mats,50\nName,50",
    maya_name: "Maya (indivisible)",
  }

  expect sheets.run("maya noor --shares 1:1").exit_code == 0
}

// A piece of a name, and what a reader takes it for.
table Scrap  | text: Str                       | seen: Str {
  label      | "(indivisible)"                 | "(indivisible)"
  capitals   | "(INDIVISIBLE)"                 | "(indivisible)"
  hidden     | "(indi\u{200b}visible\u{2069})" | "(indivisible)"
  broken     | "(indi\nvisible)"               | "(indi visible)"
  word       | "Indivisible"                   | "indivisible"
  open       | "("                             | "("
  close      | ")"                             | ")"
  space      | " "                             | " "
  wide_space | "\u{3000}"                      | " "
  tab        | "\t"                            | " "
  invisible  | "\u{200b}"                      | ""
  mark       | "\u{202c}"                      | ""
}

test "an item's name ends in (indivisible) just when it was marked so" (
  scraps: [Scrap; 3],
  is_marked: Bool,
  is_first: Bool,
) with scenarios {
  name = "Rug{scraps.map(scrap => scrap.text).join("")}"
  looks_marked = scraps.map(scrap => scrap.seen).join("").trim().ends_with("(indivisible)")
  (files, same) = if is_first { ("maya noor", "{name}=Name") } else { ("noor maya", "Name={name}") }

  mark = if is_marked { " --indivisible '{name}'" } else { "" }
  sheets = Sheets("Mats,40\n\"{name}\",60", "Mats,50\nName,50")
  run = sheets.run("{files} --shares 1:1 --same '{same}'{mark}")
  if looks_marked {
    expect run.exit_code == 1 and run.stdout == ""
    expect run.stderr.contains("maya: line 3: ") and run.stderr.contains("use --indivisible")
  } else {
    expect run.exit_code == 0
    row = run.stdout.lines()
        .first_where(line => line.starts_with(if is_first { "Rug" } else { "Name" }))
      else panic("{run.stdout}")
    cell = unicode.split_prefix_where(row, char => not char.is_digit()).0
    expect cell.trim().ends_with("(indivisible)") == is_marked
  }
}
