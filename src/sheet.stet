// One partner's points, read from CSV such as:
//
//     item,Maya
//     Studio name,60
//     Mats,40
import csv
import unicode
import ./mistake { Mistake }
import ./names
import ./partnership { Points, total_points }

pub data Entry { name: Text, points: Points }

// The entries are in the sheet's order, under the `names.key` of their names.
pub type Sheet { pub readonly partner: Text, pub readonly entries: Map<Text, Entry> }
  claim @entries.values().sum(entry => entry.points) == 100
  claim every key, entry in @entries { key == names.key(entry.name) }

  // No item can pass for one that the report has labeled.
  claim every key, _ in @entries { not key.ends_with("(indivisible)") }

// What the report puts after the name of an item that's marked indivisible.
pub const indivisible_label = "(indivisible)"

const header_hint = "the first row must be \"item\" and the partner's name, as in: item,Maya"

pub fn parse(bytes: [u8]) -> Sheet {
  text = bytes.utf8() else fail Mistake { message: "the file isn't UTF-8 text" }
  read_rows(text, separator_of(text)) catch csv.ParseError(e) {
    fail on_line(e.line, "{e.kind.message()}")
  }
}

// The tab is last, since it may only be there to line up cells that have another separator.
const separators: List<csv.Separator> = [',', ';', '|', '\t']

// The header settles the separator, whatever the names have in them. If there's no good header, the
// sheet will be refused, and the guess only decides in which words.
fn separator_of(text: Str) -> csv.Separator {
  separators.first_where(separator => has_header(text, separator)) else csv.guess_separator(text)
}

fn has_header(text: Str, separator: csv.Separator) -> Bool {
  var reader = csv.reader(text, separator)
  first_row = next_row(edit reader) catch csv.ParseError(_) { return false }
  first_row is some(row) and partner_in(row) is not none
}

// Whether the entry has just the row's name, once that's tidied, and its number.
spec fn is_written_as(entry: Entry, row: [Text]) -> Bool {
  row.size == 2
    and names.tidy(row[0]) == entry.name
    and row[1].parse_digits(10) == some(Int(entry.points))
}

fn read_rows(text: Str, separator: csv.Separator) -> Sheet {
  // Each row between the header and the end becomes one entry, in order and as it's written.
  claim if succeeds {
    next_row.calls.size == result.entries.size + 2
      and next_row.calls[result.entries.size + 1].result is some(none)
      and every at, entry in result.entries.values() {
        next_row.calls[at + 1].result is some(some(row)) and is_written_as(entry, row)
      }
  }

  var reader = csv.reader(text, separator)
  header = next_row(edit reader) else fail Mistake { message: "the file is empty; {header_hint}" }
  partner = partner_in(header) else fail on_line(reader.line, header_hint)

  var entries = Map<Text, Entry>()
  while next_row(edit reader) is some(row) {
    (key, entry) = parse_entry(row, reader.line)
    if entries.has(key) {
      fail on_line(reader.line, "\"{entry.name}\" is listed twice")
    }

    entries[key] = entry
  }

  total = entries.values().sum(entry => entry.points)
  if total != total_points {
    fail Mistake { message: "the points add up to {total}, but must add up to {total_points}" }
  }

  Sheet { partner, entries }
}

// Trims the cells, and leaves out the empty rows and trailing cells that spreadsheets add.
fn next_row(edit reader: csv.Reader) -> List<Text>? {
  while reader.next() {
    cells: List<Text> = reader.row.map(cell => copy unicode.trim(cell))
    if cells.find_last_where(cell => not cell.is_empty()) is some(last) { return cells[..=last] }
  }

  none
}

fn partner_in(header: [Text]) -> Text? {
  [label, name] = header else return none
  if not label.equals_no_case_ascii("item") or names.key(name).is_empty() { return none }
  names.tidy(name)
}

// Returns the entry with the `names.key` of its name.
fn parse_entry(row: [Text], line: Int) -> (Text, Entry) {
  [written, digits] = row else fail on_line(line, "expected an item and its points, as in: Mats,15")
  name = names.tidy(written)
  key = names.key(name)
  if key.is_empty() { fail on_line(line, "the item has no name") }
  if key.ends_with(indivisible_label) {
    fail on_line(
      line,
      "an item's name can't end in \"{indivisible_label}\"; to mark the item, use --indivisible instead",
    )
  }

  points = parse_points(digits) else fail on_line(
    line,
    "points must be a whole number from 0 to {total_points}, not \"{digits}\"",
  )

  (key, Entry { name, points })
}

fn parse_points(digits: Str) -> Points? { Points.of(try digits.parse_digits(10)) }

fn on_line(line: Int, message: Str) -> Mistake { Mistake { message: "line {line}: {message}" } }
