// Reads a printed report as Maya and Noor would, and checks each line against their sheets. It does
// its own arithmetic, and uses none of the code that wrote the report.
import ../partnership { Shares }
import ../payment { Worth }
import ./samples { Row }

// What an item table says: Maya gets `maya_parts[name]` out of `parts` of each item.
pub data Printed { maya_parts: Map<Text, Int>, parts: Int, changed: List<Text> }

// Returns the divisions that the report has, which are the proposal, any workable division, and
// then any alternative.
pub fn check_report(report: Str, rows: [Row], shares: Shares) -> List<Printed> {
  var paragraphs: List<Text> = report.trim_end().split_text("\n\n").map(each => copy each)
  check_ownership(paragraphs.remove(0), shares)
  warning = if paragraphs[0].starts_with("Proposal") { "" } else { paragraphs.remove(0) }

  proposal = check_division(paragraphs[1..4], rows, shares)
  expect proposal.changed.is_empty() and proposal.surplus(rows, shares) == 0
  split = rows.filter(row => proposal.splits(row))
  expect split.size <= 1
  var workable = List<Text>()
  if split.first_where(row => row.is_indivisible) is some(row) {
    expect paragraphs.remove(4) == "Best workable division\n----------------------"
    while not paragraphs[4].starts_with("Closest") { workable.push(paragraphs.remove(4)) }
    remedy = if workable.size == 1 {
      "The alternative below keeps it whole."
    } else {
      "The workable division below keeps it whole, and is still exact."
    }

    expect warning.starts_with("\"{row.name}\" is marked indivisible, but")
    expect warning.lines()[1..] == [remedy]
    expect paragraphs[0].starts_with("Proposal (can't be carried out as it stands)\n")
  } else {
    expect warning == "" and paragraphs[0].starts_with("Proposal\n")
  }

  expect paragraphs[4].starts_with("Closest alternative that splits nothing\n")
  if split.is_empty() {
    expect paragraphs[5..] == ["The proposal splits nothing, so none is needed."]
    return [proposal]
  }

  whole = check_division(paragraphs[5..], rows, shares)
  expect whole.parts == 1
  check_changes(whole, proposal, rows)
  if workable.size > 1 {
    return [proposal, check_workable(workable, proposal, whole, rows, shares), whole]
  }

  if workable is [line] {
    some([proportion]) = blanks(
      line,
      "No division in exactly _ keeps every indivisible item whole.",
    ) else panic("{line}")
    check_proportion(proportion, shares)
  }

  [proposal, whole]
}

fn check_changes(printed: Printed, proposal: Printed, rows: [Row]) {
  for row in rows {
    is_same =
      i128(printed.to_maya(row)) * proposal.parts == i128(proposal.to_maya(row)) * printed.parts
    expect printed.changed.has(row.name) != is_same
  }
}

fn check_workable(
  paragraphs: [Text],
  proposal: Printed,
  whole: Printed,
  rows: [Row],
  shares: Shares,
) -> Printed {
  [items, views, summary] = paragraphs else panic("a division has three paragraphs")
  printed = read_items(items, rows, shares)
  expect printed.surplus(rows, shares) == 0 and printed.maya_points(rows) > 0
  expect not rows.any(row => row.is_indivisible and printed.splits(row))
  check_changes(printed, proposal, rows)
  check_views(views, printed, rows, shares)

  var lines = summary.lines()
  some([maya, noor]) = blanks(
    lines.remove(1),
    "Against the proposal, Maya gives up _ and Noor gives up _.",
  ) else panic("{summary}")
  (maya_loss, noor_loss) = proposal.gains_over(printed, rows)
  check_amount(maya, maya_loss, i128(proposal.parts) * printed.parts)
  check_amount(noor, noor_loss, i128(proposal.parts) * printed.parts)

  // If they're short of their shares of 100, they have less than 100 between them.
  if printed.maya_points(rows) + printed.noor_points(rows) < 100 * printed.parts {
    expect lines.remove(1) == "Each gets less than their own share of 100."
  }

  (maya_gain, noor_gain) = whole.gains_over(printed, rows)
  if maya_gain >= 0 and noor_gain >= 0 and maya_gain + noor_gain > 0 {
    expect lines.remove(1)
      == "The alternative below gives one partner more and the other at least as much."
  }

  check_summary(lines.join("\n"), printed, rows, shares)
  printed
}

// `added` is what --worth adds to the end of a report whose last division is `printed`.
pub fn check_payment(added: Str, printed: Printed, rows: [Row], shares: Shares, worth: Worth) {
  surplus = printed.surplus(rows, shares)
  if surplus == 0 {
    expect added == ""
    return
  }

  (basis, some(rest)) = added.cut('\n') else panic("{added}")
  some([worth_units, worth_cents]) =
    blanks(basis, "Everything together is worth _._.") else panic("{added}")
  check_rounded(worth_units, worth_cents, worth.units, 100)

  (payment, some(remark)) = rest.cut('\n') else panic("{added}")
  some([payer, payee, units, cents]) =
    blanks(payment, "To make it exact, _ pays _ _._.") else panic("{added}")
  expect [payer, payee] == if surplus > 0 { ["Maya", "Noor"] } else { ["Noor", "Maya"] }
  check_rounded(
    units,
    cents,
    surplus.abs() * worth.units,
    i128(shares.first + shares.second) * 10_000,
  )

  // Like the surplus, these are points times all the shares.
  maya = i128(printed.maya_points(rows)) * (shares.first + shares.second) - surplus
  noor = i128(printed.noor_points(rows)) * (shares.first + shares.second) + surplus
  expect remark
    == if maya < 100 * shares.first or noor < 100 * shares.second {
      "Counting the payment, each gets less than their own share of 100.\n"
    } else {
      ""
    }
}

fn check_ownership(line: Str, shares: Shares) {
  some([maya, noor, proportion]) =
    blanks(line, "Ownership: Maya _%, Noor _% (_)") else panic("{line}")
  check_exact(maya, 100 * shares.first, shares.first + shares.second)
  check_exact(noor, 100 * shares.second, shares.first + shares.second)
  check_proportion(proportion, shares)
}

fn check_division(paragraphs: [Text], rows: [Row], shares: Shares) -> Printed {
  [items, views, summary] = paragraphs else panic("a division has three paragraphs")
  printed = read_items(items, rows, shares)
  check_views(views, printed, rows, shares)
  check_summary(summary, printed, rows, shares)
  printed
}

// Checks that the table has each row once, with its own points and mark.
fn read_items(text: Str, rows: [Row], shares: Shares) -> Printed {
  lines = text.lines().map(line => cells(line))
  expect lines[0] == ["Item", "Maya's points", "Noor's points", "Goes to"]
  expect lines.size == rows.size + 1

  var portions = Map<Text, (Int, Int)>(), changed = List<Text>()
  for row in rows {
    is_valued = row.first + row.second > 0
    label = if row.is_indivisible and is_valued { "{row.name} (indivisible)" } else { row.name }
    line = lines.first_where(line => line[0] == label) else panic("{label} is missing")
    expect line.size == 4 and line[1] == "{row.first}" and line[2] == "{row.second}"
    if not is_valued {
      expect line[3] == if shares.second > shares.first { "Noor" } else { "Maya" }
    }

    if line[3].ends_with(" (changed)") { changed.push(row.name) }
    portions[row.name] = read_portion(line[3].trim_suffix(" (changed)"))
  }

  parts = portions.values().map(portion => portion.1).max() else 1
  expect portions.values().count(portion => portion.1 > 1) <= 1
  scaled = portions.map((name, (top, bottom)) => (copy name, top * (parts / bottom)))
  Printed { maya_parts: Map.of_pairs(scaled), parts, changed }
}

// Returns Maya's portion of an item, as a numerator and a denominator.
fn read_portion(goes_to: Str) -> (Int, Int) {
  if goes_to == "Maya" { return (1, 1) }
  if goes_to == "Noor" { return (0, 1) }

  some([maya, noor]) = blanks(goes_to, "split: _ to Maya, _ to Noor") else panic("{goes_to}")
  (top, bottom) = read_exact(maya)
  expect 0 < top < bottom
  check_exact(noor, bottom - top, bottom)
  (Int(top), Int(bottom))
}

fn check_views(text: Str, printed: Printed, rows: [Row], shares: Shares) {
  [header, maya, noor, owned] = text.lines().map(line => cells(line)) else panic("{text}")
  expect header == ["In points", "Maya's view", "Noor's view"]
  expect [maya[0], noor[0], owned[0]] == ["Maya receives", "Noor receives", "Own share of 100"]
  check_amount(maya[1], rows.sum(row => row.first * printed.to_maya(row)), printed.parts)
  check_amount(maya[2], rows.sum(row => row.second * printed.to_maya(row)), printed.parts)
  check_amount(noor[1], rows.sum(row => row.first * printed.to_noor(row)), printed.parts)
  check_amount(noor[2], rows.sum(row => row.second * printed.to_noor(row)), printed.parts)
  check_amount(owned[1], 100 * shares.first, shares.first + shares.second)
  check_amount(owned[2], 100 * shares.second, shares.first + shares.second)
}

fn check_summary(text: Str, printed: Printed, rows: [Row], shares: Shares) {
  var lines = text.lines()
  some([maya, rest]) =
    blanks(lines.remove(0), "By their own points, Maya has _ and Noor has _.") else panic("{text}")
  (noor, verdict) = rest.cut_text(": exactly ")
  check_exact(maya, printed.maya_points(rows), printed.parts)
  check_exact(noor, printed.noor_points(rows), printed.parts)

  surplus = printed.surplus(rows, shares)
  if surplus == 0 {
    check_proportion(verdict else panic("{text}"), shares)
  } else {
    expect verdict is none
    some([excess]) = blanks(lines.remove(0), "Exact imbalance, in points: _.") else panic("{text}")
    check_amount(excess, surplus.abs(), shares.first + shares.second)
    some([proportion, over, under]) = blanks(
      lines.remove(0),
      "Against a _ division of their total, _ is that much over and _ that much under.",
    ) else panic("{text}")
    check_proportion(proportion, shares)
    expect [over, under] == if surplus > 0 { ["Maya", "Noor"] } else { ["Noor", "Maya"] }
  }

  var notes = List<Text>()
  for row in rows {
    if row.first == 0 < row.second and printed.to_maya(row) > 0 { notes.push(note("Maya", row)) }
    if row.second == 0 < row.first and printed.to_noor(row) > 0 { notes.push(note("Noor", row)) }
  }

  expect lines.sorted().join("\n") == notes.sorted().join("\n")
}

fn note(partner: Str, row: Row) -> Text {
  "Note: {partner} gave \"{row.name}\" 0 points, so gains nothing from it."
}

fn Printed.to_maya(self, row: Row) -> Int { @maya_parts[row.name] }
fn Printed.to_noor(self, row: Row) -> Int { @parts - @to_maya(row) }
fn Printed.splits(self, row: Row) -> Bool { 0 < @to_maya(row) < @parts }
fn Printed.maya_points(self, rows: [Row]) -> Int { rows.sum(row => row.first * @to_maya(row)) }
fn Printed.noor_points(self, rows: [Row]) -> Int { rows.sum(row => row.second * @to_noor(row)) }

// How much more Maya and Noor each get than in `other`, times the parts of both.
fn Printed.gains_over(self, other: Printed, rows: [Row]) -> (i128, i128) {
  (
    i128(@maya_points(rows)) * other.parts - i128(other.maya_points(rows)) * @parts,
    i128(@noor_points(rows)) * other.parts - i128(other.noor_points(rows)) * @parts,
  )
}

// How far Maya is above her share of their combined points, times all the shares and the parts.
fn Printed.surplus(self, rows: [Row], shares: Shares) -> i128 {
  maya = i128(@maya_points(rows))
  maya * (shares.first + shares.second) - (maya + @noor_points(rows)) * shares.first
}

fn check_proportion(text: Str, shares: Shares) {
  common = shares.first.gcd(shares.second)
  expect text == "{shares.first / common}:{shares.second / common}"
}

// Checks an amount such as "7" or "7 2/3 (about 7.67)".
fn check_amount(text: Str, top: i128, bottom: i128) {
  if top % bottom == 0 {
    check_exact(text, top, bottom)
    return
  }

  some([exact, units, cents]) = blanks(text, "_ (_._)") else panic("{text}")
  check_exact(exact, top, bottom)
  check_rounded(units, cents, top, bottom)
}

// Checks the two sides of a decimal such as "about 7.67".
fn check_rounded(units: Str, cents: Str, top: i128, bottom: i128) {
  hundredths = number(units.trim_prefix("about ")) * 100 + number(cents)
  error = hundredths * bottom - top * 100
  expect cents.size == 2 and -bottom < 2 * error <= bottom
  expect units.starts_with("about ") == (error != 0)
}

fn check_exact(text: Str, top: i128, bottom: i128) {
  var common = top, rest = bottom
  while rest != 0 { (common, rest) = (rest, common % rest) }
  expect read_exact(text) == (top / common, bottom / common)
}

// Reads "7", "2/3" or "7 2/3", as a numerator and a denominator.
fn read_exact(text: Str) -> (i128, i128) {
  if blanks(text, "_ _/_") is some([units, top, bottom]) {
    return (number(units) * number(bottom) + number(top), number(bottom))
  }

  (top, bottom) = text.cut('/')
  (number(top), number(bottom else "1"))
}

fn number(digits: Str) -> i128 {
  expect digits.bytes.all(byte => byte.is_digit())
  i128.parse(digits) catch _ { panic("not a number: {digits}") }
}

fn cells(line: Str) -> List<Text> {
  line.split_text("  ").map(cell => copy cell.trim()).filter(cell => not cell.is_empty())
}

// Returns what the text has in place of each _ in the pattern, or none if it doesn't match.
fn blanks(text: Str, pattern: Str) -> List<Text>? {
  fixed = pattern.split('_').list()
  var rest = try (try text.strip_prefix(fixed[0])).strip_suffix(fixed[fixed.size - 1])
  var found = List<Text>()
  for separator in fixed[1..fixed.size - 1] {
    (blank, after) = rest.cut_text(separator)
    found.push(blank)
    rest = try after
  }

  found.push(rest)
  found
}
