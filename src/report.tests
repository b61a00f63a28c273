import server/scenarios
import ./testing/readback { Printed, check_payment, check_report }
import ./testing/samples { Row, Sample, Stake, partnership_of }
import ./testing/sheets { Sheets, alike }
import ./workable { best_workable }

test "the report has the division in order of ratio, each partner's view and the alternative" {
  expect write(Sheets("Mats,10\nName,50\nSlots,40", "Mats,60\nName,10\nSlots,30").combined()) == """
    Ownership: Maya 50%, Noor 50% (1:1)

    Proposal
    --------

    Item   Maya's points  Noor's points  Goes to
    Name              50             10  Maya
    Slots             40             30  split: 4/7 to Maya, 3/7 to Noor
    Mats              10             60  Noor

    In points         Maya's view           Noor's view
    Maya receives     72 6/7 (about 72.86)  27 1/7 (about 27.14)
    Noor receives     27 1/7 (about 27.14)  72 6/7 (about 72.86)
    Own share of 100  50                    50

    By their own points, Maya has 72 6/7 and Noor has 72 6/7: exactly 1:1.

    Closest alternative that splits nothing
    ---------------------------------------

    Item   Maya's points  Noor's points  Goes to
    Name              50             10  Maya
    Slots             40             30  Maya (changed)
    Mats              10             60  Noor

    In points         Maya's view  Noor's view
    Maya receives     90           40
    Noor receives     10           60
    Own share of 100  50           50

    By their own points, Maya has 90 and Noor has 60.
    Exact imbalance, in points: 15.
    Against a 1:1 division of their total, Maya is that much over and Noor that much under.

    """
}

test "it says so first when an indivisible item would need splitting" {
  report = write(Sheets("a,70\nb,30", "a,50\nb,50").combined(indivisible: ["a"]))
  expect report.starts_with("""
    Ownership: Maya 50%, Noor 50% (1:1)

    "a" is marked indivisible, but the proposal would need to split it.
    The alternative below keeps it whole.

    Proposal (can't be carried out as it stands)
    """)
  expect report.contains("Maya has 70 and Noor has 50.\nExact imbalance, in points: 10.\n")
}

test "splitting an indivisible item is reported, with the alternative's imbalance" with scenarios {
  run = alike.run("maya noor --shares 60:40 --indivisible name --indivisible mats")
  expect run.exit_code == 0
  expect run.stdout.contains("\"Mats\" is marked indivisible")

  // In the proportion 3:2, their 70 + 50 points would be 72 and 48.
  expect run.stdout.contains("Exact imbalance, in points: 2.\n")
  expect run.stdout.contains("Noor is that much over")
}

test "a workable division that gives each just their own share isn't said to give less" {
  report =
    write(Sheets("a,50\nb,30\nc,20", "a,50\nb,25\nc,25").combined(indivisible: ["a", "b", "c"]))
  expect report.contains(
    """
      By their own points, Maya has 50 and Noor has 50: exactly 1:1.
      Against the proposal, Maya gives up 2 1/2 (2.50) and Noor gives up 2 1/2 (2.50).

      """
      + "\n"
  )
}

test "what the partners give up is exact, even with the largest shares" {
  maya = "a,35\nb,25\nc,10\nd,15\ne,5\nf,10"
  noor = "a,30\nb,5\nc,30\nd,20\ne,11\nf,4"
  expect write(Sheets(maya, noor).combined("1000000000:999999999.9999", ["a"])).contains(
    "Maya gives up 1 1059999999997987999999999993/1819999999999772000000000007 (about 1.58) and"
  )
}

test "an indivisible item that stays whole is only labeled" {
  report = write(Sheets("a,70\nb,30", "a,50\nb,50").combined(indivisible: ["b"]))
  expect report.contains("\nb (indivisible)  ") and not report.contains("is marked indivisible")
}

test "a proposal that splits nothing needs no alternative" {
  expect write(Sheets("a,70\nb,30", "a,30\nb,70").combined())
    .ends_with("-\n\nThe proposal splits nothing, so none is needed.\n")
}

test "an alternative may be in exact proportion, with fewer points for both" {
  expect write(Sheets("a,20\nb,50\nc,30", "a,15\nb,50\nc,35").combined())
    .ends_with("Maya has 50 and Noor has 50: exactly 1:1.\n")
}

test "the imbalance is an exact fraction, and names who's ahead" {
  expect write(Sheets("a,100", "a,100").combined("1:2")).ends_with("""
    Exact imbalance, in points: 33 1/3 (about 33.33).
    Against a 1:2 division of their total, Noor is that much over and Maya that much under.

    """)
}

test "an item that nobody values goes to the larger owner, or else to the first" {
  (shares, owner) = each(("2:1", "Maya"), ("1:2", "Noor"), ("1:1", "Maya"))
  expect write(Sheets("a,100\nFern,0", "a,100\nFern,0").combined(shares))
    .contains("Fern              0              0  {owner}\n")
}

test "a transfer that helps nobody is pointed out" {
  expect write(Sheets("a,100\nb,0", "a,0\nb,100").combined("2:1"))
    .contains("exactly 2:1.\nNote: Maya gave \"b\" 0 points, so gains nothing from it.\n")
}

test "each match has one line, even if it's repeated, needless or of no value" {
  sheets =
    Sheets("Fern,0\nName,60\nMats,30\nSign,10", "Sign,10\nYoga\u{1b}mats,50\nNAME,40\nPlant,0")
  same: List<Text> = ["Mats=Yoga\u{1b}mats", "name=name", "Fern=Plant", "FERN=plant"]
  expect write(sheets.combined(same: same)).starts_with("""
    Ownership: Maya 50%, Noor 50% (1:1)
    "Fern" is "Plant" on Noor's sheet.
    "Name" is "NAME" on Noor's sheet.
    "Mats" is "Yoga\u{fffd}mats" on Noor's sheet.

    Proposal
    """)
}

test "control characters in names aren't printed" {
  sheets = Sheets { maya: "a,100\nb\u{1b},0", noor: "a,0\nb\u{1b},100", maya_name: "Ma\u{1b}ya" }
  expect not write(sheets.combined("2:1")).contains("\u{1b}")
}

// The rest run the command on generated sheets, and read its report back.

test "the report agrees with the sheets" (sample: Sample, shares: Shares, worth: Worth)
    with scenarios {
  check_command(sample.rows(), shares, worth)
}

test "the same holds for small shares, which often balance exactly" (
  sample: Sample,
  first: Stake,
  second: Stake,
  worth: Worth,
) with scenarios {
  check_command(sample.rows(), Shares { first, second }, worth)
}

fn check_command(rows: [Row], shares: Shares, worth: Worth) {
  sheets = Sheets.of(rows, (_, name) => name.upper_ascii())
  marks = rows.filter(row => row.is_indivisible).map(row => " --indivisible '{row.name}'")
  proportion = "{written_share(shares.first)}:{written_share(shares.second)}"
  arguments = "maya noor --shares {proportion}{marks.join("")}"
  plain = sheets.report(arguments)

  // The report's divisions have to be the ones that the claims are about.
  printed = check_report(plain, rows, shares)
  proposal = propose(partnership_of(rows, shares))
  check_owners(printed[0], proposal)
  if printed.size > 1 {
    whole = closest_whole(proposal, shares)
    check_owners(printed[printed.size - 1], whole)
    if proposal.split_indivisible() is not none {
      workable = best_workable(proposal, whole, shares)
      expect (workable is none) == (printed.size == 2)
      if workable is some(division) { check_owners(printed[1], division) }
    }
  }

  // A worth changes nothing but the end.
  priced = sheets.report("{arguments} --worth {worth}")
  added = priced.strip_prefix(plain) else panic("--worth changed the report")
  check_payment(added, printed[printed.size - 1], rows, shares, worth)
}

fn written_share(share: Int) -> Text { "{share / 10_000}.{(share % 10_000).zero_pad(4)}" }

fn check_owners(printed: Printed, division: Division) {
  expect division.to_first.all(item => printed.maya_parts[item.name] == printed.parts)
  expect division.to_second.all(item => printed.maya_parts[item.name] == 0)
  expect (division.split is none) == (printed.parts == 1)
}
