import ./agreement { combine, parse_shares }
import ./sheet { parse }

fn report_for(maya: Str, noor: Str, shares: Str = "1:1") -> Text {
  agreed = parse_shares(shares) else panic("bad shares")
  write(combine(parse("item,Maya\n{maya}"), parse("item,Noor\n{noor}"), agreed))
}

test "the report has the division in order of ratio, and each partner's view" {
  expect report_for("Mats,10\nName,50\nSlots,40", "Mats,60\nName,10\nSlots,30") == """
    Ownership: Maya 50%, Noor 50% (1:1)

    Proposal
    --------

    Item   Maya's points  Noor's points  Goes to
    Name              50             10  Maya
    Slots             40             30  split: 4/7 to Maya, 3/7 to Noor
    Mats              10             60  Noor

    In points         Maya's view           Noor's view
    Maya receives     72 6/7 (about 72.86)  27 1/7 (about 27.14)
    Noor receives     27 1/7 (about 27.14)  72 6/7 (about 72.86)
    Own share of 100  50                    50

    By their own points, Maya has 72 6/7 and Noor has 72 6/7: exactly 1:1.

    """
}

test "an item that nobody values goes to the larger owner, or else to the first" {
  (shares, owner) = each(("2:1", "Maya"), ("1:2", "Noor"), ("1:1", "Maya"))
  expect report_for("a,100\nFern,0", "a,100\nFern,0", shares)
    .contains("Fern              0              0  {owner}\n")
}

test "a transfer that helps nobody is pointed out" {
  expect report_for("a,100\nb,0", "a,0\nb,100", "2:1")
    .contains("exactly 2:1.\nNote: Maya gave \"b\" 0 points, so gains nothing from it.\n")
}

test "control characters in names aren't printed" {
  first = parse("item,Ma\u{1b}ya\na,100\nb\u{1b},0")
  second = parse("item,Noor\na,0\nb\u{1b},100")
  expect not write(combine(first, second, Shares { first: 2, second: 1 })).contains("\u{1b}")
}
