// The text that the partners read.
import printf
import unicode
import ./agreement { Agreement }
import ./alternative { closest_whole, imbalance }
import ./division { Division, handed_out }
import ./fraction { Fraction }
import ./partnership { Item, Partner, Shares, total_points }
import ./payment { Worth, payment_for }
import ./proposal { propose }

pub fn write(agreement: Agreement, worth: Worth? = none) -> Text {
  claim if propose(agreement.partnership).split is some(split) and split.item.is_indivisible {
    result.contains(warning(split.item))
  }

  proposal = propose(agreement.partnership)
  sections = [
    ownership(agreement),
    proposal_heading(proposal),
    item_table(agreement, proposal, proposal),
    views(agreement, proposal),
    in_proportion(agreement, proposal) + unwanted_notes(agreement, proposal),
    heading("Closest alternative that splits nothing"),
    alternative(agreement, proposal, worth),
  ]
  sections.join("\n")
}

fn proposal_heading(proposal: Division) -> Text {
  item = proposal.split_indivisible() else return heading("Proposal")
  warning(item)
    + line("The alternative below keeps it whole.")
    + "\n"
    + heading("Proposal (can't be carried out as it stands)")
}

fn warning(item: Item) -> Text {
  claim result.contains("is marked indivisible")

  name = printf.replace_control_chars(item.name)
  "\"{name}\" is marked indivisible, but the proposal would need to split it.\n"
}

fn alternative(agreement: Agreement, proposal: Division, worth: Worth?) -> Text {
  proved require is_permutation(handed_out(proposal), agreement.partnership.items)

  if proposal.split is none {
    return line("The proposal splits nothing, so none is needed.")
  }

  whole = closest_whole(proposal, agreement.partnership.shares)
  sections = [
    item_table(agreement, whole, proposal),
    views(agreement, whole),
    balance_of_whole(agreement, whole) + payment_line(agreement, whole, worth),
  ]
  sections.join("\n")
}

fn ownership(agreement: Agreement) -> Text {
  shares = agreement.partnership.shares
  owners = Partner.all.map(partner => {
    "{agreement.name(partner)} {percentage(shares, partner).exact()}%"
  })

  line("Ownership: {owners.join(", ")} ({proportion(shares)})")
}

// Marks the items that `division` hands out differently from `proposal`.
fn item_table(agreement: Agreement, division: Division, proposal: Division) -> Text {
  first = agreement.first_name
  second = agreement.second_name
  var rows: List<List<Text>> = [["Item", "{first}'s points", "{second}'s points", "Goes to"]]
  for item in division.to_first { rows.push(whole_row(agreement, item, :first, proposal)) }
  if division.split is some(split) {
    portions = Partner.all.map(partner => {
      "{split.portion(partner).exact()} to {agreement.name(partner)}"
    })

    rows.push(item_row(split.item, "split: {portions.join(", ")}"))
  }

  for item in division.to_second { rows.push(whole_row(agreement, item, :second, proposal)) }
  for name in agreement.unvalued {
    rows.push([name, "0", "0", agreement.name(agreement.owner_of_unvalued())])
  }

  unicode.format_table(rows, [:left, :right, :right, :left])
}

fn whole_row(agreement: Agreement, item: Item, owner: Partner, proposal: Division) -> List<Text> {
  change = if proposal.sole_owner(item) == owner { "" } else { " (changed)" }
  item_row(item, "{agreement.name(owner)}{change}")
}

fn item_row(item: Item, owner: Str) -> List<Text> {
  mark = if item.is_indivisible { " (indivisible)" } else { "" }
  ["{item.name}{mark}", "{item.first}", "{item.second}", owner]
}

// Each column values both sides of the division in one partner's points.
fn views(agreement: Agreement, division: Division) -> Text {
  shares = agreement.partnership.shares
  var rows: List<List<Text>> = [view_row("In points", judge => "{agreement.name(judge)}'s view")]
  for owner in Partner.all {
    label = "{agreement.name(owner)} receives"
    rows.push(view_row(label, judge => division.worth(owner, judge).with_decimal()))
  }

  rows.push(view_row("Own share of 100", judge => percentage(shares, judge).with_decimal()))
  unicode.format_table(rows, [])
}

fn view_row(label: Str, cell: fn(Partner) -> Text) -> List<Text> {
  [label, cell(:first), cell(:second)]
}

fn in_proportion(agreement: Agreement, division: Division) -> Text {
  line("{standing(agreement, division)}: exactly {proportion(agreement.partnership.shares)}.")
}

fn balance_of_whole(agreement: Agreement, whole: Division) -> Text {
  shares = agreement.partnership.shares
  off = imbalance(whole, shares) else return in_proportion(agreement, whole)
  ahead = agreement.name(off.ahead)
  behind = agreement.name(off.ahead.other())
  line("{standing(agreement, whole)}.")
    + line("Exact imbalance, in points: {off.excess.with_decimal()}.")
    + line(
      "Against a {proportion(shares)} division of their total, {ahead} is that much over and {behind} that much under."
    )
}

fn payment_line(agreement: Agreement, whole: Division, worth: Worth?) -> Text {
  agreed = worth else return ""
  payment = payment_for(whole, agreement.partnership.shares, agreed) else return ""
  payer = agreement.name(payment.payer)
  payee = agreement.name(payment.payer.other())
  line("To make it exact, {payer} pays {payee} {payment.amount.rounded()}.")
}

fn standing(agreement: Agreement, division: Division) -> Text {
  scores = Partner.all.map(partner => {
    "{agreement.name(partner)} has {division.points(partner).exact()}"
  })

  "By their own points, {scores.join(" and ")}"
}

// Points out what a partner receives without valuing it, as they may prefer to leave it.
fn unwanted_notes(agreement: Agreement, division: Division) -> Text {
  var notes = ""
  for owner in Partner.all {
    var received = copy division.whole_items(owner)
    if division.split is some(split) { received.push(split.item) }
    name = agreement.name(owner)
    for item in received.filter(item => item.points(owner) == 0) {
      notes += line("Note: {name} gave \"{item.name}\" 0 points, so gains nothing from it.")
    }
  }

  notes
}

fn percentage(shares: Shares, partner: Partner) -> Fraction {
  Fraction {
    numerator: total_points * shares.held_by(partner),
    denominator: shares.first + shares.second,
  }
}

fn proportion(shares: Shares) -> Text { "{shares.first}:{shares.second}" }

fn heading(title: Str) -> Text { "{title}\n{"-".repeat(title.size)}\n" }

// One partner's sheet mustn't be able to redraw the other's terminal. Tables are made safe too.
fn line(text: Str) -> Text { "{printf.replace_control_chars(text)}\n" }
