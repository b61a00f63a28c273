// The text that the partners read.
import printf
import unicode
import ./agreement { Agreement }
import ./alternative { closest_whole, imbalance }
import ./division { Division }
import ./fraction { Fraction }
import ./matching { Match }
import ./partnership { Item, Partner, Shares, total_points }
import ./payment { Payment, Worth, leaves_short, payment_for }
import ./proposal { propose }
import ./sheet { indivisible_label }
import ./workable { best_workable }

pub fn write(agreement: Agreement, worth: Worth? = none) -> Text {
  claim if propose(agreement.partnership).split is some(split) and split.item.is_indivisible {
    result.contains(warning(split.item))
  }

  claim result.starts_with(ownership(agreement) + match_lines(agreement))
  claim every pair in agreement.matches { result.contains(match_line(pair, agreement.second_name)) }

  // If there's an alternative, the report ends with what there is to say about paying for it.
  spec proposed = propose(agreement.partnership)
  claim if proposed.split is not none {
    result.ends_with(
      payment_lines(agreement, closest_whole(proposed, agreement.partnership.shares), worth)
    )
  }

  shares = agreement.partnership.shares
  proposal = propose(agreement.partnership)
  closest: Division? = if proposal.split is none { none } else { closest_whole(proposal, shares) }

  var has_workable = false, in_kind = List<Text>()
  if proposal.split_indivisible() is not none and closest is some(whole) {
    best = best_workable(proposal, whole, shares)
    has_workable = best is not none
    in_kind = [heading("Best workable division"), workable(agreement, best, proposal, whole)]
  }

  opening: List<Text> = [
    ownership(agreement) + match_lines(agreement),
    proposal_heading(proposal, has_workable),
    item_table(agreement, proposal, proposal),
    views(agreement, proposal),
    in_proportion(agreement, proposal) + unwanted_notes(agreement, proposal),
  ]
  closing: List<Text> = [
    heading("Closest alternative that splits nothing"),
    alternative(agreement, closest, proposal, worth),
  ]
  sections = opening + in_kind + closing
  report = sections.join("\n")
  prove report.starts_with(sections[0])
  prove report.contains(sections[1])
  report
}

fn proposal_heading(proposal: Division, has_workable: Bool) -> Text {
  item = proposal.split_indivisible() else return heading("Proposal")
  remedy = if has_workable {
    "The workable division below keeps it whole, and is still exact."
  } else {
    "The alternative below keeps it whole."
  }

  warning(item) + line(remedy) + "\n" + heading("Proposal (can't be carried out as it stands)")
}

fn warning(item: Item) -> Text {
  claim result.contains("is marked indivisible")

  name = printf.replace_control_chars(item.name)
  "\"{name}\" is marked indivisible, but the proposal would need to split it.\n"
}

fn workable(agreement: Agreement, best: Division?, proposal: Division, whole: Division) -> Text {
  division = best else {
    exactly = proportion(agreement.partnership.shares)
    return line("No division in exactly {exactly} keeps every indivisible item whole.")
  }

  sections = [
    item_table(agreement, division, proposal),
    views(agreement, division),
    in_proportion(agreement, division)
      + drawbacks(agreement, division, proposal, whole)
      + unwanted_notes(agreement, division),
  ]
  sections.join("\n")
}

// Compares the workable `division` with the proposal, the partners' shares and the alternative.
fn drawbacks(
  agreement: Agreement,
  division: Division,
  proposal: Division,
  whole: Division,
) -> Text {
  losses = Partner.all.map(partner => {
    loss = proposal.points(partner).minus(division.points(partner))
    "{agreement.name(partner)} gives up {loss.with_decimal()}"
  })

  var lines = line("Against the proposal, {losses.join(" and ")}.")
  if division.leaves_both_short() { lines += line("Each gets less than their own share of 100.") }

  if whole.beats(division) {
    lines += line("The alternative below gives one partner more and the other at least as much.")
  }

  lines
}

fn alternative(
  agreement: Agreement,
  closest: Division?,
  proposal: Division,
  worth: Worth?,
) -> Text {
  claim if closest is some(whole) { result.ends_with(payment_lines(agreement, whole, worth)) }

  whole = closest else return line("The proposal splits nothing, so none is needed.")
  sections = [
    item_table(agreement, whole, proposal),
    views(agreement, whole),
    balance_of_whole(agreement, whole) + payment_lines(agreement, whole, worth),
  ]
  sections.join("\n")
}

fn ownership(agreement: Agreement) -> Text {
  shares = agreement.partnership.shares
  owners = Partner.all.map(partner => {
    "{agreement.name(partner)} {percentage(shares, partner).exact()}%"
  })

  line("Ownership: {owners.join(", ")} ({proportion(shares)})")
}

fn match_lines(agreement: Agreement) -> Text {
  agreement.matches.map(pair => match_line(pair, agreement.second_name)).join("")
}

fn match_line(pair: Match, second_partner: Str) -> Text {
  line("\"{pair.first}\" is \"{pair.second}\" on {second_partner}'s sheet.")
}

// Marks the items that `division` hands out differently from `proposal`.
fn item_table(agreement: Agreement, division: Division, proposal: Division) -> Text {
  first = agreement.first_name
  second = agreement.second_name
  var rows: List<List<Text>> = [["Item", "{first}'s points", "{second}'s points", "Goes to"]]
  for item in division.to_first { rows.push(whole_row(agreement, item, :first, proposal)) }
  if division.split is some(split) {
    portions = Partner.all.map(partner => {
      "{split.portion(partner).exact()} to {agreement.name(partner)}"
    })

    change = change_mark(proposal.split != split)
    rows.push(item_row(split.item, "split: {portions.join(", ")}{change}"))
  }

  for item in division.to_second { rows.push(whole_row(agreement, item, :second, proposal)) }
  for name in agreement.unvalued {
    rows.push([name, "0", "0", agreement.name(agreement.owner_of_unvalued())])
  }

  unicode.format_table(rows, [:left, :right, :right, :left])
}

fn whole_row(agreement: Agreement, item: Item, owner: Partner, proposal: Division) -> List<Text> {
  item_row(item, "{agreement.name(owner)}{change_mark(proposal.sole_owner(item) != owner)}")
}

fn change_mark(is_changed: Bool) -> Str {
  if is_changed { " (changed)" } else { "" }
}

fn item_row(item: Item, owner: Str) -> List<Text> {
  mark = if item.is_indivisible { " {indivisible_label}" } else { "" }
  ["{item.name}{mark}", "{item.first}", "{item.second}", owner]
}

// Each column values both sides of the division in one partner's points.
fn views(agreement: Agreement, division: Division) -> Text {
  shares = agreement.partnership.shares
  var rows: List<List<Text>> = [view_row("In points", judge => "{agreement.name(judge)}'s view")]
  for owner in Partner.all {
    label = "{agreement.name(owner)} receives"
    rows.push(view_row(label, judge => division.view_of(owner, judge).with_decimal()))
  }

  rows.push(view_row("Own share of 100", judge => percentage(shares, judge).with_decimal()))
  unicode.format_table(rows, [])
}

fn view_row(label: Str, cell: fn(Partner) -> Text) -> List<Text> {
  [label, cell(:first), cell(:second)]
}

fn in_proportion(agreement: Agreement, division: Division) -> Text {
  line("{standing(agreement, division)}: exactly {proportion(agreement.partnership.shares)}.")
}

fn balance_of_whole(agreement: Agreement, whole: Division) -> Text {
  shares = agreement.partnership.shares
  off = imbalance(whole, shares) else return in_proportion(agreement, whole)
  ahead = agreement.name(off.ahead)
  behind = agreement.name(off.ahead.other())
  line("{standing(agreement, whole)}.")
    + line("Exact imbalance, in points: {off.excess.with_decimal()}.")
    + line(
      "Against a {proportion(shares)} division of their total, {ahead} is that much over and {behind} that much under."
    )
}

fn payment_lines(agreement: Agreement, whole: Division, worth: Worth?) -> Text {
  // A payment comes with its worth, and each partner is told just when it leaves them short.
  spec shares = agreement.partnership.shares
  claim if worth is some(agreed) and payment_for(whole, shares, agreed) is some(payment) {
    every partner: Partner {
      result
        == worth_line(agreed)
          + payment_line(agreement, payment)
          + if leaves_short(payment, whole, shares, agreed, partner) { shortfall_line } else { "" }
    }
  } else {
    result == ""
  }

  agreed = worth else return ""
  payment = payment_for(whole, agreement.partnership.shares, agreed) else return ""
  shortfall = if payment.leaves_both_short { shortfall_line } else { "" }
  worth_line(agreed) + payment_line(agreement, payment) + shortfall
}

fn worth_line(worth: Worth) -> Text { line("Everything together is worth {worth}.") }

fn payment_line(agreement: Agreement, payment: Payment) -> Text {
  payer = agreement.name(payment.payer)
  payee = agreement.name(payment.payer.other())
  line("To make it exact, {payer} pays {payee} {payment.amount.rounded()}.")
}

const shortfall_line = "Counting the payment, each gets less than their own share of 100.\n"

fn standing(agreement: Agreement, division: Division) -> Text {
  scores = Partner.all.map(partner => {
    "{agreement.name(partner)} has {division.points(partner).exact()}"
  })

  "By their own points, {scores.join(" and ")}"
}

// Points out what a partner receives without valuing it, as they may prefer to leave it.
fn unwanted_notes(agreement: Agreement, division: Division) -> Text {
  var notes = ""
  for owner in Partner.all {
    var received = copy division.whole_items(owner)
    if division.split is some(split) { received.push(split.item) }
    name = agreement.name(owner)
    for item in received.filter(item => item.points(owner) == 0) {
      notes += line("Note: {name} gave \"{item.name}\" 0 points, so gains nothing from it.")
    }
  }

  notes
}

fn percentage(shares: Shares, partner: Partner) -> Fraction {
  Fraction {
    numerator: total_points * shares.held_by(partner),
    denominator: shares.first + shares.second,
  }
}

fn proportion(shares: Shares) -> Text { "{shares.first}:{shares.second}" }

fn heading(title: Str) -> Text { "{title}\n{"-".repeat(title.size)}\n" }

// One partner's sheet mustn't be able to redraw the other's terminal. Tables are made safe too.
fn line(text: Str) -> Text { "{printf.replace_control_chars(text)}\n" }
