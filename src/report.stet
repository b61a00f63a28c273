// The text that the partners read. What it offers them is decided in settlement.stet.
import printf
import unicode
import ./agreement { Agreement }
import ./alternative { Imbalance, closest_whole }
import ./division { Division }
import ./fraction { Fraction }
import ./matching { Match }
import ./partnership { Item, Partner, Shares, total_points }
import ./payment { Payment, Worth, leaves_short, payment_for }
import ./proposal { propose }
import ./settlement { Alternative, Settlement, Workable, payment_in, settle }
import ./sheet { indivisible_label }

// The report's paragraphs, which each end in a line break.
type Paragraphs = List<Text>

pub fn write(agreement: Agreement, worth: Worth? = none) -> Text {
  spec proposed = propose(agreement.partnership)
  claim if proposed.split is some(split) and split.item.is_indivisible {
    result.contains(warning(split.item))
  }

  claim result.starts_with(ownership(agreement) + match_lines(agreement))
  claim every pair in agreement.matches { result.contains(match_line(pair, agreement.second_name)) }

  // A payment ends the report. It comes with its worth, and each partner is told just when it
  // leaves them short.
  spec shares = agreement.partnership.shares
  spec whole = closest_whole(proposed, shares)
  claim if proposed.split is not none
      and worth is some(agreed)
      and payment_for(whole, shares, agreed) is some(payment) {
    every partner: Partner {
      result.ends_with(
        worth_line(agreed)
          + payment_line(agreement, payment)
          + if leaves_short(payment, whole, shares, partner) { shortfall_line } else { "" }
      )
    }
  }

  opening: Paragraphs = [ownership(agreement) + match_lines(agreement)]
  settlement = settle(agreement.partnership, worth)
  paragraphs = opening + sections(agreement, settlement)
  report = paragraphs.join("\n")

  // The ownership is in the first paragraph, any warning in the second, and any payment in the
  // last.
  prove report.starts_with(paragraphs[0])
  prove report.contains(paragraphs[1])
  prove report.ends_with(paragraphs[paragraphs.size - 1])
  prove report.ends_with(payment_lines(agreement, payment_in(settlement)))
  report
}

fn sections(agreement: Agreement, settlement: Settlement) -> Paragraphs {
  claim result.size > 0
  claim result[result.size - 1].ends_with(payment_lines(agreement, payment_in(settlement)))
  claim if settlement.fallback is :splits_indivisible(item, _, _) {
    result[0].contains(warning(item))
  }

  proposal = settlement.proposal
  match settlement.fallback {
    :splits_nothing => proposal_section(agreement, proposal, "Proposal")
      + [heading(alternative_title), line("The proposal splits nothing, so none is needed.")]
    :splits_divisible(alternative) => proposal_section(agreement, proposal, "Proposal")
      + alternative_section(agreement, alternative, proposal)
    :splits_indivisible(item, workable, alternative) => warning_section(item, workable)
      + proposal_section(agreement, proposal, "Proposal (can't be carried out as it stands)")
      + workable_section(agreement, workable, proposal)
      + alternative_section(agreement, alternative, proposal)
  }
}

fn warning_section(item: Item, workable: Workable?) -> Paragraphs {
  remedy = if workable is none {
    "The alternative below keeps it whole."
  } else {
    "The workable division below keeps it whole, and is still exact."
  }

  [warning(item) + line(remedy)]
}

fn warning(item: Item) -> Text {
  claim result.contains("is marked indivisible")

  name = printf.replace_control_chars(item.name)
  "\"{name}\" is marked indivisible, but the proposal would need to split it.\n"
}

fn proposal_section(agreement: Agreement, proposal: Division, title: Str) -> Paragraphs {
  [
    heading(title),
    item_table(agreement, proposal, proposal),
    views(agreement, proposal),
    in_proportion(agreement, proposal) + unwanted_notes(agreement, proposal),
  ]
}

fn workable_section(agreement: Agreement, best: Workable?, proposal: Division) -> Paragraphs {
  title = heading("Best workable division")
  workable = best else {
    exactly = proportion(agreement.partnership.shares)
    return [title, line("No division in exactly {exactly} keeps every indivisible item whole.")]
  }

  division = workable.division
  [
    title,
    item_table(agreement, division, proposal),
    views(agreement, division),
    in_proportion(agreement, division)
      + drawbacks(agreement, workable, proposal)
      + unwanted_notes(agreement, division),
  ]
}

// Compares the workable division with the proposal, the partners' shares and the alternative.
fn drawbacks(agreement: Agreement, workable: Workable, proposal: Division) -> Text {
  losses = Partner.all.map(partner => {
    loss = proposal.points(partner).minus(workable.division.points(partner))
    "{agreement.name(partner)} gives up {loss.with_decimal()}"
  })

  var lines = line("Against the proposal, {losses.join(" and ")}.")
  if workable.leaves_both_short { lines += line("Each gets less than their own share of 100.") }
  if workable.is_beaten {
    lines += line("The alternative below gives one partner more and the other at least as much.")
  }

  lines
}

const alternative_title = "Closest alternative that splits nothing"

fn alternative_section(
  agreement: Agreement,
  alternative: Alternative,
  proposal: Division,
) -> Paragraphs {
  Alternative { whole, imbalance, payment } = alternative
  [
    heading(alternative_title),
    item_table(agreement, whole, proposal),
    views(agreement, whole),
    balance_of_whole(agreement, whole, imbalance) + payment_lines(agreement, payment),
  ]
}

fn ownership(agreement: Agreement) -> Text {
  shares = agreement.partnership.shares
  owners = Partner.all.map(partner => {
    "{agreement.name(partner)} {percentage(shares, partner).exact()}%"
  })

  line("Ownership: {owners.join(", ")} ({proportion(shares)})")
}

fn match_lines(agreement: Agreement) -> Text {
  agreement.matches.map(pair => match_line(pair, agreement.second_name)).join("")
}

fn match_line(pair: Match, second_partner: Str) -> Text {
  line("\"{pair.first}\" is \"{pair.second}\" on {second_partner}'s sheet.")
}

// Marks the items that `division` hands out differently from `proposal`.
fn item_table(agreement: Agreement, division: Division, proposal: Division) -> Text {
  first = agreement.first_name
  second = agreement.second_name
  var rows: List<List<Text>> = [["Item", "{first}'s points", "{second}'s points", "Goes to"]]
  for item in division.to_first { rows.push(whole_row(agreement, item, :first, proposal)) }
  if division.split is some(split) {
    portions = Partner.all.map(partner => {
      "{split.portion(partner).exact()} to {agreement.name(partner)}"
    })

    change = change_mark(proposal.split != split)
    rows.push(item_row(split.item, "split: {portions.join(", ")}{change}"))
  }

  for item in division.to_second { rows.push(whole_row(agreement, item, :second, proposal)) }
  for name in agreement.unvalued {
    rows.push([name, "0", "0", agreement.name(agreement.owner_of_unvalued())])
  }

  unicode.format_table(rows, [:left, :right, :right, :left])
}

fn whole_row(agreement: Agreement, item: Item, owner: Partner, proposal: Division) -> List<Text> {
  item_row(item, "{agreement.name(owner)}{change_mark(proposal.sole_owner(item) != owner)}")
}

fn change_mark(is_changed: Bool) -> Str {
  if is_changed { " (changed)" } else { "" }
}

fn item_row(item: Item, owner: Str) -> List<Text> {
  mark = if item.is_indivisible { " {indivisible_label}" } else { "" }
  ["{item.name}{mark}", "{item.first}", "{item.second}", owner]
}

// Each column values both sides of the division in one partner's points.
fn views(agreement: Agreement, division: Division) -> Text {
  shares = agreement.partnership.shares
  var rows: List<List<Text>> = [view_row("In points", judge => "{agreement.name(judge)}'s view")]
  for owner in Partner.all {
    label = "{agreement.name(owner)} receives"
    rows.push(view_row(label, judge => division.view_of(owner, judge).with_decimal()))
  }

  rows.push(view_row("Own share of 100", judge => percentage(shares, judge).with_decimal()))
  unicode.format_table(rows, [])
}

fn view_row(label: Str, cell: fn(Partner) -> Text) -> List<Text> {
  [label, cell(:first), cell(:second)]
}

fn in_proportion(agreement: Agreement, division: Division) -> Text {
  line("{standing(agreement, division)}: exactly {proportion(agreement.partnership.shares)}.")
}

fn balance_of_whole(agreement: Agreement, whole: Division, imbalance: Imbalance?) -> Text {
  shares = agreement.partnership.shares
  off = imbalance else return in_proportion(agreement, whole)
  ahead = agreement.name(off.ahead)
  behind = agreement.name(off.ahead.other())
  line("{standing(agreement, whole)}.")
    + line("Exact imbalance, in points: {off.excess.with_decimal()}.")
    + line(
      "Against a {proportion(shares)} division of their total, {ahead} is that much over and {behind} that much under."
    )
}

fn payment_lines(agreement: Agreement, due: Payment?) -> Text {
  claim if due is none { result == "" }

  payment = due else return ""
  shortfall = if payment.leaves_both_short { shortfall_line } else { "" }
  worth_line(payment.worth) + payment_line(agreement, payment) + shortfall
}

fn worth_line(worth: Worth) -> Text { line("Everything together is worth {worth}.") }

fn payment_line(agreement: Agreement, payment: Payment) -> Text {
  payer = agreement.name(payment.payer)
  payee = agreement.name(payment.payer.other())
  line("To make it exact, {payer} pays {payee} {payment.amount.rounded()}.")
}

const shortfall_line = "Counting the payment, each gets less than their own share of 100.\n"

fn standing(agreement: Agreement, division: Division) -> Text {
  scores = Partner.all.map(partner => {
    "{agreement.name(partner)} has {division.points(partner).exact()}"
  })

  "By their own points, {scores.join(" and ")}"
}

// Points out what a partner receives without valuing it, as they may prefer to leave it.
fn unwanted_notes(agreement: Agreement, division: Division) -> Text {
  var notes = ""
  for owner in Partner.all {
    var received = copy division.whole_items(owner)
    if division.split is some(split) { received.push(split.item) }
    name = agreement.name(owner)
    for item in received.filter(item => item.points(owner) == 0) {
      notes += line("Note: {name} gave \"{item.name}\" 0 points, so gains nothing from it.")
    }
  }

  notes
}

fn percentage(shares: Shares, partner: Partner) -> Fraction {
  Fraction {
    numerator: total_points * shares.held_by(partner),
    denominator: shares.first + shares.second,
  }
}

fn proportion(shares: Shares) -> Text { "{shares.first}:{shares.second}" }

fn heading(title: Str) -> Text { "{title}\n{"-".repeat(title.size)}\n" }

// One partner's sheet mustn't be able to redraw the other's terminal. Tables are made safe too.
fn line(text: Str) -> Text { "{printf.replace_control_chars(text)}\n" }
