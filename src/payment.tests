import server/scenarios
import ./alternative { closest_whole }
import ./partnership { Partnership }
import ./proposal { propose }
import ./testing/samples { equal, with_points }
import ./testing/saved { saved_report }
import ./testing/sheets { Sheets, alike, studio }

test "a worth is digits, with up to two decimals" {
  (text, cents) = each(
    ("48000", 4_800_000),
    ("12345.67", 1_234_567),
    ("0.5", 50),
    ("0.01", 1),
    ("0000000000000000000000007.00", 700),
    ("1000000000.00", 100_000_000_000),
  )
  expect parse_worth(text)?.units == cents
}

test "it's above 0, and at most a billion" {
  expect parse_worth(each("0", "0.00", "1000000000.01", "18446744073709551617")) is none
}

test "no other way to write an amount is taken" {
  expect parse_worth(each("", "48,000", "48_000", "$500", "+5", "-5", " 5", "5 ", "1e3", "٥"))
    is none
  expect parse_worth(each(".", "5.", ".5", "1.500", "1.2.3", "1.e3", "1.-5", "1,50")) is none
}

fn described(partnership: Partnership, worth: Worth) -> Text {
  whole = closest_whole(propose(partnership), partnership.shares)
  payment = payment_for(whole, partnership.shares, worth) else return "nothing"
  "{payment.payer.name} pays {payment.amount.rounded()}"
}

test "the partner who is over pays the imbalance, at a hundredth of the worth for a point" {
  // The alternative is 90 to 60, which is 15 away from 75 each.
  expect described(with_points([(10, 60), (50, 10), (40, 30)]), 2000) == "first pays 300.00"
  expect described(with_points([(60, 10), (10, 50), (30, 40)]), 2000) == "second pays 300.00"
}

test "nothing is paid if there's no imbalance" {
  expect described(with_points([(20, 15), (50, 50), (30, 35)]), 2000) == "nothing"
}

test "the payment is rounded once, half up" {
  // The imbalance is 33 1/3. Rounding that first would give 333300.00.
  thirds = with_points([(100, 100)], Shares { first: 2, second: 1 })
  expect described(thirds, 1_000_000) == "first pays about 333333.33"
  expect described(thirds, 3) == "first pays 1.00"
  expect described(thirds, 0.01) == "first pays about 0.00"

  // The imbalance is 50, so these are 0.005 and 0.025.
  expect described(with_points([(100, 100)], equal), 0.01) == "first pays about 0.01"
  expect described(with_points([(100, 100)], equal), 0.05) == "first pays about 0.03"
}

test "the largest shares and the largest worth don't overflow" {
  shares = Shares { first: 10_000_000_000_000, second: 9_999_999_999_999 }
  expect described(with_points([(100, 100)], shares), 1_000_000_000)
    == "first pays about 500000000.00"
}

// The rest are about what the command prints.

test "a worth that isn't a plain amount exits with 2, and is named" with scenarios {
  for worth in ["48,000", "'$500'", "0", "-5", "1.234", "1000000000.01", "''", "-x", ""] {
    run = alike.run("maya noor --shares 50:50 --indivisible Name --worth {worth}")
    expect run.exit_code == 2 and run.stdout == "" and run.stderr.contains("--worth")
  }
}

test "the report settles it in kind, and in money" with scenarios {
  arguments = "maya noor --shares 50:50 --indivisible 'Studio name' --worth 48000"
  report = studio.report(arguments)
  expect report.contains("The workable division below keeps it whole, and is still exact.\n")
  expect report.ends_with("is worth 48000.00.\nTo make it exact, Noor pays Maya 1200.00.\n")
  expect report == saved_report("studio")
}

test "money is the only way if no division is workable" with scenarios {
  sheets =
    Sheets("Studio name,80\nMats,5\nEvening slots,15", "Studio name,70\nMats,20\nEvening slots,10")
  arguments = "maya noor --shares 1:1 --indivisible 'Studio name' --worth 12345.67"
  report = sheets.report(arguments)
  expect report.contains("No division in exactly 1:1 keeps every indivisible item whole.\n")
  expect report.ends_with("Maya pays Noor about 3086.42.\n")
  expect report == saved_report("nothing_workable")
}

test "a payment is shown even if the proposal can be carried out" with scenarios {
  sheets = Sheets("Mats,50\nClient list,50", "Mats,30\nClient list,70")
  arguments = "maya noor --shares 33.3333%:66.6667% --worth 999999999.99"
  report = sheets.report(arguments)
  expect not report.contains("indivisible")
  expect report.ends_with("Maya pays Noor about 100000400.00.\n")
  expect report == saved_report("payment_without_warning")
}

test "the worth has two decimals, and getting just the shares isn't below them" with scenarios {
  sheets = Sheets("Name,10\nMats,20\nIndivisible rug,70", "Name,20\nMats,10\nIndivisible rug,70")
  arguments = "maya noor --shares 2:1 --worth 1250.5"
  report = sheets.report(arguments)

  // They have 70 and 30, which is 100 points in all, so no line follows the payment.
  expect report.ends_with("is worth 1250.50.\nTo make it exact, Maya pays Noor about 41.68.\n")
  expect report == saved_report("payment_at_shares")
}

test "a payment that leaves both partners below their shares says so" with scenarios {
  sheets = Sheets("Name,60\nMats,40", "Name,70\nMats,30")
  arguments = "maya noor --shares 65:35 --worth 48000"
  report = sheets.report(arguments)
  expect report.ends_with("Counting the payment, each gets less than their own share of 100.\n")
  expect report == saved_report("payment_below_shares")
}

test "one point short is below the shares, however the payment is rounded" with scenarios {
  worth = each("48000", "0.01")

  // The alternative gives Maya the name and Noor the mats, which is 99 points in all.
  expect Sheets("Name,60\nMats,40", "Name,61\nMats,39")
    .report("maya noor --shares 65:35 --worth {worth}")
    .ends_with(".\nCounting the payment, each gets less than their own share of 100.\n")
}

test "an alternative that's exact gets no lines on payment, even below the shares" with scenarios {
  expect Sheets("Name,60\nMats,40", "Name,70\nMats,30")
    .report("maya noor --shares 2:1 --worth 48000")
    .ends_with("Maya has 60 and Noor has 30: exactly 2:1.\n")
}
