// These tests run the real main on a simulated machine.
import unicode
import server/scenarios { CommandResult, start_command }
import ./alternative { closest_whole }
import ./division { Division }
import ./payment { Worth }
import ./proposal { propose }
import ./testing/readback { Printed, check_payment, check_report }
import ./testing/samples { LongSample, Row, Stake, partnership_of }
import ./testing/sheets { Sheets, alike, reworded }
import ./workable { best_workable }

// Only this file can name main, so the other files' scenes start here too.
pub fn with_tool(files: [(Str, [u8])], scene: fn()) {
  scenarios.run(main, autostart: false, files: files, scene)
}

test "the shares are in the order of the sheets" with scenarios {
  // 70 + 30x is to 50(1 - x) as 3 is to 2 when x is 1/21.
  run = alike.run("maya noor --shares 60:40")
  expect run.exit_code == 0 and run.stderr == ""
  expect run.stdout.contains("Maya has 71 3/7 and Noor has 47 13/21: exactly 3:2.")
  expect alike.run("noor maya --shares 40:60").stdout
    .contains("Noor has 47 13/21 and Maya has 71 3/7: exactly 2:3.")
}

test "splitting an indivisible item is reported, with the alternative's imbalance" with scenarios {
  run = alike.run("maya noor --shares 60:40 --indivisible name --indivisible mats")
  expect run.exit_code == 0
  expect run.stdout.contains("\"Mats\" is marked indivisible")

  // In the proportion 3:2, their 70 + 50 points would be 72 and 48.
  expect run.stdout.contains("Exact imbalance, in points: 2.\n")
  expect run.stdout.contains("Noor is that much over")
}

test "a mistake in the sheets exits with 1" with scenarios {
  expect Sheets("Name,70\nMats,30", "Mats,50\nName,49").run("maya noor --shares 1:1")
    == CommandResult {
      exit_code: 1,
      stderr: "divide: noor: the points add up to 99, but must add up to 100\n",
    }

  expect reworded.run("maya noor --shares 1:1") == CommandResult {
    exit_code: 1,
    stderr: "divide: \"Sign\" is on Noor's sheet, but not on Maya's\n",
  }
}

test "a wrong command line or a missing file exits with 2" with scenarios {
  expect alike.run("maya x --shares 1:1")
    == CommandResult { exit_code: 2, stderr: "divide: \"x\": no such file or folder\n" }
  for arguments in ["maya noor", "maya noor --shares 100:0"] {
    run = alike.run(arguments)
    expect run.exit_code == 2 and run.stdout == "" and run.stderr.contains("--shares")
  }
}

test "percentages that don't add up to 100 exit with 2, and say so" with scenarios {
  for shares in ["60%:50%", "0.6:40%", "33%:66%", "0%:50%", "33.33333%:33.33333%"] {
    run = alike.run("maya noor --shares {shares}")
    expect run.exit_code == 2 and run.stdout == ""
    expect run.stderr.contains("percentages must add up to 100")
  }

  expect not alike.run("maya noor --shares 100:0").stderr.contains("percentages")
  expect alike.run("maya noor --shares 60%:40") == alike.run("maya noor --shares 3:2")
}

test "a second --worth or --shares exits with 2, and is named" with scenarios {
  (options, named) = each(
    ("--shares 65:35 --worth 48000 --worth 4800", "--worth"),
    ("--worth=48000 --shares 65:35 --worth 48000", "--worth"),
    ("--shares 1:1 --shares 1:1", "--shares"),
    ("--shares 0:0 --worth 48000 --shares=65:35", "--shares"),
  )
  run = alike.run("maya noor {options}")
  expect run.exit_code == 2 and run.stdout == ""
  expect run.stderr.contains("{named} was given twice")
}

test "--same and --indivisible may be repeated, even with the same value" with scenarios {
  options = "--same Name=Sign --indivisible Name"
  once = reworded.run("maya noor --shares 1:1 {options}")
  expect once.exit_code == 0
  expect reworded.run("maya noor --shares 1:1 {options} {options}") == once
}

test "the help explains the workable division and the payment" with scenarios {
  help = alike.run("--help").stdout
  expect help.contains("best workable division") and help.contains("--worth AMOUNT")
}

test "the help explains --same" with scenarios {
  help = alike.run("--help").stdout
  expect help.contains("--same FIRST=SECOND") and help.contains("FIRST can't contain an =")
}

test "lost output exits with 3" with scenarios {
  alike.on_disk(() => {
    process = start_command("maya noor --shares 1:1")
    process.close_output()
    expect process.wait_for_exit(1m) == 3
  })
}

test "the report agrees with the sheets" (sample: LongSample, shares: Shares, worth: Worth)
    with scenarios {
  check_command(sample.rows(), shares, worth)
}

test "the same holds for small shares, which often balance exactly" (
  sample: LongSample,
  first: Stake,
  second: Stake,
  worth: Worth,
) with scenarios {
  check_command(sample.rows(), Shares { first, second }, worth)
}

fn check_command(rows: [Row], shares: Shares, worth: Worth) {
  sheets = Sheets.of(rows, (_, name) => name.upper_ascii())
  marks = rows.filter(row => row.is_indivisible).map(row => " --indivisible '{row.name}'")
  proportion = "{written_share(shares.first)}:{written_share(shares.second)}"
  arguments = "maya noor --shares {proportion}{marks.join("")}"
  plain = sheets.report(arguments)

  // The report's divisions have to be the ones that the claims are about.
  printed = check_report(plain, rows, shares)
  proposal = propose(partnership_of(rows, shares))
  check_owners(printed[0], proposal)
  if printed.size > 1 {
    whole = closest_whole(proposal, shares)
    check_owners(printed[printed.size - 1], whole)
    if proposal.split_indivisible() is not none {
      workable = best_workable(proposal, whole, shares)
      expect (workable is none) == (printed.size == 2)
      if workable is some(division) { check_owners(printed[1], division) }
    }
  }

  // A worth changes nothing but the end.
  priced = sheets.report("{arguments} --worth {worth}")
  added = priced.strip_prefix(plain) else panic("--worth changed the report")
  check_payment(added, printed[printed.size - 1], rows, shares, worth)
}

// A piece of a name, and what a reader takes it for.
table Scrap  | text: Str                       | seen: Str {
  label      | "(indivisible)"                 | "(indivisible)"
  capitals   | "(INDIVISIBLE)"                 | "(indivisible)"
  hidden     | "(indi\u{200b}visible\u{2069})" | "(indivisible)"
  broken     | "(indi\nvisible)"               | "(indi visible)"
  word       | "Indivisible"                   | "indivisible"
  open       | "("                             | "("
  close      | ")"                             | ")"
  space      | " "                             | " "
  wide_space | "\u{3000}"                      | " "
  tab        | "\t"                            | " "
  invisible  | "\u{200b}"                      | ""
  mark       | "\u{202c}"                      | ""
}

test "an item's name ends in (indivisible) just when it was marked so" (
  scraps: [Scrap; 3],
  is_marked: Bool,
  is_first: Bool,
) with scenarios {
  name = "Rug{scraps.map(scrap => scrap.text).join("")}"
  looks_marked = scraps.map(scrap => scrap.seen).join("").trim().ends_with("(indivisible)")
  (files, same) = if is_first { ("maya noor", "{name}=Name") } else { ("noor maya", "Name={name}") }

  mark = if is_marked { " --indivisible '{name}'" } else { "" }
  sheets = Sheets("Mats,40\n\"{name}\",60", "Mats,50\nName,50")
  run = sheets.run("{files} --shares 1:1 --same '{same}'{mark}")
  if looks_marked {
    expect run.exit_code == 1 and run.stdout == ""
    expect run.stderr.contains("maya: line 3: ") and run.stderr.contains("use --indivisible")
  } else {
    expect run.exit_code == 0
    row = run.stdout.lines()
        .first_where(line => line.starts_with(if is_first { "Rug" } else { "Name" }))
      else panic("{run.stdout}")
    cell = unicode.split_prefix_where(row, char => not char.is_digit()).0
    expect cell.trim().ends_with("(indivisible)") == is_marked
  }
}

fn written_share(share: Int) -> Text { "{share / 10_000}.{(share % 10_000).zero_pad(4)}" }

fn check_owners(printed: Printed, division: Division) {
  expect division.to_first.all(item => printed.maya_parts[item.name] == printed.parts)
  expect division.to_second.all(item => printed.maya_parts[item.name] == 0)
  expect (division.split is none) == (printed.parts == 1)
}

test "an item that only looks marked indivisible is refused" with scenarios {
  sheets = Sheets("Name (indivisible),60\nMats,40", "Name (indivisible),70\nMats,30")
  expect sheets.run("maya noor --shares 1:1") == CommandResult {
    exit_code: 1,
    stderr: "divide: maya: line 2: an item's name can't end in \"(indivisible)\"; to mark the item, use --indivisible instead\n",
  }
}

test "a partner's name may end in (indivisible)" with scenarios {
  sheets = Sheets {
    maya: "Name,60\nMats,40",
    noor: "Mats,50\nName,50",
    maya_name: "Maya (indivisible)",
  }

  expect sheets.run("maya noor --shares 1:1").exit_code == 0
}
