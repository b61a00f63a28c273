// These tests run the real main on a simulated machine.
import server/scenarios { CommandResult, run_command, start_command, write_file }
import ./alternative { closest_whole }
import ./division { Division }
import ./proposal { propose }
import ./readback { Printed, check_report }
import ./samples { LongSample, Row, Stake, partnership_of }

fn with_tool(scene: fn()) {
  scenarios.run(
    main,
    autostart: false,
    files: [
      ("maya", "item,Maya\nName,70\nMats,30\n"),
      ("noor", "item,Noor\nMats,50\nName,50\n"),
      ("short", "item,Noor\nMats,50\nName,49\n"),
      ("other", "item,Noor\nMats,50\nSign,50\n"),
    ],
    scene,
  )
}

test "the shares are in the order of the sheets" with scenarios {
  with_tool(() => {
    // 70 + 30x is to 50(1 - x) as 3 is to 2 when x is 1/21.
    run = run_command("maya noor --shares 60:40")
    expect run.exit_code == 0 and run.stderr == ""
    expect run.stdout.contains("Maya has 71 3/7 and Noor has 47 13/21: exactly 3:2.")
    expect run_command("noor maya --shares 40:60").stdout
      .contains("Noor has 47 13/21 and Maya has 71 3/7: exactly 2:3.")
  })
}

test "splitting an indivisible item is reported, with the alternative's imbalance" with scenarios {
  with_tool(() => {
    run = run_command("maya noor --shares 60:40 --indivisible name --indivisible mats")
    expect run.exit_code == 0
    expect run.stdout.contains("\"Mats\" is marked indivisible")

    // In the proportion 3:2, their 70 + 50 points would be 72 and 48.
    expect run.stdout.contains("Exact imbalance, in points: 2.\n")
    expect run.stdout.contains("Noor is that much over")
  })
}

test "a mistake in the sheets exits with 1" with scenarios {
  with_tool(() => {
    expect run_command("maya short --shares 1:1") == CommandResult {
      exit_code: 1,
      stderr: "divide: short: the points add up to 99, but must add up to 100\n",
    }

    expect run_command("maya other --shares 1:1") == CommandResult {
      exit_code: 1,
      stderr: "divide: \"Sign\" is on Noor's sheet, but not on Maya's\n",
    }
  })
}

test "a wrong command line or a missing file exits with 2" with scenarios {
  with_tool(() => {
    expect run_command("maya x --shares 1:1")
      == CommandResult { exit_code: 2, stderr: "divide: \"x\": no such file or folder\n" }
    for arguments in ["maya noor", "maya noor --shares 100:0"] {
      run = run_command(arguments)
      expect run.exit_code == 2 and run.stdout == "" and run.stderr.contains("--shares")
    }
  })
}

test "percentages that don't add up to 100 exit with 2, and say so" with scenarios {
  with_tool(() => {
    for shares in ["60%:50%", "0.6:40%", "33%:66%", "0%:50%", "33.33333%:33.33333%"] {
      run = run_command("maya noor --shares {shares}")
      expect run.exit_code == 2 and run.stdout == ""
      expect run.stderr.contains("percentages must add up to 100")
    }

    expect not run_command("maya noor --shares 100:0").stderr.contains("percentages")
    expect run_command("maya noor --shares 60%:40") == run_command("maya noor --shares 3:2")
  })
}

test "lost output exits with 3" with scenarios {
  with_tool(() => {
    process = start_command("maya noor --shares 1:1")
    process.close_output()
    expect process.wait_for_exit(1m) == 3
  })
}

test "the report agrees with the sheets" (sample: LongSample, shares: Shares) with scenarios {
  with_tool(() => check_command(sample.rows(), shares))
}

test "the same holds for small shares, which often balance exactly" (
  sample: LongSample,
  first: Stake,
  second: Stake,
) with scenarios {
  with_tool(() => check_command(sample.rows(), Shares { first, second }))
}

// Noor lists the items in the opposite order, and in capitals.
fn check_command(rows: [Row], shares: Shares) {
  maya = rows.map(row => "{row.name},{row.first}\n")
  noor = rows.reversed().map(row => "{row.name.upper_ascii()},{row.second}\n")
  write_file("maya", "item,Maya\n{maya.join("")}")
  write_file("noor", "item,Noor\n{noor.join("")}")
  marks = rows.filter(row => row.is_indivisible).map(row => " --indivisible '{row.name}'")
  proportion = "{written_share(shares.first)}:{written_share(shares.second)}"
  run = run_command("maya noor --shares {proportion}{marks.join("")}")
  expect run.exit_code == 0 and run.stderr == ""

  // The report's divisions have to be the ones that the claims are about.
  printed = check_report(run.stdout, rows, shares)
  proposal = propose(partnership_of(rows, shares))
  check_owners(printed[0], proposal)
  if printed.size > 1 { check_owners(printed[1], closest_whole(proposal, shares)) }
}

fn written_share(share: Int) -> Text { "{share / 10_000}.{(share % 10_000).zero_pad(4)}" }

fn check_owners(printed: Printed, division: Division) {
  expect division.to_first.all(item => printed.maya_parts[item.name] == printed.parts)
  expect division.to_second.all(item => printed.maya_parts[item.name] == 0)
  expect (division.split is none) == (printed.parts == 1)
}
