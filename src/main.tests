// The command line and the exit codes. What the command prints on each subject is tested in that
// subject's own file, such as payment.tests.
import server/scenarios { CommandResult, start_command }
import ./testing/sheets { Sheets, alike, reworded }

// Only this file can name main, so the other files' scenes start here too.
pub fn with_tool(files: [(Str, [u8])], scene: fn()) {
  scenarios.run(main, autostart: false, files: files, scene)
}

test "a mistake in the sheets exits with 1" with scenarios {
  expect Sheets("Name,70\nMats,30", "Mats,50\nName,49").run("maya noor --shares 1:1")
    == CommandResult {
      exit_code: 1,
      stderr: "divide: noor: the points add up to 99, but must add up to 100\n",
    }

  expect reworded.run("maya noor --shares 1:1") == CommandResult {
    exit_code: 1,
    stderr: "divide: \"Sign\" is on Noor's sheet, but not on Maya's\n",
  }
}

test "so does any other mistake in what the partners wrote, with no report" with scenarios {
  (noor_name, mats, options, message) = each(
    ("Noor", 29, "", "noor: the points add up to 99, but must add up to 100"),
    ("MAYA", 30, "", "both sheets are headed \"Maya\", but each needs its own partner's name"),
    ("Noor", 30, "--indivisible Lease", "\"Lease\" is marked indivisible, but isn't on the sheets"),
    (
      "Noor",
      30,
      "--same Name=Name --same Mats=Name",
      "--same matches \"Name\" on Noor's sheet with two different items",
    ),
  )
  sheets = Sheets { maya: "Name,60\nMats,40", noor: "Name,70\nMats,{mats}", noor_name }
  expect sheets.run("maya noor --shares 1:1 {options}")
    == CommandResult { exit_code: 1, stderr: "divide: {message}\n" }
}

test "a wrong command line or a missing file exits with 2" with scenarios {
  expect alike.run("maya x --shares 1:1")
    == CommandResult { exit_code: 2, stderr: "divide: \"x\": no such file or folder\n" }
  for arguments in ["maya noor", "maya noor --shares 100:0"] {
    run = alike.run(arguments)
    expect run.exit_code == 2 and run.stdout == "" and run.stderr.contains("--shares")
  }
}

test "a second --worth or --shares exits with 2, and is named" with scenarios {
  (options, named) = each(
    ("--shares 65:35 --worth 48000 --worth 4800", "--worth"),
    ("--worth=48000 --shares 65:35 --worth 48000", "--worth"),
    ("--shares 1:1 --shares 1:1", "--shares"),
    ("--shares 0:0 --worth 48000 --shares=65:35", "--shares"),
  )
  run = alike.run("maya noor {options}")
  expect run.exit_code == 2 and run.stdout == ""
  expect run.stderr.contains("{named} was given twice")
}

test "--same and --indivisible may be repeated, even with the same value" with scenarios {
  options = "--same Name=Sign --indivisible Name"
  once = reworded.run("maya noor --shares 1:1 {options}")
  expect once.exit_code == 0
  expect reworded.run("maya noor --shares 1:1 {options} {options}") == once
}

test "the help explains the workable division and the payment" with scenarios {
  help = alike.run("--help").stdout
  expect help.contains("best workable division") and help.contains("--worth AMOUNT")
}

test "the help explains --same" with scenarios {
  help = alike.run("--help").stdout
  expect help.contains("--same FIRST=SECOND") and help.contains("FIRST can't contain an =")
}

test "lost output exits with 3" with scenarios {
  alike.on_disk(() => {
    process = start_command("maya noor --shares 1:1")
    process.close_output()
    expect process.wait_for_exit(1m) == 3
  })
}
