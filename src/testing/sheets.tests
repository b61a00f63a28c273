// Maya's and Noor's sheets, as the tests hand them to the program.
import server/scenarios { CommandResult, run_command }
import ../agreement { Agreement, combine }
import ../main { with_tool }
import ../matching { parse_match }
import ../shares { parse_shares }
import ../sheet { parse }
import ./samples { Row }

// `maya` and `noor` are the rows below each header, such as "Name,70\nMats,30".
pub data Sheets { maya: Text, noor: Text, maya_name: Text = "Maya", noor_name: Text = "Noor" }

pub fn Sheets.new(maya: Str, noor: Str) -> Sheets { Sheets { maya, noor } }

// The same two items on both sheets, and then with one of them under another name on Noor's.
pub const alike = Sheets("Name,70\nMats,30", "Mats,50\nName,50")
pub const reworded = Sheets("Name,70\nMats,30", "Mats,50\nSign,50")

// The example in README.md.
pub const studio = Sheets(
  "Studio name,35\nMorning slots,25\nEvening slots,10\nClient list,15\nMats and props,5\nSound system,10",
  "Studio name,30\nMorning slots,5\nEvening slots,30\nClient list,20\nMats and props,11\nSound system,4",
)

// Two sheets of one item, for a test about the partners' names.
pub fn Sheets.headed(maya_name: Str, noor_name: Str) -> Sheets {
  Sheets { maya: "a,100", noor: "a,100", maya_name, noor_name }
}

// Noor lists the items in the opposite order, and under the names that `noor_writes` gives them.
pub fn Sheets.of(rows: [Row], noor_writes: fn(Int, Str) -> Text) -> Sheets {
  noor = List.filled_by(rows.size, at => "{noor_writes(at, rows[at].name)},{rows[at].second}")
  Sheets(rows.map(row => "{row.name},{row.first}").join("\n"), noor.reversed().join("\n"))
}

pub fn sheet_text(partner: Str, rows: Str) -> Text { "item,{partner}\n{rows}\n" }

// Reads both sheets and puts them together, without running the command.
pub fn Sheets.combined(
  self,
  shares: Str = "1:1",
  indivisible: [Text] = [],
  same: [Text] = [],
) -> Agreement {
  combine(
    parse(sheet_text(@maya_name, @maya)),
    parse(sheet_text(@noor_name, @noor)),
    parse_shares(shares) else panic("bad shares"),
    indivisible,
    same.map(text => parse_match(text) else panic("bad match")),
  )
}

// Runs the scene on a simulated machine that has the sheets in the files maya and noor.
pub fn Sheets.on_disk(self, scene: fn()) {
  maya = sheet_text(@maya_name, @maya)
  noor = sheet_text(@noor_name, @noor)
  with_tool([("maya", maya), ("noor", noor)], scene)
}

pub fn Sheets.run(self, arguments: Str) -> CommandResult {
  var finished: CommandResult? = none
  @on_disk(() => { finished = run_command(arguments) })
  finished else panic("the command didn't run")
}

// Runs a command that has to succeed, and returns what it prints.
pub fn Sheets.report(self, arguments: Str) -> Text {
  run = @run(arguments)
  expect run.exit_code == 0 and run.stderr == ""
  run.stdout
}
