// Reads the command line and the two sheets, and prints the report.
import cli
import io
import system
import ./agreement { Agreement, combine }
import ./matching { Match, parse_match }
import ./mistake { Mistake }
import ./partnership { Shares }
import ./payment { Worth, parse_worth }
import ./report
import ./shares { are_percentages, parse_shares }
import ./sheet { Sheet }

// Divides a partnership's belongings by the partners' own valuations. Each partner writes a CSV
// sheet: a first row such as "item,Maya", then rows such as "Mats,15" that add up to 100 points.
// If the sheets word an item differently, --same "Mats=Yoga mats" says that the first sheet's Mats
// is the second's Yoga mats. FIRST can't contain an =. The report lists each such match.
// If the proposal would split an indivisible item, the report adds the best workable division:
// one that keeps every indivisible item whole, and is still exactly in proportion to the shares.
// With --worth, the report ends with the payment that makes up for the alternative's imbalance.
data Options {
  first: cli.File,          // the first partner's sheet
  second: cli.File,         // the second partner's sheet
  shares: Text,             // the ownership shares, in the order of the sheets, such as 60:40
  same: List<Text>,         // one item's names on the first sheet and on the second
  indivisible: List<Text>,  // an item that can't be split, by either name; repeat this for each one
  worth: Text?,             // the agreed value of everything together, such as 48000 or 1250.50
}

Options is cli.Cli {
  first as "FIRST.csv",
  second as "SECOND.csv",
  shares as "--shares A:B",
  same as "--same FIRST=SECOND",
  indivisible as "--indivisible ITEM",
  worth as "--worth AMOUNT"
}

const shares_hint: LogLine = "--shares must be like 60:40, with each share above 0, at most a billion, and to at most 4 decimals"
const percentages_hint: LogLine = "--shares must be like 60%:40%: percentages must add up to 100, with each share above 0, and to at most 4 decimals"
const worth_hint: LogLine = "--worth must be like 48000 or 1250.50: digits with at most 2 decimals, above 0 and at most a billion"
const same_hint: LogLine = "--same must be like \"Mats=Yoga mats\": an item's name on the first sheet, an =, and its name on the second"

fn read_sheet(file: cli.File) -> Sheet {
  sheet.parse(io.read(file.path())) catch Mistake(mistake) {
    fail Mistake { message: "{file.text()}: {mistake.message}" }
  }
}

fn read_agreement(options: Options, shares: Shares, same: [Match]) -> Agreement {
  combine(read_sheet(options.first), read_sheet(options.second), shares, options.indivisible, same)
}

fn main() -> u8 {
  claim before io.write_stdout(printed) {
    any report.write(_, _) returned text { printed == text.bytes }
  }

  claim if result == 0 {
    after read_agreement(_, _, _) returned _ { io.write_stdout returned _ }
  }

  // The shares that are divided by are ones that were accepted.
  claim before read_agreement(_, used, _) { parse_shares returned some(used) }
  claim after parse_shares returned none { result == 2 and io.write_stdout never called }
  claim after parse_worth returned none { result == 2 and io.write_stdout never called }
  claim after parse_match returned none { result == 2 and io.write_stdout never called }

  options = cli.read<Options>("divide", reject_repeats: true) catch e { return cli.report(e) }
  shares = parse_shares(options.shares) else {
    hint = if are_percentages(options.shares) { percentages_hint } else { shares_hint }
    return cli.report(cli.invalid("divide", hint))
  }

  var worth: Worth? = none
  if options.worth is some(amount) {
    worth = parse_worth(amount) else return cli.report(cli.invalid("divide", worth_hint))
  }

  var same = List<Match>()
  for text in options.same {
    pair = parse_match(text) else return cli.report(cli.invalid("divide", same_hint))
    same.push(pair)
  }

  agreement = read_agreement(options, shares, same) catch e {
    return match e {
      Mistake(mistake) => io.report(1, "divide: {system.unquoted_line(mistake.message)}")
      io.Error(reason) => io.report(2, "divide: {reason}")
    }
  }

  io.write_stdout(report.write(agreement, worth)) catch e {
    return io.report(3, "divide: the output is incomplete: {e}")
  }

  0
}
