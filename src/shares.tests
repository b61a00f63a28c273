import server/scenarios
import ./testing/sheets { alike }

test "shares are a proportion of two positive numbers" {
  expect parse_shares(each("60:40", "3:2", "60% : 40%", "0.6:0.4", "150000:100000"))
    == Shares { first: 3, second: 2 }
  expect parse_shares("62.5:37.5") == Shares { first: 5, second: 3 }
  expect parse_shares("1000000000:0.0001") == Shares { first: 10_000_000_000_000, second: 1 }
}

test "other shares are refused, and never rounded" {
  text = each("", "60", "60:", ":40", "1:2:3", "100:0", "-1:2", "a:b", "1.00001:1", "1000000001:1")
  expect parse_shares(text) is none
}

test "percentages are accepted if they add up to exactly 100" {
  expect parse_shares(each("60%:40%", "60%:40", "60:40%", "60.0000%:4e1%"))
    == Shares { first: 3, second: 2 }
  expect parse_shares("33.3333%:66.6667%") == Shares { first: 333_333, second: 666_667 }
}

test "other percentages are refused, and never rescaled" {
  expect parse_shares(each("60%:50%", "60%:50", "0.6:40%", "0.6%:0.4%", "33%:66%")) is none
  expect parse_shares(each("33.3333%:66.6666%", "33.3334%:66.6667%", "100%:0%", "110%:-10%"))
    is none
  expect parse_shares("60:50") == Shares { first: 6, second: 5 }
}

// The rest are about what the command prints.

test "the shares are in the order of the sheets" with scenarios {
  // 70 + 30x is to 50(1 - x) as 3 is to 2 when x is 1/21.
  run = alike.run("maya noor --shares 60:40")
  expect run.exit_code == 0 and run.stderr == ""
  expect run.stdout.contains("Maya has 71 3/7 and Noor has 47 13/21: exactly 3:2.")
  expect alike.run("noor maya --shares 40:60").stdout
    .contains("Noor has 47 13/21 and Maya has 71 3/7: exactly 2:3.")
}

test "percentages that don't add up to 100 exit with 2, and say so" with scenarios {
  for shares in ["60%:50%", "0.6:40%", "33%:66%", "0%:50%", "33.33333%:33.33333%"] {
    run = alike.run("maya noor --shares {shares}")
    expect run.exit_code == 2 and run.stdout == ""
    expect run.stderr.contains("percentages must add up to 100")
  }

  expect not alike.run("maya noor --shares 100:0").stderr.contains("percentages")
  expect alike.run("maya noor --shares 60%:40") == alike.run("maya noor --shares 3:2")
}
