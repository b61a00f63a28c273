// Reads the ownership shares that are given with --shares.
import ./partnership { Share, Shares }

type WrittenShare = Decimal(4)

const hundred_percent: WrittenShare = 100

// The two numbers that were written, in ten-thousandths.
spec fn written_shares(text: Str) -> (Int, Int)? {
  (left, right) = text.cut(':')
  (try parse_share(left), try parse_share(try right))
}

// A % sign on either share makes both of them percentages.
pub fn are_percentages(shares: Str) -> Bool { shares.has('%') }

// Reads a proportion such as "60:40" or "2:1", or percentages that add up to 100, such as
// "62.5%:37.5%", and puts it in lowest terms.
pub fn parse_shares(text: Str) -> Shares? {
  claim (result is not none)
    == (written_shares(text) is some((first, second))
      and (not text.has('%') or first + second == 100 * 10_000))

  claim if result is some(shares) and written_shares(text) is some((first, second)) {
    shares.first * second == shares.second * first
  }

  // Each partner owns just the percentage that was written for them.
  claim if text.has('%')
      and result is some(shares)
      and written_shares(text) is some((first, second)) {
    shares.first * 100 * 10_000 == first * (shares.first + shares.second)
      and shares.second * 100 * 10_000 == second * (shares.first + shares.second)
  }

  (left, right) = text.cut(':')
  first = try parse_share(left)
  second = try parse_share(try right)
  if are_percentages(text) and first + second != hundred_percent.units { return none }

  common = first.gcd(second)
  Shares { first: first / common, second: second / common }
}

fn parse_share(text: Str) -> Share? {
  Share.of((try WrittenShare.read(text.trim().trim_suffix("%"))).units)
}
