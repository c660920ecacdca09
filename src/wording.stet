// Writes route counts for people to read.
import big { Nat }

pub fn with_commas(count: Nat) -> Text {
  digits = count.decimal()
  var text = ""
  for at, digit in digits.bytes {
    if at > 0 and (digits.size - at) % 3 == 0 { text.push(',') }
    text.push_char(Char(digit))
  }

  text
}

pub fn routes(count: Nat) -> Text {
  if count.to_u64() == 1 { "1 route" } else { "{with_commas(count)} routes" }
}

// Like `routes`, but gives a count of more than 24 digits as a power of ten.
pub fn routes_briefly(count: Nat) -> Text {
  digits = count.decimal()
  if digits.size <= 24 { return routes(count) }
  raised = "⁰¹²³⁴⁵⁶⁷⁸⁹".char_list()
  var exponent = ""
  for digit in "{digits.size - 1}".bytes { exponent.push_char(raised[digit - '0']) }
  "about {digits[..1]}.{digits[1..3]} × 10{exponent} routes"
}

// Rounded down, so that only the whole is 1,000.
pub fn thousandths(part: Nat, whole: Nat) -> Int {
  division = part.mul(Nat.from_u64(1000)).div_rem(whole) else panic("the whole isn't zero")
  Int(division.quotient.to_u64() else panic("a part is no more than the whole"))
}

pub fn percent(part: Nat, whole: Nat) -> Text {
  share = thousandths(part, whole) / 10
  if share == 0 and not part.is_zero() { "<1%" } else { "{share}%" }
}

expect routes(Nat.from_u64(1)) == "1 route"
expect routes(Nat.from_u64(999)) == "999 routes"
expect routes_briefly(Nat.from_u64(2).pow(200)) == "about 1.60 × 10⁶⁰ routes"
expect with_commas(Nat.from_u64(10).pow(21)) == "1,000,000,000,000,000,000,000"
expect percent(Nat.from_u64(9999), Nat.from_u64(10_000)) == "99%"
expect percent(Nat.from_u64(1), Nat.from_u64(101)) == "<1%"
expect percent(Nat.zero(), Nat.from_u64(7)) == "0%"
expect percent(Nat.from_u64(2).pow(2000), Nat.from_u64(2).pow(2002)) == "25%"
