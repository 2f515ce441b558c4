// Breaking a tie on points by a guess at the final's total score.
import ./bracket { Winners }

pub const max_total = 999
pub const not_a_total = "Enter a total from 0 to 999."

// The two finalists' scores added together, or a guess at that.
pub type Total = Int where 0 <= it <= max_total, "Enter a total from 0 to 999."

pub fn parse_total(typed: Str) -> Total? { Total.of(try typed.trim().bytes.parse_digits(10)) }

// What a field shows for a total, or for none.
pub fn field_text(total: Total?) -> Text { "{total else return ""}" }

// A total stays for as long as the final has a winner, whoever that is.
pub fn total_left(total: Total?, results: Winners) -> Total? {
  if results[bracket.final] is none { none } else { total }
}

// How far a guess is from a total.
pub fn miss(guess: Total, total: Total) -> Int {
  // Over and under count alike. The claims about places all call this, so they wouldn't notice.
  claim result >= 0 and (guess == total + result or guess == total - result)

  (guess - total).abs()
}

// The totals from `low` to `high`, including both. There are none if `low` is the greater.
pub data Totals { low: Total, high: Total }

pub const all_totals = Totals { low: 0, high: max_total }
pub const no_totals = Totals { low: max_total, high: 0 }

pub fn Totals.has(self, total: Total) -> Bool { @low <= total <= @high }
pub fn Totals.is_empty(self) -> Bool { @low > @high }

pub fn Totals.describe(self) -> Text {
  if @low == @high { return "exactly {@low}" }
  if @low == 0 { return "at most {@high}" }
  if @high == max_total { "at least {@low}" } else { "from {@low} to {@high}" }
}

// Those at which none of `guesses` is nearer than `guess`. They end halfway to its neighbors.
pub fn Totals.where_nearest(self, guess: Total, guesses: [Total]) -> Totals {
  proved require is_ascending(guesses)
  claim every total: Total {
    result.has(total)
      == (@has(total) and every other in guesses { miss(guess, total) <= miss(other, total) })
  }

  var low = @low, high = @high
  start = guesses.partition_point(other => other < guess)
  end = guesses.partition_point(other => other <= guess)
  if start > 0 { low = max(low, (guesses[start - 1] + guess + 1) / 2) }
  if end < guesses.size { high = min(high, (guess + guesses[end]) / 2) }
  Totals { low, high }
}

// Those at which `guess`, which is one of `guesses`, is nearer than all the rest.
pub fn Totals.where_nearest_alone(self, guess: Total, guesses: [Total]) -> Totals {
  proved require is_ascending(guesses)
  claim if guesses.has(guess) {
    every total: Total {
      result.has(total)
        == (@has(total) and guesses.count(other => miss(other, total) <= miss(guess, total)) == 1)
    }
  }

  var low = @low, high = @high
  at = guesses.partition_point(other => other < guess)
  if guesses.get(at + 1) == guess { return no_totals }
  if at > 0 { low = max(low, (guesses[at - 1] + guess) / 2 + 1) }
  if at + 1 < guesses.size { high = min(high, (guess + guesses[at + 1] - 1) / 2) }
  Totals { low, high }
}

pub spec fn is_ascending(guesses: [Total]) -> Bool {
  every i, a in guesses {
    every j, b in guesses { i > j or a <= b }
  }
}

pub proof fn same_totals(one: Totals, other: Totals) {
  require not other.is_empty()
  claim (one == other) == every total: Total { one.has(total) == other.has(total) }
}
