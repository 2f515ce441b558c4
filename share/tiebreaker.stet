// Breaking a tie on points by a guess at the final's total score.
import ./bracket { Winners }

pub const max_total = 999
pub const not_a_total = "Enter a total from 0 to 999."

// The two finalists' scores added together, or a guess at that.
pub type Total = Int where 0 <= it <= max_total, "Enter a total from 0 to 999."

pub fn parse_total(typed: Str) -> Total? { Total.of(try typed.trim().bytes.parse_digits(10)) }

// What a field shows for a total, or for none.
pub fn field_text(total: Total?) -> Text { "{total else return ""}" }

// A total stays for as long as the final has a winner, whoever that is.
pub fn total_left(total: Total?, results: Winners) -> Total? {
  if results[bracket.final] is none { none } else { total }
}
