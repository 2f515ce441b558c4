// Breaking a tie on points by a guess at the final's total score.

pub const max_total = 999
pub const not_a_total = "Enter a total from 0 to 999."

// The two finalists' scores added together, or a guess at that.
pub type Total = Int where 0 <= it <= max_total, "Enter a total from 0 to 999."
