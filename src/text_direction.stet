// The characters that change the direction of text. No new name for a person, a team or a pool may
// have one.

// Each of these hidden characters also turns whatever follows the name, such as the winner's score.
pub fn changes_direction(name: Str) -> Bool {
  name.chars.any(c => c is '\u{202a}'..='\u{202e}' | '\u{2066}'..='\u{2069}')
}

pub const direction_refusal =
  "That name has a hidden character that changes the direction of text. Please type it again."
