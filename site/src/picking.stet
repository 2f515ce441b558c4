// What a player's screen holds as they pick, and how that keeps up with the server.
import ../../share/bracket { Winners }
import ../../share/setup { TeamNames }
import ../../share/tiebreaker
import ../../src/brackets { Sheet }

// What the picker shows. The guess is as it was typed.
pub data Choices { picks: Winners, guess: Text }

pub fn saved_choices(sheet: Sheet) -> Choices {
  Choices { picks: sheet.picks else bracket.undecided, guess: tiebreaker.field_text(sheet.guess) }
}

fn Choices.has_saved_picks(self, sheet: Sheet) -> Bool { @picks == saved_choices(sheet).picks }

fn Choices.has_saved_guess(self, sheet: Sheet) -> Bool {
  if sheet.guess is none {
    @guess.is_blank()
  } else {
    tiebreaker.parse_total(@guess) == sheet.guess
  }
}

// The picks and the guess are each the player's own from a change on this screen until they're
// found to be saved.
pub type Picking {
  pub readonly choices: Choices,
  teams: TeamNames,  // A pick is only a place in the draw, so these say whom it means.
  has_own_picks: Bool = false,
  has_own_guess: Bool = false,
  pub readonly was_cleared: Bool = false,  // by an edit to the draw, with no pick since
  pub readonly was_refused: Bool = false,  // at the last press of "Save bracket", for its guess
}

pub fn Picking.of(sheet: Sheet) -> Picking {
  Picking { choices: saved_choices(sheet), teams: sheet.teams }
}

// While a save or a withdrawal is on its way, the sheet may be about to change, so choices that
// match it aren't safe yet.
pub fn Picking.has_changes(self, sheet: Sheet, is_sending: Bool = false) -> Bool {
  has_new_picks = @has_own_picks and (is_sending or not @choices.has_saved_picks(sheet))
  has_new_guess = @has_own_guess and (is_sending or not @choices.has_saved_guess(sheet))

  // A guess may have been typed before the tiebreaker was turned off, and is then no change.
  has_new_picks or (sheet.has_tiebreaker and has_new_guess)
}

// ## What the player does

// By changing either part, the player takes all that's on the screen for their own.
pub fn Picking.changed_to(self, choices: Choices) -> Picking {
  Picking { ..self, choices, has_own_picks: true, has_own_guess: true }
}

pub fn Picking.after_discarding(self, sheet: Sheet) -> Picking {
  Picking { ..@changed_to(saved_choices(sheet)), was_refused: false }
}

pub fn Picking.after_pressing_save(self, lacks_guess: Bool) -> Picking {
  Picking { ..self, was_refused: lacks_guess }
}

// The server has accepted `sent`. The screen starts afresh, unless its player has gone on picking.
// `following` can't do this, since a sheet doesn't say which screen saved it. That would leave a
// guess as it was spelled, and keep these picks if another device has saved since.
pub fn Picking.after_saving(self, sent: Choices, sheet: Sheet) -> Picking {
  if @choices == sent { Picking.of(sheet) } else { self }
}

// ## What the server says

// What the screen holds once it has this sheet.
pub fn Picking.following(self, sheet: Sheet, is_sending: Bool) -> Picking {
  spec had_changes = @has_changes(sheet, is_sending)
  spec is_same_draw = @teams == sheet.teams
  spec shows_saved_picks = result.choices.picks == (sheet.picks else bracket.undecided)

  // News from the server never makes a change, and without one the screen has the saved picks.
  claim if result.has_changes(sheet, is_sending) { had_changes } else { shows_saved_picks }

  // Once the screen has matched what's saved, no later save or withdrawal leaves it unsaved.
  claim if not is_sending and @choices.has_saved_picks(sheet) and @choices.has_saved_guess(sheet) {
    every later: Sheet { not result.has_changes(later) }
  }

  // A change stays for as long as the draw does, and no pick outlasts the names that it was made
  // by.
  claim if is_same_draw and had_changes {
    result.choices == @choices and result.has_changes(sheet, is_sending)
  }

  claim result.teams == sheet.teams and (is_same_draw or shows_saved_picks)
  claim if @has_own_guess and not @choices.has_saved_guess(sheet) {
    result.choices.guess == @choices.guess
  }

  var next = copy self

  // This is what lets the screen follow later sheets, which its choices may no longer match.
  if not is_sending { next.let_go_of_saved(sheet) }

  // A new draw may clear the screen's only change, so it comes before asking whether there's one.
  if @teams != sheet.teams { next.clear_picks_for_new_draw(sheet, is_sending) }
  if not next.has_changes(sheet, is_sending) { next.take_up_saved(sheet) }

  // Either of those two steps may have put a saved bracket on the screen, which ends the notice.
  next.end_notice_if_picked()

  // A refusal goes with its change. A sheet that alters nothing here may only be hiding the guess.
  if @was_refused and next != self and not next.has_changes(sheet, is_sending) {
    next.was_refused = false
  }

  next
}

// A part that matches what's saved is no longer the player's own.
fn Picking.let_go_of_saved(edit self, sheet: Sheet) {
  if @choices.has_saved_picks(sheet) { @has_own_picks = false }
  if @choices.has_saved_guess(sheet) { @has_own_guess = false }
}

// The picks would mean other teams now. A guess means what it did, so it stays.
fn Picking.clear_picks_for_new_draw(edit self, sheet: Sheet, is_sending: Bool) {
  has_unsaved_picks = @choices.picks != bracket.undecided and @has_changes(sheet, is_sending)
  if has_unsaved_picks { @was_cleared = true }
  (@teams, @choices.picks, @has_own_picks) = (sheet.teams, saved_choices(sheet).picks, false)
}

fn Picking.take_up_saved(edit self, sheet: Sheet) {
  saved = saved_choices(sheet)
  @choices.picks = saved.picks

  // If it's the saved guess in another spelling, they may be halfway through typing.
  if not @has_own_guess and not @choices.has_saved_guess(sheet) { @choices.guess = saved.guess }
}

fn Picking.end_notice_if_picked(edit self) {
  if @choices.picks != bracket.undecided { @was_cleared = false }
}
