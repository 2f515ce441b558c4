// Where a player fills in their bracket.
import calls
import router
import widgets/dialog
import ../../share/bracket { Bracket, Game, Team, Winners }
import ../../share/setup { Setup }
import ../../share/tiebreaker
import ../../src/brackets { Sheet }
import ../../src/pools { Pool }
import ./board { Board }
import ./picking { Choices, Picking }
import ./total_field { TotalField }

// For the lock's dialog, which belongs to the layout around the picker's screen.
pub var has_unsaved_picks = false

pub view Picker(pool: Pool, sheet: Sheet, edit held: Picking) {
  live is_sending = save.running or withdraw.running
  live current = @held.following(sheet, @is_sending)
  live has_changes = @current.has_changes(sheet, @is_sending)
  live shown = @current.choices
  live picks = @shown.picks
  live guess = if sheet.has_tiebreaker { tiebreaker.parse_total(@shown.guess) } else { none }
  live lacks_guess = sheet.has_tiebreaker and @guess is none
  live decision = calls.deciding_on(sheet)
  var was_refused = false

  // What has been given up or cleared doesn't come back, whatever the next sheet says.
  task keep_up {
    restart on @held, @current

    @held = @current
    if not @has_changes { @was_refused = false }
  }

  // On a phone, "Save bracket" is a long way below the notice.
  task show_notice {
    run while @current.was_cleared

    Window.scroll_into_view("picks-cleared")
  }

  task protect_unsaved_picks {
    run while @has_changes

    @has_unsaved_picks = true
    on_exit(() => { @has_unsaved_picks = false })
    await router.ask_before_leaving("Leave without saving your picks?")
  }

  fn change_to(choices: Choices) { @held = @current.changed_to(choices) }

  fn pick(game: Game, team: Team) {
    change_to(Choices { ..@shown, picks: bracket.with_winner(@picks, game, team) })
  }

  fn discard() {
    @was_refused = false
    change_to(picking.saved_choices(sheet))
  }

  action save() {
    skip if running

    complete = Bracket.of(@picks) else return
    @was_refused = @lacks_guess
    if @was_refused { return }
    sent = @shown
    await Server.brackets.save(pool.id, @decision.seen, complete, @guess)

    // They may have gone on picking while that was on its way.
    if @held.choices == sent { @held = Picking.of(sheet) }
  }

  action withdraw() {
    skip if running

    detail = "You can enter again until the pool locks."
    if await dialog.confirm(
      "Withdraw your bracket?",
      detail,
      accept: "Withdraw it",
      is_destructive: true,
    ) {
      await Server.brackets.withdraw(pool.id, @decision.seen)
    }
  }

  <hgroup>
    <h2>"Your bracket"</h2>
    <p>
      "Pick the winner of every game. Until the lock nobody else can see your picks, not even the organizer."
      if sheet.has_tiebreaker {
        " To break ties, guess the two finalists' scores added together. That's sealed too."
      }
    </p>
  </hgroup>
  if @current.was_cleared {
    <p id="picks-cleared" class="alert warning" role="alert">
      "The draw has changed, so your picks were cleared. Please pick again."
    </p>
  }

  // The names have to be the sheet's, since its draw is the one that a pick is kept under.
  <Board
    setup={Setup { ..pool.setup, teams: sheet.teams }}
    winners={@picks}
    open_games={bracket.games}
    on.choose={pick(value.0, value.1)}
  />
  <div class="board-bar row">
    if sheet.has_tiebreaker {
      <TotalField
        label="Your guess at the final's total"
        is_refused={@was_refused and @lacks_guess}
        value={@shown.guess}
        on.input={change_to(Choices { ..@shown, guess: value })}
      />
    }
    <Progress picks={@picks} is_saved={sheet.picks is not none and not @has_changes}/>
    <div class="row end">
      if @has_changes {
        <button class="ghost" on.click={discard()}>"Discard changes"</button>
      } else if sheet.picks is not none {
        <button class="ghost" on.click={withdraw()}>"Withdraw"</button>
      }
      <button
        class="primary"
        disabled={not @has_changes or not bracket.is_complete(@picks)}
        on.click={save()}
      >
        "Save bracket"
      </button>
    </div>
  </div>
}

view Progress(picks: Winners, is_saved: Bool) {
  live count = bracket.decided_count(picks)

  <p role="status" class="status" class.success={is_saved} class.warning={not is_saved}>
    if is_saved {
      "Your bracket is saved and sealed."
    } else if @count == bracket.game_count {
      "All 7 picked, but not saved yet."
    } else {
      "{@count} of 7 picked."
    }
  </p>
}
