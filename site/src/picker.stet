// Where a player fills in their bracket.
import calls
import router
import widgets/dialog
import ../../share/bracket { Bracket, Game, Team, Winners }
import ../../share/setup { Setup }
import ../../share/tiebreaker
import ../../src/brackets { Sheet }
import ../../src/pools { Pool }
import ./board { Board }
import ./picking { Choices, Picking }
import ./total_field { TotalField }

// For the lock's dialog, which belongs to the layout around the picker's screen.
pub var has_unsaved_picks = false

// `remembered` is the picker's one store of state, and may be a sheet behind. `current` is that
// brought up to date, so it's what to draw and what to change.
pub view Picker(pool: Pool, sheet: Sheet, edit remembered: Picking) {
  live is_sending = save.running or withdraw.running
  live current = @remembered.following(sheet, @is_sending)
  live has_changes = @current.has_changes(sheet, @is_sending)
  live picks = @current.choices.picks
  live typed_guess = @current.choices.guess
  live guess = if sheet.has_tiebreaker { tiebreaker.parse_total(@typed_guess) } else { none }
  live lacks_guess = sheet.has_tiebreaker and @guess is none
  live decision = calls.deciding_on(sheet)

  // What has been given up or cleared doesn't come back, whatever the next sheet says.
  task keep_up {
    restart on @remembered, @current

    @remembered = @current
  }

  // On a phone, "Save bracket" is a long way below the notice.
  task show_notice {
    run while @current.was_cleared

    Window.scroll_into_view("picks-cleared")
  }

  task protect_unsaved_picks {
    run while @has_changes

    @has_unsaved_picks = true
    on_exit(() => { @has_unsaved_picks = false })
    await router.ask_before_leaving("Leave without saving your picks?")
  }

  fn change_to(picks: Winners, guess: Str) {
    @remembered = @current.changed_to(Choices { picks, guess })
  }

  fn pick(game: Game, team: Team) {
    change_to(bracket.with_winner(@picks, game, team), @typed_guess)
  }

  fn discard() { @remembered = @current.after_discarding(sheet) }

  action save() {
    skip if running

    complete = Bracket.of(@picks) else return
    @remembered = @current.after_pressing_save(@lacks_guess)
    if @lacks_guess { return }
    sent = @current.choices
    await Server.brackets.save(pool.id, @decision.seen, complete, @guess)
    @remembered = @remembered.after_saving(sent, sheet)
  }

  action withdraw() {
    skip if running

    detail = "You can enter again until the pool locks."
    if await dialog.confirm(
      "Withdraw your bracket?",
      detail,
      accept: "Withdraw it",
      is_destructive: true,
    ) {
      await Server.brackets.withdraw(pool.id, @decision.seen)
    }
  }

  <hgroup>
    <h2>"Your bracket"</h2>
    <p>
      "Pick the winner of every game. Until the lock nobody else can see your picks, not even the organizer."
      if sheet.has_tiebreaker {
        " To break ties, guess the two finalists' scores added together. That's sealed too."
      }
    </p>
  </hgroup>
  if @current.was_cleared {
    <p id="picks-cleared" class="alert warning" role="alert">
      "The draw has changed, so your picks were cleared. Please pick again."
    </p>
  }

  // The names have to be the sheet's, since its draw is the one that a pick is kept under.
  <Board
    setup={Setup { ..pool.setup, teams: sheet.teams }}
    winners={@picks}
    open_games={bracket.games}
    on.choose={pick(value.0, value.1)}
  />
  <div class="board-bar row">
    if sheet.has_tiebreaker {
      <TotalField
        label="Your guess at the final's total"
        is_refused={@current.was_refused and @lacks_guess}
        value={@typed_guess}
        on.input={change_to(@picks, value)}
      />
    }
    <Progress picks={@picks} is_saved={sheet.picks is not none and not @has_changes}/>
    <div class="row end">
      if @has_changes {
        <button class="ghost" on.click={discard()}>"Discard changes"</button>
      } else if sheet.picks is not none {
        <button class="ghost" on.click={withdraw()}>"Withdraw"</button>
      }
      <button
        class="primary"
        disabled={not @has_changes or not bracket.is_complete(@picks)}
        on.click={save()}
      >
        "Save bracket"
      </button>
    </div>
  </div>
}

view Progress(picks: Winners, is_saved: Bool) {
  live count = bracket.decided_count(picks)

  <p role="status" class="status" class.success={is_saved} class.warning={not is_saved}>
    if is_saved {
      "Your bracket is saved and sealed."
    } else if @count == bracket.game_count {
      "All 7 picked, but not saved yet."
    } else {
      "{@count} of 7 picked."
    }
  </p>
}
