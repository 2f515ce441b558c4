// The tournament as it stands. This is also where an organizer posts results.
import calls
import locale
import widgets/dialog
import widgets/relative_time { RelativeTime }
import ../../share/bracket { Game, Team }
import ../../share/setup { TeamNames }
import ../../share/tiebreaker { Total }
import ../../src/account
import ../../src/pools { Pool }
import ../../src/results { HistoryItem, ResultChange, Scoreboard, TotalChange }
import ./board { Board }
import ./pool_layout { PoolLayout }
import ./total_field { TotalField }

view ResultsScreen(id: Text) at "/pools/{id}/results" in PoolLayout {
  live pool = await Server.pools.one(id)
  live history = await Server.results.history(id)
  live is_organizer = await Server.account.is_organizer()

  <ResultsBoard pool={@pool} may_post={@is_organizer and @pool.is_locked}/>
  <History teams={@pool.setup.teams} items={@history}/>
}

view ResultsBoard(pool: Pool, may_post: Bool) {
  live decision = calls.deciding_on(Scoreboard { results: pool.results, total: pool.total })
  live open_games = bracket.games.filter(game => may_post and bracket.is_ready(pool.results, game))

  action post(game: Game, winner: Team?) {
    skip if running

    if winner == pool.results[game] { return }
    change = ResultChange { game, from: pool.results[game], to: winner }
    if await dialog.confirm(
      describe(pool.setup.teams, change),
      consequences(pool, change),
      accept: "Confirm",
    ) {
      await Server.results.post(pool.id, @decision.seen, game, winner)

      // The total is wanted next, and they may have scrolled past its form's place.
      if game == bracket.final and winner is not none and pool.setup.has_tiebreaker {
        Window.scroll_into_view("total-form")
      }
    }
  }

  if may_post {
    <p class="muted">"Press a team to post its win. To correct a result, press the other team."</p>
  }
  <Board
    setup={pool.setup}
    winners={pool.results}
    open_games={@open_games}
    on.choose={post(value.0, value.1)}
  >
    view note(game) {
      if may_post and pool.results[game] is not none {
        <button
          class="link"
          aria-label="Take back {bracket.game_name(game)}"
          on.click={post(game, none)}
        >
          "Take back"
        </button>
      }
    }
    view corner() {
      if may_post and pool.setup.has_tiebreaker and pool.results[bracket.final] is not none {
        <TotalForm pool={pool}/>
      }
    }
  </Board>
}

view TotalForm(pool: Pool) {
  live decision = calls.deciding_on(Scoreboard { results: pool.results, total: pool.total })
  var typed = ""
  var is_refused = false

  fn submit() {
    total = tiebreaker.parse_total(@typed)
    @is_refused = total is none
    if not @is_refused { post(total) }
  }

  action post(total: Total?) {
    skip if running

    if total == pool.total { return }
    change = TotalChange { from: pool.total, to: total }
    if await dialog.confirm(
      describe_total(change),
      "Players on equal points will be placed again.",
      accept: "Confirm",
    ) {
      await Server.results.post_total(pool.id, @decision.seen, total)
      @typed = ""
    }
  }

  <form id="total-form" class="card" on.submit={submit()}>
    <p>
      if pool.total is some(total) {
        <strong>"The final's total is {total}."</strong>
      } else {
        "Add the two finalists' scores together, to break any ties."
      }
    </p>
    <div class="row">
      <TotalField
        label={if pool.total is none { "The final's total" } else { "Corrected total" }}
        is_refused={@is_refused}
        value={@typed}
        on.input={(@typed, @is_refused) = (value, false)}
      />
      <button class="primary">"Post the total"</button>
      if pool.total is not none {
        <button type="button" class="ghost" on.click={post(none)}>"Take back the total"</button>
      }
    </div>
  </form>
}

view History(teams: TeamNames, items: List<HistoryItem>) {
  <section>
    <h2>"History"</h2>
    if items.is_empty() { <p class="muted">"No results have been posted yet."</p> }
    <ul class="list history">
      for item in items {
        <li>
          <div>
            for change in item.changes key change.game { <p>{describe(teams, change)}</p> }
            if item.total_change is some(change) { <p>{describe_total(change)}</p> }
            <small>"{item.organizer}, " <RelativeTime at={item.at} is_past={true}/></small>
          </div>
          if item.changes.any(change => change.from is not none)
              or item.total_change?.from is not none {
            <span class="badge warning">"Correction"</span>
          }
        </li>
      }
    </ul>
  </section>
}

fn describe(teams: TeamNames, change: ResultChange) -> Text {
  game = bracket.game_name(change.game)
  match (change.from, change.to) {
    (none, some(winner)) => "{game}: won by {teams[winner]}"
    (some(loser), some(winner)) => "{game}: won by {teams[winner]}, not {teams[loser]}"
    (some(team), none) => "{game}: win by {teams[team]} taken back"
    (none, none) => "{game}: no result"
  }
}

fn describe_total(change: TotalChange) -> Text {
  match (change.from, change.to) {
    (none, some(total)) => "Final's total: {total}"
    (some(wrong), some(total)) => "Final's total: {total}, not {wrong}"
    (some(total), none) => "Final's total: {total} taken back"
    (none, none) => "Final's total: none"
  }
}

fn consequences(pool: Pool, change: ResultChange) -> Text {
  after = bracket.with_winner(pool.results, change.game, change.to)
  lost = bracket.games.filter(game => game != change.game and after[game] != pool.results[game])
  var text = "Everyone will be rescored."
  if not lost.is_empty() {
    names = locale.list(lost.map(game => bracket.game_name(game)))
    text += " This also takes back the later wins of that team: {names}."
  }

  if pool.total is some(total) and tiebreaker.total_left(total, after) is none {
    text += " The final's total of {total} is taken back too."
  }

  text
}
