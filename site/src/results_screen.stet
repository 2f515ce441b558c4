// The tournament as it stands. This is also where an organizer posts results.
import calls
import locale
import widgets/dialog
import widgets/relative_time { RelativeTime }
import ../../share/bracket { Game, Team }
import ../../share/setup { TeamNames }
import ../../src/account
import ../../src/pools { Pool }
import ../../src/results { HistoryItem, ResultChange, Scoreboard }
import ./board { Board }
import ./pool_layout { PoolLayout }

view ResultsScreen(id: Text) at "/pools/{id}/results" in PoolLayout {
  live pool = await Server.pools.one(id)
  live history = await Server.results.history(id)
  live is_organizer = await Server.account.is_organizer()

  <ResultsBoard pool={@pool} may_post={@is_organizer and @pool.is_locked}/>
  <History teams={@pool.setup.teams} items={@history}/>
}

view ResultsBoard(pool: Pool, may_post: Bool) {
  live decision = calls.deciding_on(Scoreboard { results: pool.results, total: pool.total })
  live open_games = bracket.games.filter(game => may_post and bracket.is_ready(pool.results, game))

  action post(game: Game, winner: Team?) {
    skip if running

    if winner == pool.results[game] { return }
    change = ResultChange { game, from: pool.results[game], to: winner }
    if await dialog.confirm(
      describe(pool.setup.teams, change),
      consequences(pool, change),
      accept: "Confirm",
    ) {
      await Server.results.post(pool.id, @decision.seen, game, winner)
    }
  }

  if may_post {
    <p class="muted">"Press a team to post its win. To correct a result, press the other team."</p>
  }
  <Board
    setup={pool.setup}
    winners={pool.results}
    open_games={@open_games}
    on.choose={post(value.0, value.1)}
  >
    view note(game) {
      if may_post and pool.results[game] is not none {
        <button
          class="link"
          aria-label="Take back {bracket.game_name(game)}"
          on.click={post(game, none)}
        >
          "Take back"
        </button>
      }
    }
  </Board>
}

view History(teams: TeamNames, items: List<HistoryItem>) {
  <section>
    <h2>"History"</h2>
    if items.is_empty() { <p class="muted">"No results have been posted yet."</p> }
    <ul class="list history">
      for item in items {
        <li>
          <div>
            for change in item.changes key change.game { <p>{describe(teams, change)}</p> }
            <small>"{item.organizer}, " <RelativeTime at={item.at} is_past={true}/></small>
          </div>
          if item.changes.any(change => change.from is not none) {
            <span class="badge warning">"Correction"</span>
          }
        </li>
      }
    </ul>
  </section>
}

fn describe(teams: TeamNames, change: ResultChange) -> Text {
  game = bracket.game_name(change.game)
  match (change.from, change.to) {
    (none, some(winner)) => "{game}: won by {teams[winner]}"
    (some(loser), some(winner)) => "{game}: won by {teams[winner]}, not {teams[loser]}"
    (some(team), none) => "{game}: win by {teams[team]} taken back"
    (none, none) => "{game}: no result"
  }
}

fn consequences(pool: Pool, change: ResultChange) -> Text {
  after = bracket.with_winner(pool.results, change.game, change.to)
  lost = bracket.games.filter(game => game != change.game and after[game] != pool.results[game])
  if lost.is_empty() { return "Everyone will be rescored." }
  names = locale.list(lost.map(game => bracket.game_name(game)))
  "Everyone will be rescored. This also takes back the later wins of that team: {names}."
}
