// Every remaining outcome that puts a player first.
import fields
import extra/data_table
import ../../share/bracket { Team }
import ../../share/forecast { Way }
import ../../share/setup { TeamNames }
import ../../share/standings { Player, Standings }
import ../../share/tiebreaker { Total, miss }
import ./board { TeamLabel }

data Row { winners: List<Team>, totals: Text, finish: Text }

Row is fields.Fields

pub view WaysTable(teams: TeamNames, current: Standings, player: Player) {
  live unplayed = bracket.games.filter(game => current.forecast.contest.results[game] is none)
  live ways = current.forecast.ways_to_win(player.entry())
  live possible = current.forecast.contest.possible_totals()

  // A game's column has its number for a field.
  live columns = @unplayed.map(
    game => data_table.column(
      "{game}",
      bracket.game_name(game),
      cell_class: "wrap",
      has_data: false,
    )
  )
    + [
      data_table.column(
        "totals",
        "Final's total",
        hidden: @ways.all(way => way.totals == @possible),
      ),
      data_table.column("finish", "Finish", cell_class: "wrap"),
    ]
  live rows = @ways.map(way => Row {
    winners: way.outcome.filter_map(winner => winner),
    totals: if way.totals == @possible { "any" } else { way.totals.describe() },
    finish: finish_in(way, current, player),
  })

  live table = data_table.table(@rows, row => row.winners.map(team => "{team}").join(""), @columns)

  <section>
    <hgroup>
      <h2>"Every way to finish first"</h2><p>"Each row has the winners of the remaining games."</p>
    </hgroup>
    <data_table.Table table={@table} label="Ways to finish first" class="ways-table" cards={false}>
      view cell(row, field) {
        if field.to_int() is some(game) {
          <TeamLabel teams={teams} team={row.winners[game]}/>
        } else {
          {@table.cell_text(row, field)}
        }
      }
    </data_table.Table>
    if @table.page_count > 1 { <data_table.Footer table={@table}/> }
  </section>
}

fn finish_in(way: Way, current: Standings, player: Player) -> Text {
  best_total = current.forecast.contest.total else player.entry().guess
  always = sharers(way, best_total, current, player)
  var text: Text = if way.outright.has(best_total) { "Outright win" } else { "Tie with {always}" }

  // At either end of the range, a neighboring guess may be just as near.
  for end in [way.totals.low, way.totals.high] {
    if end == best_total or end is 0 | tiebreaker.max_total { continue }
    there = sharers(way, end, current, player)
    if there != always { text += "; at {end}, tie with {there}" }
  }

  text
}

// Who shares first with this player, at one of the way's totals.
fn sharers(way: Way, total: Total, current: Standings, player: Player) -> Text {
  (scoring, distance) = (current.forecast.contest.scoring, miss(player.entry().guess, total))
  ending = current.forecast.endings.first_where(it => it.outcome == way.outcome)
    else panic("a way is one of the endings")
  count = ending.guesses.count(guess => miss(guess, total) == distance) - 1
  if count == 0 or count > 2 { return "{count} others" }
  level = current.rows.filter(row => {
    row.player.id != player.id
      and scoring.score(row.player.picks, way.outcome) == ending.top_score
      and miss(row.player.entry().guess, total) == distance
  })

  level.map(row => row.player.name).join(" and ")
}
