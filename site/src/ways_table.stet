// Every remaining outcome that puts a player first.
import fields
import extra/data_table
import ../../share/bracket { Team }
import ../../share/forecast { Ending, Way }
import ../../share/setup { TeamNames }
import ../../share/standings { Player, Standings }
import ../../share/tiebreaker { Total, miss }
import ./board { TeamLabel }

data Row { winners: List<Team>, totals: Text, finish: Text }

Row is fields.Fields

pub view WaysTable(teams: TeamNames, current: Standings, player: Player) {
  live unplayed = bracket.games.filter(game => current.forecast.contest.results[game] is none)
  live ways = current.forecast.ways_to_win(player.entry())
  live possible = current.forecast.contest.possible_totals()

  // A game's column has its number for a field.
  live columns = @unplayed.map(
    game => data_table.column(
      "{game}",
      bracket.game_name(game),
      cell_class: "wrap",
      has_data: false,
    )
  )
    + [
      data_table.column(
        "totals",
        "Final's total",
        hidden: @ways.all(way => way.totals == @possible),
      ),
      data_table.column("finish", "Finish", cell_class: "wrap"),
    ]
  live rows = @ways.map(way => Row {
    winners: way.outcome.filter_map(winner => winner),
    totals: if way.totals == @possible { "any" } else { way.totals.describe() },
    finish: finish_in(way, current, player),
  })

  live table = data_table.table(@rows, row => row.winners.map(team => "{team}").join(""), @columns)

  <section>
    <hgroup>
      <h2>"Every way to finish first"</h2><p>"Each row has the winners of the remaining games."</p>
    </hgroup>
    <data_table.Table table={@table} label="Ways to finish first" class="ways-table" cards={false}>
      view cell(row, field) {
        if field.to_int() is some(game) {
          <TeamLabel teams={teams} team={row.winners[game]}/>
        } else {
          {@table.cell_text(row, field)}
        }
      }
    </data_table.Table>
    if @table.page_count > 1 { <data_table.Footer table={@table}/> }
  </section>
}

fn finish_in(way: Way, current: Standings, player: Player) -> Text {
  ending = current.forecast.endings.first_where(it => it.outcome == way.outcome)
    else panic("a way is one of the endings")
  best_total = current.forecast.contest.total else player.entry().guess
  var text: Text = if way.outright.has(best_total) {
    "Outright win"
  } else {
    "Tie with {describe_sharers(ending, best_total, current, player)}"
  }

  // At either end of the range, a neighboring guess may be just as near, and so add to the sharers.
  // That can't happen at the lowest total or the highest.
  fewest = sharer_count(ending, best_total, player)
  for end in [way.totals.low, way.totals.high] {
    if end == best_total or end is 0 | tiebreaker.max_total { continue }
    if sharer_count(ending, end, player) > fewest {
      text += "; at {end}, tie with {describe_sharers(ending, end, current, player)}"
    }
  }

  text
}

// How many others share first with this player, at a total that puts them first in this ending.
fn sharer_count(ending: Ending, total: Total, player: Player) -> Int {
  distance = miss(player.entry().guess, total)
  ending.guesses.count(guess => miss(guess, total) == distance) - 1
}

// Names those others, unless there are more than two.
fn describe_sharers(ending: Ending, total: Total, current: Standings, player: Player) -> Text {
  count = sharer_count(ending, total, player)
  if count > 2 { return "{count} others" }
  (scoring, distance) = (current.forecast.contest.scoring, miss(player.entry().guess, total))
  level = current.rows.filter(row => {
    row.player.id != player.id
      and scoring.score(row.player.picks, ending.outcome) == ending.top_score
      and miss(row.player.entry().guess, total) == distance
  })

  level.map(row => row.player.name).join(" and ")
}
