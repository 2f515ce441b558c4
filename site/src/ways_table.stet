// Every remaining outcome that puts a player first.
import fields
import extra/data_table
import ../../share/bracket { Team }
import ../../share/forecast { Ending }
import ../../share/setup { TeamNames }
import ../../share/standings { Player, Standings }
import ./board { TeamLabel }

data Row { winners: List<Team>, finish: Text }

Row is fields.Fields

pub view WaysTable(teams: TeamNames, current: Standings, player: Player) {
  live unplayed = bracket.games.filter(game => current.forecast.contest.results[game] is none)

  // A game's column has its number for a field.
  live columns = @unplayed.map(
    game => data_table.column(
      "{game}",
      bracket.game_name(game),
      cell_class: "wrap",
      has_data: false,
    )
  ) + [data_table.column("finish", "Finish", cell_class: "wrap")]
  live rows = current.forecast.ways_to_win(player.picks).map(way => Row {
    winners: way.outcome.filter_map(winner => winner),
    finish: finish_in(way, current, player),
  })

  live table = data_table.table(@rows, row => row.winners.map(team => "{team}").join(""), @columns)

  <section>
    <hgroup>
      <h2>"Every way to finish first"</h2><p>"Each row has the winners of the remaining games."</p>
    </hgroup>
    <data_table.Table table={@table} label="Ways to finish first" class="ways-table" cards={false}>
      view cell(row, field) {
        if field.to_int() is some(game) {
          <TeamLabel teams={teams} team={row.winners[game]}/>
        } else {
          {row.finish}
        }
      }
    </data_table.Table>
    if @table.page_count > 1 { <data_table.Footer table={@table}/> }
  </section>
}

fn finish_in(way: Ending, current: Standings, player: Player) -> Text {
  if way.leader_count == 1 { return "Outright win" }
  if way.leader_count > 3 { return "Tie with {way.leader_count - 1} others" }
  scoring = current.forecast.contest.scoring
  level = current.rows.filter(row => {
    row.player.id != player.id and scoring.score(row.player.picks, way.outcome) == way.top_score
  })

  "Tie with {level.map(row => row.player.name).join(" and ")}"
}
