// Everyone's place, points and prospects.
import avatar { Avatar }
import fields
import extra/data_table
import ../../share/bracket { Team }
import ../../share/forecast { Verdict }
import ../../share/setup { TeamNames }
import ../../share/standings { Standing, Standings }
import ../../share/tiebreaker { Total }
import ../../src/pools { Pool }
import ./board { TeamLabel }

data Row {
  id: Text,
  name: Text,
  is_me: Bool,
  place: Int,
  points: Int,
  best: Int,
  champion: Team,
  champion_name: Text,
  ways: Int,
  guess: Total?,
  verdict: Verdict,
}

Row is fields.Fields

fn Row.new(standing: Standing, teams: TeamNames) -> Row {
  Standing { player, place, points, best, ways, verdict } = standing
  champion = player.picks[bracket.final] else panic("a bracket has every pick")
  Row {
    id: player.id,
    name: player.name,
    is_me: player.is_me,
    place,
    points,
    best,
    champion,
    champion_name: teams[champion],
    ways,
    guess: player.guess,
    verdict,
  }
}

pub view StandingsTable(pool: Pool, standings: Standings) {
  live columns = [
    data_table.column("place", "Place", sortable: false),
    data_table.column("name", "Player"),
    data_table.column("points", "Points"),
    data_table.column("best", "Best possible", cell_class: "best-column"),
    data_table.column("champion_name", "Picked to win", cell_class: "champion-column"),
    data_table.column("ways", "Ways to finish first", cell_class: "ways-column"),
    data_table.column("guess", "Guess", hidden: not pool.setup.has_tiebreaker),
    data_table.column("verdict", "Outlook"),
  ]
  live rows = standings.rows.map(standing => Row(standing, pool.setup.teams))
  live table = data_table.table(@rows, row => row.id, @columns)

  <data_table.Table
    table={@table}
    label="Standings"
    empty="Nobody entered this pool."
    class="standings"
    class.played-out={standings.is_played_out()}
    cards={false}
  >
    // A column's class only goes on its cells, and style.css has to find its heading too.
    view header(index, column) {
      <data_table.Header table={@table} index={index} column={column} class={column.cell_class}/>
    }
    view cell(row, field) {
      match field {
        "place" => <span class="place" class.first={row.place == 1 and row.points > 0}>
          {row.place}
        </span>
        "name" => <PlayerLink pool_id={pool.id} row={row}/>
        "points" => <strong class="points">{row.points}</strong>
        "champion_name" => <TeamLabel teams={pool.setup.teams} team={row.champion}/>
        "ways" => <WaysBar ways={row.ways} outcome_count={standings.outcome_count()}/>
        "guess" => <span class="guess">{tiebreaker.field_text(row.guess)}</span>
        "verdict" => <VerdictBadge verdict={row.verdict} is_played_out={standings.is_played_out()}/>
        else => "{@table.cell_text(row, field)}"
      }
    }
  </data_table.Table>
  if @table.page_count > 1 { <data_table.Footer table={@table}/> }
}

view PlayerLink(pool_id: Str, row: Row) {
  <a
    class="player"
    class.me={row.is_me}
    href="/pools/{pool_id}/players/{row.id}"
    aria-label="{row.name}'s bracket"
  >
    <Avatar name={row.name}/>
    <span class="name">{row.name}</span>
    if row.is_me { <span class="muted">"you"</span> }
  </a>
}

pub view WaysBar(ways: Int, outcome_count: Int) {
  <span class="ways">
    <span class="bar"><span style.width="{(100 * ways).ceil_div(outcome_count)}%"></span></span>
    "{ways} of {outcome_count}"
  </span>
}

view VerdictBadge(verdict: Verdict, is_played_out: Bool) {
  (label, tone) = badge(verdict, is_played_out)

  <span class="badge {tone}">{label}</span>
}

table badge(verdict: Verdict, is_played_out: Bool) -> (Literal, Literal) {
  :sure_to_win   | true  => ("Winner", "success")
  :sure_to_win   | false => ("Clinched", "success")
  :sure_of_first | true  => ("Joint winner", "success")
  :sure_of_first | false => ("Clinched a share", "success")
  :can_win       | _     => ("In the running", "primary")
  :can_only_tie  | _     => ("Can still tie", "warning")
  :eliminated    | _     => ("Eliminated", "muted")
}
