// Where one player stands, and what has to happen for them to win.
import icons { Icon }
import locale
import ../../share/bracket
import ../../share/forecast { Verdict }
import ../../share/needs { Need, Needs, needs_of }
import ../../share/setup { TeamNames }
import ../../share/standings { Standing, Standings }

pub view Outlook(teams: TeamNames, current: Standings, standing: Standing, children: view()) {
  live player = standing.player
  live has_total = current.forecast.contest.total is not none

  <div class="outlook {standing.verdict.name}">
    <div class="summary">
      <h2>{headline(current, standing)}</h2>
      <dl>
        <div>
          <dt>
            if current.is_shared(standing.place) { "Place (tied)" } else { "Place" }
          </dt>
          <dd>{standing.place} <small>" of {current.rows.size}"</small></dd>
        </div>
        <div><dt>"Points"</dt><dd>{standing.points}</dd></div>
        if not current.is_played_out() {
          <div>
            <dt>"Ways to finish first"</dt>
            <dd>{standing.ways} <small>" of {current.outcome_count()}"</small></dd>
          </div>
        }
      </dl>
    </div>
    <div class="advice">
      match standing.verdict {
        _ if current.forecast.is_decided() => <p>"Every game has been played."</p>
        :eliminated if current.is_played_out() => <p>
          "Whatever the total, someone else finishes with more points."
        </p>
        :eliminated if @has_total => <p>
          "However the remaining games go, someone else finishes with more points, or with as many and a nearer guess."
        </p>
        :eliminated => <p>
          "However the remaining games go, someone else finishes with more points."
        </p>
        :sure_to_win if @has_total => <p>
          "However the remaining games go, nobody else can finish first."
        </p>
        :sure_to_win => <p>"However the remaining games go, nobody can catch up."</p>
        :sure_of_first => <p>
          "However the remaining games go, nobody finishes higher, though there could be a tie."
        </p>
        :can_win | :can_only_tie => <NeedList
          teams={teams}
          found={needs_of(current.forecast, @player.entry())}
        />
      }
      children()
    </div>
  </div>
}

fn headline(current: Standings, standing: Standing) -> Text {
  who = if standing.player.is_me { "You" } else { standing.player.name }
  gap = current.rows[0].points - standing.points
  if current.forecast.is_decided() {
    if gap > 0 {
      return "{who} finished {gap.with_noun("point", "points")} behind"
    }

    if current.is_behind_by_guess(standing) { return "{who} lost on the tiebreaker" }
  }

  (for_me, for_them) = news(standing.verdict)
  "{who} {if standing.player.is_me { for_me } else { for_them }}"
}

// A headline's ending, after "You" and after someone's name.
table news(verdict: Verdict) -> (Literal, Literal) {
  :sure_to_win   => ("have won", "has won")
  :sure_of_first => ("have a share of first place", "has a share of first place")
  :can_win       => ("can still win", "can still win")
  :can_only_tie  => ("can still tie for first", "can still tie for first")
  :eliminated    => ("are eliminated", "is eliminated")
}

view NeedList(teams: TeamNames, found: Needs) {
  <h3>"What must happen"</h3>
  if found.list.is_empty() and found.totals is none {
    <p>"Nothing yet. No single result can end this run."</p>
    if found.doubt is :narrower_total {
      <p class="muted">"Some of the ways to finish first need certain totals, though."</p>
    }
    return
  }
  <ul class="needs">
    for game in bracket.games {
      <GameNeeds teams={teams} in_game={found.list.filter(need => need.game == game)}/>
    }
    if found.totals is some(totals) {
      <li>
        <Icon name={icons.target}/>
        <span>"The final's total must be " <strong>{totals.describe()}</strong></span>
      </li>
    }
  </ul>
  <p class="muted">
    match found.doubt {
      :nothing => "That's enough for at least a share of first."
      :narrower_total => "That isn't enough by itself, since the total may have to be in a narrower range."
      :other_games => "That isn't enough by itself, since other games matter too."
    }
  </p>
}

// A game has either one team that must win it, or any number that must not.
view GameNeeds(teams: TeamNames, in_game: List<Need>) {
  first = in_game.first() else return
  game = if first.game == bracket.final { "the Final" } else { bracket.game_name(first.game) }

  <li class.against={not first.must_win}>
    <Icon name={if first.must_win { icons.target } else { icons.ban }}/>
    <span>
      <strong>{locale.list(in_game.map(need => Text(teams[need.team])))}</strong>
      if first.must_win { " must win {game}" } else { " must not win {game}" }
    </span>
  </li>
}
