// Where one player stands, and what has to happen for them to win.
import icons { Icon }
import locale
import ../../share/bracket
import ../../share/forecast { Verdict }
import ../../share/needs { Need, Needs, needs_of }
import ../../share/setup { TeamNames }
import ../../share/standings { Standing, Standings }

pub view Outlook(teams: TeamNames, current: Standings, standing: Standing, children: view()) {
  live player = standing.player

  <div class="outlook {standing.verdict.name}">
    <div class="summary">
      <h2>{headline(current, standing)}</h2>
      <dl>
        <div>
          <dt>
            if current.is_shared(standing.place) { "Place (tied)" } else { "Place" }
          </dt>
          <dd>{standing.place} <small>" of {current.rows.size}"</small></dd>
        </div>
        <div><dt>"Points"</dt><dd>{standing.points}</dd></div>
        if not current.is_final() {
          <div>
            <dt>"Ways to finish first"</dt>
            <dd>{standing.ways} <small>" of {current.outcome_count()}"</small></dd>
          </div>
        }
      </dl>
    </div>
    <div class="advice">
      match standing.verdict {
        _ if current.is_final() => <p>"Every game has been played."</p>
        :eliminated => <p>
          "However the remaining games go, someone else finishes with more points."
        </p>
        :sure_to_win => <p>"However the remaining games go, nobody can catch up."</p>
        :sure_of_first => <p>
          "However the remaining games go, nobody finishes higher, though there could be a tie."
        </p>
        :can_win | :can_only_tie => <NeedList
          teams={teams}
          found={needs_of(current.forecast, @player.entry())}
        />
      }
      children()
    </div>
  </div>
}

fn headline(current: Standings, standing: Standing) -> Text {
  who = if standing.player.is_me { "You" } else { standing.player.name }
  gap = current.rows[0].points - standing.points
  if current.is_final() and gap > 0 {
    return "{who} finished {gap.with_noun("point", "points")} behind"
  }

  (for_me, for_them) = news(standing.verdict)
  "{who} {if standing.player.is_me { for_me } else { for_them }}"
}

// A headline's ending, after "You" and after someone's name.
table news(verdict: Verdict) -> (Literal, Literal) {
  :sure_to_win   => ("have won", "has won")
  :sure_of_first => ("have a share of first place", "has a share of first place")
  :can_win       => ("can still win", "can still win")
  :can_only_tie  => ("can still tie for first", "can still tie for first")
  :eliminated    => ("are eliminated", "is eliminated")
}

view NeedList(teams: TeamNames, found: Needs) {
  <h3>"What must happen"</h3>
  if found.list.is_empty() {
    <p>"Nothing yet. No single result can end this run."</p>
    return
  }
  <ul class="needs">
    for game in bracket.games {
      <GameNeeds teams={teams} in_game={found.list.filter(need => need.game == game)}/>
    }
  </ul>
  <p class="muted">
    if found.doubt is :nothing {
      "That's enough for at least a share of first."
    } else {
      "That isn't enough by itself, since other games matter too."
    }
  </p>
}

// A game has either one team that must win it, or any number that must not.
view GameNeeds(teams: TeamNames, in_game: List<Need>) {
  first = in_game.first() else return
  game = if first.game == bracket.final { "the Final" } else { bracket.game_name(first.game) }

  <li class.against={not first.must_win}>
    <Icon name={if first.must_win { icons.target } else { icons.ban }}/>
    <span>
      <strong>{locale.list(in_game.map(need => Text(teams[need.team])))}</strong>
      if first.must_win { " must win {game}" } else { " must not win {game}" }
    </span>
  </li>
}
