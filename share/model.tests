// Compares the forecast and the standings with a slow model, which plays out every tournament in
// initials and scores it by itself. So it doesn't share a mistake that's in a claim too.
import random
import ./bracket { picks, winners }
import ./forecast { Contest, Entry, Forecast, Verdict }
import ./needs { Need, needs_of }
import ./scoring { Scoring }
import ./standings { Player, Standing, Standings }

// The teams stand in a line. Each game takes the next two, and its winner joins the end.
fn all_tournaments() -> List<Text> {
  var lines: List<Text> = ["ABCDEFGH"]
  for game in 0..7 {
    lines = lines.flat_map(line => [0, 1].map(side => "{line}{Char(line[2 * game + side])}"))
  }

  lines.map(line => Text(line[8..]))
}

const tournaments: List<Text> = all_tournaments()

table weights(scoring: Scoring) -> [Int; 7] {
  :classic => [1, 1, 1, 1, 2, 2, 4]
  :close   => [2, 2, 2, 2, 3, 3, 4]
  :steep   => [1, 1, 1, 1, 3, 3, 9]
}

data Model { scoring: Scoring, mine: Text, rivals: List<Text>, results: Text }

fn Model.points(self, entry: Str, end: Str) -> Int {
  bracket.games.sum(game => if entry[game] == end[game] { weights(@scoring)[game] } else { 0 })
}

fn Model.ends(self) -> List<Text> {
  tournaments.filter(
    end => bracket.games.all(game => @results[game] == '.' or @results[game] == end[game])
  )
}

fn Model.wins_by(self, margin: Int) -> List<Text> {
  @ends().filter(end => @rivals.all(rival => @points(@mine, end) >= @points(rival, end) + margin))
}

fn Model.verdict(self) -> Verdict {
  if @wins_by(1) == @ends() { return :sure_to_win }
  if @wins_by(0) == @ends() { return :sure_of_first }
  if not @wins_by(1).is_empty() { return :can_win }
  if @wins_by(0).is_empty() { :eliminated } else { :can_only_tie }
}

fn Model.real_forecast(self) -> Forecast {
  entries = ([@mine] + @rivals).map(initials => without_guess(initials))
  Forecast(Contest { scoring: @scoring, entries, results: winners(@results), total: none })
}

fn without_guess(initials: Str) -> Entry {
  Player { id: "", name: "", is_me: false, picks: picks(initials), guess: none }.entry()
}

// A pool of up to eight players, at any point in its tournament.
fn random_model(scoring: Scoring, seed: u64) -> Model {
  var rng = random.new(seed)
  var played: bracket.Winners = winners(tournaments[rng.below(128)])
  for _ in 0..rng.below(10) { played = bracket.with_winner(played, rng.below(7), none) }
  results = played
    .map(winner => if winner is some(team) { "ABCDEFGH"[team..team + 1] } else { "." })
    .join("")
  rivals = List.filled_by(rng.below(8), _ => copy tournaments[rng.below(128)])
  Model { scoring, mine: tournaments[rng.below(128)], rivals, results }
}

test "a player's figures match the model's" (scoring: Scoring, seed: u64) {
  model = random_model(scoring, seed)
  (real, mine) = (model.real_forecast(), without_guess(model.mine))
  expect real.endings.size == model.ends().size
  expect real.ways_to_win(mine).size == model.wins_by(0).size
  expect real.ways_to_win(mine).count(way => not way.outright.is_empty()) == model.wins_by(1).size
  expect real.best_score(mine.picks) == model.ends().map(end => model.points(model.mine, end)).max()
  expect real.verdict(mine) == model.verdict()
}

test "no need is missed, and needs are only called enough when they are" (
  scoring: Scoring,
  seed: u64,
) {
  model = random_model(scoring, seed)
  (found, wins) = (
    needs_of(model.real_forecast(), without_guess(model.mine)),
    model.wins_by(0).map(it => picks(it)),
  )
  if wins.is_empty() { return }
  allowed =
    model.ends().map(it => picks(it)).filter(end => found.list.all(need => need.is_met(end)))
  expect found.doubt == if allowed == wins { :nothing } else { :other_games }
  expect found.totals is none
  for end in allowed {
    for game in bracket.games { expect wins.any(win => win[game] == end[game]) }
  }
}

// The page puts a game's needs in one sentence, which says either "must win" or "must not win".
test "each need is still in doubt, and a team that must win is its game's only one" (
  scoring: Scoring,
  seed: u64,
) {
  model = random_model(scoring, seed)
  found = needs_of(model.real_forecast(), without_guess(model.mine))
  for need in found.list {
    expect model.ends().any(end => not need.is_met(picks(end)))
    if need.must_win {
      expect found.list.count(other => other.game == need.game) == 1
    }
  }
}

// The same pool with two more players, who copy the first one's bracket, or all of it but the
// final. Brackets that are drawn at random seldom tie.
fn Model.with_copycats(self) -> Model {
  alike = tournaments.filter(entry => entry[..6] == @mine[..6])
  Model { ..self, rivals: @rivals + alike }
}

fn Model.standing(self, player: Player) -> Standing {
  scores = ([@mine] + @rivals).map(entry => @points(entry, @results)).sorted().reversed()
  points = @points(@mine, @results)
  Standing {
    player,
    place: 1 + (scores.find(points) else panic("their own score is listed")),
    points,
    best: @ends().map(end => @points(@mine, end)).max() else panic("a tournament has an end"),
    ways: @wins_by(0).size,
    verdict: @verdict(),
  }
}

test "the standings have one row for each player, which matches the model's" (
  scoring: Scoring,
  seed: u64,
  has_copycats: Bool,
) {
  drawn = random_model(scoring, seed)
  model = if has_copycats { drawn.with_copycats() } else { drawn }
  entries = [model.mine] + model.rivals
  players = List.filled_by(entries.size, i => Player {
    id: "{i}",
    name: "Sam",
    is_me: i == 0,
    picks: picks(entries[i]),
    guess: none,
  })

  rows = copy Standings(scoring, players, winners(model.results), none).rows
  expect rows.size == players.size and rows == rows.sorted_by(row => (-row.points, -row.ways))
  for i, player in players {
    theirs = Model { ..model, mine: entries[i], rivals: entries[..i] + entries[i + 1..] }
    expect rows.filter(row => row.player.id == player.id) == [theirs.standing(player)]
  }
}
