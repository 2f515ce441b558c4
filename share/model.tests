// Compares the forecast and the standings with a slow model, which plays out every tournament in
// initials and scores it by itself. So it doesn't share a mistake that's in a claim too.
import random
import ./bracket { picks, winners }
import ./forecast { Contest, Entry, Forecast, Verdict }
import ./needs { Need, needs_of }
import ./scoring { Scoring }
import ./standings { Player, Standing, Standings }
import ./tiebreaker { Total, Totals }

// The teams stand in a line. Each game takes the next two, and its winner joins the end.
fn all_tournaments() -> List<Text> {
  var lines: List<Text> = ["ABCDEFGH"]
  for game in 0..7 {
    lines = lines.flat_map(line => [0, 1].map(side => "{line}{Char(line[2 * game + side])}"))
  }

  lines.map(line => Text(line[8..]))
}

const tournaments: List<Text> = all_tournaments()

table weights(scoring: Scoring) -> [Int; 7] {
  :classic => [1, 1, 1, 1, 2, 2, 4]
  :close   => [2, 2, 2, 2, 3, 3, 4]
  :steep   => [1, 1, 1, 1, 3, 3, 9]
}

data Model { scoring: Scoring, mine: Text, rivals: List<Text>, results: Text }

fn Model.points(self, entry: Str, end: Str) -> Int {
  bracket.games.sum(game => if entry[game] == end[game] { weights(@scoring)[game] } else { 0 })
}

fn Model.ends(self) -> List<Text> {
  tournaments.filter(
    end => bracket.games.all(game => @results[game] == '.' or @results[game] == end[game])
  )
}

fn Model.wins_by(self, margin: Int) -> List<Text> {
  @ends().filter(end => @rivals.all(rival => @points(@mine, end) >= @points(rival, end) + margin))
}

fn Model.verdict(self) -> Verdict {
  if @wins_by(1) == @ends() { return :sure_to_win }
  if @wins_by(0) == @ends() { return :sure_of_first }
  if not @wins_by(1).is_empty() { return :can_win }
  if @wins_by(0).is_empty() { :eliminated } else { :can_only_tie }
}

fn Model.real_forecast(self) -> Forecast {
  entries = ([@mine] + @rivals).map(initials => without_guess(initials))
  Forecast(Contest { scoring: @scoring, entries, results: winners(@results), total: none })
}

fn without_guess(initials: Str) -> Entry {
  Player { id: "", name: "", is_me: false, picks: picks(initials), guess: none }.entry()
}

// A pool of up to eight players, at any point in its tournament.
fn random_model(scoring: Scoring, seed: u64) -> Model {
  var rng = random.new(seed)
  var played: bracket.Winners = winners(tournaments[rng.below(128)])
  for _ in 0..rng.below(10) { played = bracket.with_winner(played, rng.below(7), none) }
  results = played
    .map(winner => if winner is some(team) { "ABCDEFGH"[team..team + 1] } else { "." })
    .join("")
  rivals = List.filled_by(rng.below(8), _ => copy tournaments[rng.below(128)])
  Model { scoring, mine: tournaments[rng.below(128)], rivals, results }
}

test "a player's figures match the model's" (scoring: Scoring, seed: u64) {
  model = random_model(scoring, seed)
  (real, mine) = (model.real_forecast(), without_guess(model.mine))
  expect real.endings.size == model.ends().size
  expect real.ways_to_win(mine).size == model.wins_by(0).size
  expect real.ways_to_win(mine).count(way => not way.outright.is_empty()) == model.wins_by(1).size
  expect real.best_score(mine.picks) == model.ends().map(end => model.points(model.mine, end)).max()
  expect real.verdict(mine) == model.verdict()
}

test "no need is missed, and needs are only called enough when they are" (
  scoring: Scoring,
  seed: u64,
) {
  model = random_model(scoring, seed)
  (found, wins) = (
    needs_of(model.real_forecast(), without_guess(model.mine)),
    model.wins_by(0).map(it => picks(it)),
  )
  if wins.is_empty() { return }
  allowed =
    model.ends().map(it => picks(it)).filter(end => found.list.all(need => need.is_met(end)))
  expect found.doubt == if allowed == wins { :nothing } else { :other_games }
  expect found.totals is none
  for end in allowed {
    for game in bracket.games { expect wins.any(win => win[game] == end[game]) }
  }
}

// The page puts a game's needs in one sentence, which says either "must win" or "must not win".
test "each need is still in doubt, and a team that must win is its game's only one" (
  scoring: Scoring,
  seed: u64,
) {
  model = random_model(scoring, seed)
  found = needs_of(model.real_forecast(), without_guess(model.mine))
  for need in found.list {
    expect model.ends().any(end => not need.is_met(picks(end)))
    if need.must_win {
      expect found.list.count(other => other.game == need.game) == 1
    }
  }
}

// The same pool with two more players, who copy the first one's bracket, or all of it but the
// final. Brackets that are drawn at random seldom tie.
fn Model.with_copycats(self) -> Model {
  alike = tournaments.filter(entry => entry[..6] == @mine[..6])
  Model { ..self, rivals: @rivals + alike }
}

fn Model.standing(self, player: Player) -> Standing {
  scores = ([@mine] + @rivals).map(entry => @points(entry, @results)).sorted().reversed()
  points = @points(@mine, @results)
  Standing {
    player,
    place: 1 + (scores.find(points) else panic("their own score is listed")),
    points,
    best: @ends().map(end => @points(@mine, end)).max() else panic("a tournament has an end"),
    ways: @wins_by(0).size,
    verdict: @verdict(),
  }
}

test "the standings have one row for each player, which matches the model's" (
  scoring: Scoring,
  seed: u64,
  has_copycats: Bool,
) {
  drawn = random_model(scoring, seed)
  model = if has_copycats { drawn.with_copycats() } else { drawn }
  entries = [model.mine] + model.rivals
  players = List.filled_by(entries.size, i => Player {
    id: "{i}",
    name: "Sam",
    is_me: i == 0,
    picks: picks(entries[i]),
    guess: none,
  })

  rows = copy Standings(scoring, players, winners(model.results), none).rows
  expect rows.size == players.size and rows == rows.sorted_by(row => (-row.points, -row.ways))
  for i, player in players {
    theirs = Model { ..model, mine: entries[i], rivals: entries[..i] + entries[i + 1..] }
    expect rows.filter(row => row.player.id == player.id) == [theirs.standing(player)]
  }
}

// ## With the tiebreaker
// This model knows nothing of ranges. It ranks the whole pool again at each of the 1,000 totals.

data GuessingModel { base: Model, entries: List<Text>, guesses: List<Total>, posted: Total? }

// The guesses are close together, so that they're often equal or adjacent, and may be at either
// end.
fn random_guessing_model(scoring: Scoring, seed: u64) -> GuessingModel {
  base = random_model(scoring, seed).with_copycats().with_copycats()
  entries = [base.mine] + base.rivals
  var rng = random.new(~seed)
  lowest = [0, 40, 992][rng.below(3)]
  guesses = entries.map(_ => Total(lowest + rng.below(8)))
  is_posted = base.results[6] != '.' and rng.below(2) == 0
  posted = if is_posted { some(Total(lowest + rng.below(8))) } else { none }
  GuessingModel { base, entries, guesses, posted }
}

fn GuessingModel.totals(self) -> List<Total> {
  List.filled_by(1000, total => Total(total)).filter(total => @posted is none or @posted == total)
}

fn GuessingModel.points(self, end: Str) -> List<Int> {
  @entries.map(entry => @base.points(entry, end))
}

// The higher merit is ahead. No guess is out by 1,000, so none makes up for a point.
fn GuessingModel.merits(self, points: [Int], total: Total?) -> List<Int> {
  List.filled_by(
    points.size,
    i => 1000 * points[i] - ((total else @guesses[i]) - @guesses[i]).abs(),
  )
}

// The totals at which a player is first or tied, and first alone, if the games end this way.
data Chances { end: Text, first: List<Total> = [], alone: List<Total> = [] }

fn GuessingModel.chances(self, who: Int) -> List<Chances> {
  @base.ends().map(end => {
    var found = Chances { end }
    points = @points(end)
    for total in @totals() {
      merits = @merits(points, total)
      if merits.max() == merits[who] { found.first.push(total) }
      if merits.count(merit => merit >= merits[who]) == 1 { found.alone.push(total) }
    }

    found
  })
}

fn GuessingModel.verdict(self, chances: [Chances]) -> Verdict {
  if chances.all(it => it.alone == @totals()) { return :sure_to_win }
  if chances.all(it => it.first == @totals()) { return :sure_of_first }
  if chances.any(it => not it.alone.is_empty()) { return :can_win }
  if chances.all(it => it.first.is_empty()) { :eliminated } else { :can_only_tie }
}

// The real standings, with one player's row.
fn GuessingModel.real(self, who: Int) -> (Standings, Standing) {
  players = List.filled_by(@entries.size, i => Player {
    id: "{i}",
    name: "Sam",
    is_me: i == who,
    picks: picks(@entries[i]),
    guess: @guesses[i],
  })

  real = Standings(@base.scoring, players, winners(@base.results), @posted)
  mine = real.rows.first_where(row => row.player.is_me) else panic("each player has a row")
  (real, mine)
}

fn spelled_out(range: Totals) -> List<Total> {
  List.filled_by(1000, total => Total(total)).filter(total => range.low <= total <= range.high)
}

test "with guesses, a player's place, verdict and ways match the model's" (
  scoring: Scoring,
  seed: u64,
  choice: u8,
) {
  set_time_limit(2m)
  model = random_guessing_model(scoring, seed)
  who = Int(choice) % model.entries.size
  ((real, mine), chances) = (model.real(who), model.chances(who))
  merits = model.merits(model.points(model.base.results), model.posted)
  expect mine.place == 1 + merits.count(merit => merit > merits[who])
  expect mine.verdict == model.verdict(chances)

  (ways, wins) =
    (real.forecast.ways_to_win(mine.player.entry()), chances.filter(it => not it.first.is_empty()))
  expect mine.ways == wins.size and ways.size == wins.size
  for win in wins {
    way = ways.first_where(it => it.outcome == picks(win.end)) else panic("a way is missing")
    expect spelled_out(way.totals) == win.first and spelled_out(way.outright) == win.alone
  }
}

test "with guesses, a player's needs match the model's" (scoring: Scoring, seed: u64) {
  set_time_limit(2m)
  model = random_guessing_model(scoring, seed)
  ((real, mine), chances) = (model.real(0), model.chances(0))
  workable = Set.of(chances.flat_map(it => copy it.first))
  if workable.size == 0 { return }

  found = needs_of(real.forecast, mine.player.entry())
  needed = model.totals().filter(total => workable.has(total))
  expect found.totals.map(range => spelled_out(range))
    == if needed == model.totals() { none } else { some(needed) }

  allowed = chances.filter(it => found.list.all(need => need.is_met(picks(it.end))))
  expect allowed.sum(it => it.first.size) == chances.sum(it => it.first.size)
  expect (found.doubt is :nothing) == allowed.all(it => it.first == needed)
  expect (found.doubt is :other_games) == allowed.any(it => it.first.is_empty())
}
