// Who can still finish first. This works through every remaining outcome, of which there are at
// most 128.
import ./bracket { Bracket, Winners }
import ./outcomes
import ./scoring { Scoring }

// Everything that a pool's standings depend on.
pub data Contest { scoring: Scoring, brackets: List<Bracket>, results: Winners }

// The brief's own test: `outcome` can still happen, and puts these picks first or tied for first.
pub spec fn Contest.is_way_to_win(self, picks: Bracket, outcome: Bracket) -> Bool {
  outcomes.agrees(outcome, @results) and every rival in @brackets {
    @scoring.score(rival, outcome) <= @scoring.score(picks, outcome)
  }
}

// Players on equal points share a place, so two in first are followed by one in third.
pub fn Contest.place(self, picks: Bracket) -> Int {
  points = @scoring.score(picks, @results)
  1 + @brackets.count(rival => @scoring.score(rival, @results) > points)
}

// One remaining outcome, with the best score in it and how many players have that.
pub data Ending { outcome: Bracket, top_score: Int, leader_count: Int }

fn Contest.ending(self, outcome: Bracket) -> Ending {
  scores = @brackets.map(picks => @scoring.score(picks, outcome))
  top_score = scores.max() else 0
  Ending { outcome, top_score, leader_count: scores.count(score => score == top_score) }
}

// The endings are worked out once, and then serve for every player.
pub type Forecast { pub readonly contest: Contest, pub readonly endings: List<Ending> }
  claim every ending in @endings {
    outcomes.agrees(ending.outcome, @contest.results) and ending == @contest.ending(ending.outcome)
  }
  claim every outcome: Bracket {
    if outcomes.agrees(outcome, @contest.results) { @endings.has(@contest.ending(outcome)) }
  }

pub fn Forecast.new(contest: Contest) -> Forecast {
  claim result.contest == contest

  endings = outcomes.remaining(contest.results).map(outcome => contest.ending(outcome))
  Forecast { contest, endings }
}

pub fn Forecast.ways_to_win(self, picks: Bracket) -> List<Ending> {
  claim every way in result { @contest.is_way_to_win(picks, way.outcome) }
  claim every outcome: Bracket {
    if @contest.is_way_to_win(picks, outcome) {
      any way in result { way.outcome == outcome }
    }
  }

  @endings.filter(ending => @contest.scoring.score(picks, ending.outcome) >= ending.top_score)
}

// The most points that these picks can end with.
pub fn Forecast.best_score(self, picks: Bracket) -> Int {
  scores = @endings.map(ending => @contest.scoring.score(picks, ending.outcome))
  scores.max() else panic("consistent results always leave an outcome")
}

// `sure_of_first` may be a tie, and `sure_to_win` can't be.
pub type Verdict = sure_to_win | sure_of_first | can_win | can_only_tie | eliminated

pub fn Forecast.verdict(self, picks: Bracket) -> Verdict {
  claim (result is :eliminated)
    == every outcome: Bracket { not @contest.is_way_to_win(picks, outcome) }

  // Nobody is told that they're safe while something could still put another player above them.
  claim if result is :sure_to_win | :sure_of_first {
    every outcome: Bracket {
      if outcomes.agrees(outcome, @contest.results) { @contest.is_way_to_win(picks, outcome) }
    }
  }

  ways = @ways_to_win(picks)
  outright = ways.count(way => way.leader_count == 1)
  if ways.is_empty() { return :eliminated }
  if ways.size < @endings.size {
    return if outright > 0 { :can_win } else { :can_only_tie }
  }

  if outright == ways.size { :sure_to_win } else { :sure_of_first }
}

// Whoever has the most points at the end was never marked eliminated on the way there.
pub proof fn winner_was_never_eliminated(earlier: Forecast, picks: Bracket, end: Bracket) {
  require outcomes.agrees(end, earlier.contest.results)
  require Contest { ..earlier.contest, results: end }.place(picks) == 1
  claim earlier.verdict(picks) is not :eliminated
}
