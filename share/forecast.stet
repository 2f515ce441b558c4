// Who can still finish first. This works through every remaining outcome, of which there are at
// most 128.
part proofs/forecast

import ./bracket { Bracket, Winners }
import ./outcomes
import ./scoring { Scoring }

// Everything that a pool's standings depend on.
pub data Contest { scoring: Scoring, brackets: List<Bracket>, results: Winners }

// The brief's own test: `outcome` can still happen, and puts these picks first or tied for first.
pub spec fn Contest.is_way_to_win(self, picks: Bracket, outcome: Bracket) -> Bool {
  outcomes.agrees(outcome, @results) and every rival in @brackets {
    @scoring.score(rival, outcome) <= @scoring.score(picks, outcome)
  }
}

// It's a way to win in which no second bracket has as many points.
pub spec fn Contest.is_outright_win(self, picks: Bracket, outcome: Bracket) -> Bool {
  @is_way_to_win(picks, outcome)
    and @brackets.count(rival => @scoring.score(rival, outcome) >= @scoring.score(picks, outcome))
      == 1
}

// Some remaining outcome gives these picks that many points, and none gives them more.
pub spec fn Contest.is_best_score(self, picks: Bracket, points: Int) -> Bool {
  (any outcome: Bracket {
    outcomes.agrees(outcome, @results) and @scoring.score(picks, outcome) == points
  })
    and every outcome: Bracket {
      if outcomes.agrees(outcome, @results) { @scoring.score(picks, outcome) <= points }
    }
}

// Players on equal points share a place, so two in first are followed by one in third.
pub fn Contest.place(self, picks: Bracket) -> Int {
  points = @scoring.score(picks, @results)
  1 + @brackets.count(rival => @scoring.score(rival, @results) > points)
}

// One remaining outcome, with the best score in it and how many players have that.
pub data Ending { outcome: Bracket, top_score: Int, leader_count: Int }

fn Contest.ending(self, outcome: Bracket) -> Ending {
  scores = @brackets.map(picks => @scoring.score(picks, outcome))
  top_score = scores.max() else 0
  Ending { outcome, top_score, leader_count: scores.count(score => score == top_score) }
}

// The endings are worked out once, and then serve for every player.
pub type Forecast { pub readonly contest: Contest, pub readonly endings: List<Ending> }
  claim not @endings.is_empty()
  claim every ending in @endings {
    outcomes.agrees(ending.outcome, @contest.results) and ending == @contest.ending(ending.outcome)
  }
  claim every outcome: Bracket {
    if outcomes.agrees(outcome, @contest.results) { @endings.has(@contest.ending(outcome)) }
  }

pub fn Forecast.new(contest: Contest) -> Forecast {
  claim result.contest == contest

  endings = outcomes.remaining(contest.results).map(outcome => contest.ending(outcome))
  Forecast { contest, endings }
}

pub fn Forecast.ways_to_win(self, picks: Bracket) -> List<Ending> {
  claim every way in result { @contest.is_way_to_win(picks, way.outcome) }
  claim every outcome: Bracket {
    if @contest.is_way_to_win(picks, outcome) {
      any way in result { way.outcome == outcome }
    }
  }

  claim result.size == @endings.count(ending => @contest.is_way_to_win(picks, ending.outcome))
  claim if @contest.brackets.has(picks) {
    every way in result {
      (way.leader_count == 1) == @contest.is_outright_win(picks, way.outcome)
    }
  }

  ways =
    @endings.filter(ending => @contest.scoring.score(picks, ending.outcome) >= ending.top_score)
  prove every way in ways {
    @contest.is_way_to_win(picks, way.outcome) and way == @contest.ending(way.outcome)
  }

  prove every way in ways {
    if @contest.brackets.has(picks) {
      (way.leader_count == 1) == @contest.is_outright_win(picks, way.outcome)
    }
  } by {
    lone_leader_wins_outright(@contest, picks, way.outcome)
  }

  ways
}

// The most points that these picks can end with.
pub fn Forecast.best_score(self, picks: Bracket) -> Int {
  claim @contest.is_best_score(picks, result)

  scores = @endings.map(ending => @contest.scoring.score(picks, ending.outcome))
  scores.max() else panic("consistent results always leave an outcome")
}

// `sure_of_first` may be a tie, and `sure_to_win` can't be.
pub type Verdict = sure_to_win | sure_of_first | can_win | can_only_tie | eliminated

pub fn Forecast.verdict(self, picks: Bracket) -> Verdict {
  claim (result is :eliminated)
    == every outcome: Bracket { not @contest.is_way_to_win(picks, outcome) }

  // A player is told that they're safe just when nothing could still put another above them.
  claim (result is :sure_to_win | :sure_of_first) == every outcome: Bracket {
    if outcomes.agrees(outcome, @contest.results) { @contest.is_way_to_win(picks, outcome) }
  }

  // They're told that they have won, or still can, only of a win that nobody shares.
  claim if @contest.brackets.has(picks) {
    (result is :sure_to_win) == every outcome: Bracket {
      if outcomes.agrees(outcome, @contest.results) { @contest.is_outright_win(picks, outcome) }
    }
  }

  claim if @contest.brackets.has(picks) and result is :can_win | :can_only_tie {
    (result is :can_win) == any outcome: Bracket { @contest.is_outright_win(picks, outcome) }
  }

  ways = @ways_to_win(picks)
  outright = ways.count(way => way.leader_count == 1)
  prove (ways.size == @endings.size)
    == every ending in @endings { @contest.is_way_to_win(picks, ending.outcome) }
  prove (outright == ways.size) == every way in ways { way.leader_count == 1 }
  prove (outright > 0) == any way in ways { way.leader_count == 1 }
  if ways.is_empty() { return :eliminated }
  if ways.size < @endings.size {
    return if outright > 0 { :can_win } else { :can_only_tie }
  }

  if outright == ways.size { :sure_to_win } else { :sure_of_first }
}

// Whoever has the most points at the end was never marked eliminated on the way there.
pub proof fn winner_was_never_eliminated(earlier: Forecast, picks: Bracket, end: Bracket) {
  require outcomes.agrees(end, earlier.contest.results)
  require Contest { ..earlier.contest, results: end }.place(picks) == 1
  claim earlier.verdict(picks) is not :eliminated
}
