// Who can still finish first. This works through every remaining outcome of the games, of which
// there are at most 128, and finds the range of totals that a player needs in each.
part proofs/forecast

import ./bracket { Bracket, Winners }
import ./outcomes
import ./scoring { Scoring }
import ./tiebreaker { Total, Totals, miss }

// Without the tiebreaker all the guesses are the same, so none puts anyone ahead.
pub data Entry { picks: Bracket, guess: Total }

// Everything that a pool's standings depend on. `total` is the final's, once that's posted.
pub data Contest { scoring: Scoring, entries: List<Entry>, results: Winners, total: Total? }

// The tournament can still end this way.
pub spec fn Contest.is_possible(self, outcome: Bracket, total: Total) -> Bool {
  outcomes.agrees(outcome, @results) and (@total is none or @total == total)
}

// Points come first, and then the nearer guess.
pub spec fn Contest.ends_ahead(
  self,
  one: Entry,
  other: Entry,
  outcome: Bracket,
  total: Total,
) -> Bool {
  lead = @scoring.score(one.picks, outcome) - @scoring.score(other.picks, outcome)
  lead > 0 or (lead == 0 and miss(one.guess, total) < miss(other.guess, total))
}

// The brief's own test: this can still happen, and puts the entry first or tied for first.
pub spec fn Contest.finishes_first(self, entry: Entry, outcome: Bracket, total: Total) -> Bool {
  opaque

  claim if result { @is_possible(outcome, total) }

  @is_possible(outcome, total)
    and every rival in @entries { not @ends_ahead(rival, entry, outcome, total) }
}

// It finishes first, and is ahead of every entry but itself.
pub spec fn Contest.is_outright_win(self, entry: Entry, outcome: Bracket, total: Total) -> Bool {
  opaque

  claim if result { @finishes_first(entry, outcome, total) }

  @finishes_first(entry, outcome, total)
    and @entries.count(rival => not @ends_ahead(entry, rival, outcome, total)) == 1
}

pub spec fn Contest.is_way_to_win(self, entry: Entry, outcome: Bracket) -> Bool {
  any total: Total { @finishes_first(entry, outcome, total) }
}

// Some remaining outcome gives these picks that many points, and none gives them more.
pub spec fn Contest.is_best_score(self, picks: Bracket, points: Int) -> Bool {
  (any outcome: Bracket {
    outcomes.agrees(outcome, @results) and @scoring.score(picks, outcome) == points
  })
    and every outcome: Bracket {
      if outcomes.agrees(outcome, @results) { @scoring.score(picks, outcome) <= points }
    }
}

// Players share a place if neither is ahead, so two in first are followed by one in third.
pub fn Contest.place(self, entry: Entry) -> Int {
  points = @scoring.score(entry.picks, @results)
  1 + @entries.count(rival => {
    lead = @scoring.score(rival.picks, @results) - points
    lead > 0
      or (lead == 0
        and @total is some(total)
        and miss(rival.guess, total) < miss(entry.guess, total))
  })
}

// One remaining outcome, with the best score in it and the sorted guesses of those who have that.
pub data Ending { outcome: Bracket, top_score: Int, guesses: List<Total> }

fn Contest.ending(self, outcome: Bracket) -> Ending {
  claim tiebreaker.is_ascending(result.guesses)
  claim every total: Total {
    every distance: Int { has_near_leaders(result, self, total, distance) }
  }

  scored = @entries.map(entry => (@scoring.score(entry.picks, outcome), entry.guess))
  top_score = scored.map(((score, _)) => score).max() else 0
  guesses = scored.filter(((score, _)) => score == top_score).map(((_, guess)) => guess)
  Ending { outcome, top_score, guesses: guesses.sorted() }
}

pub fn Contest.possible_totals(self) -> Totals {
  claim every other: Total { result.has(other) == (@total is none or @total == other) }

  total = @total else return tiebreaker.all_totals
  Totals { low: total, high: total }
}

// An outcome, with the possible totals that put a player first or tied for first in it, and those
// that leave them there alone.
pub data Way { outcome: Bracket, totals: Totals, outright: Totals }

fn Contest.way(self, entry: Entry, ending: Ending) -> Way {
  proved require tiebreaker.is_ascending(ending.guesses)

  (outcome, possible) = (ending.outcome, @possible_totals())
  lead = @scoring.score(entry.picks, outcome) - ending.top_score
  if lead != 0 {
    totals = if lead > 0 { possible } else { tiebreaker.no_totals }
    return Way { outcome, totals, outright: totals }
  }

  // No total parts equal guesses, which spares a pool without the tiebreaker the searches below.
  if ending.guesses.first() == entry.guess and ending.guesses.last() == entry.guess {
    outright = if ending.guesses.size == 1 { possible } else { tiebreaker.no_totals }
    return Way { outcome, totals: possible, outright }
  }

  Way {
    outcome,
    totals: possible.where_nearest(entry.guess, ending.guesses),
    outright: possible.where_nearest_alone(entry.guess, ending.guesses),
  }
}

// The endings are worked out once, and then serve for every player.
pub type Forecast { pub readonly contest: Contest, pub readonly endings: List<Ending> }
  claim not @endings.is_empty()
  claim every ending in @endings {
    outcomes.agrees(ending.outcome, @contest.results) and ending == @contest.ending(ending.outcome)
  }
  claim every outcome: Bracket {
    if outcomes.agrees(outcome, @contest.results) { @endings.has(@contest.ending(outcome)) }
  }

pub fn Forecast.new(contest: Contest) -> Forecast {
  claim result.contest == contest

  endings = outcomes.remaining(contest.results).map(outcome => contest.ending(outcome))
  Forecast { contest, endings }
}

pub fn Forecast.ways_to_win(self, entry: Entry) -> List<Way> {
  claim every way in result { @contest.is_way_to_win(entry, way.outcome) }
  claim every outcome: Bracket {
    if @contest.is_way_to_win(entry, outcome) {
      any way in result { way.outcome == outcome }
    }
  }

  claim result.size == @endings.count(ending => @contest.is_way_to_win(entry, ending.outcome))
  claim every way in result {
    every total: Total {
      way.totals.has(total) == @contest.finishes_first(entry, way.outcome, total)
    }
  }

  claim if @contest.entries.has(entry) {
    every way in result {
      every total: Total {
        way.outright.has(total) == @contest.is_outright_win(entry, way.outcome, total)
      }
    }
  }

  all = @endings.map(ending => @contest.way(entry, ending))
  prove every i in 0..all.size {
    all[i].outcome == @endings[i].outcome and is_exact(all[i], @contest, entry)
  } by {
    way_is_exact(@contest, entry, @endings[i])
  }

  all.filter(way => not way.totals.is_empty())
}

// The most points that these picks can end with.
pub fn Forecast.best_score(self, picks: Bracket) -> Int {
  claim @contest.is_best_score(picks, result)

  scores = @endings.map(ending => @contest.scoring.score(picks, ending.outcome))
  scores.max() else panic("consistent results always leave an outcome")
}

// `sure_of_first` may be a tie, and `sure_to_win` can't be.
pub type Verdict = sure_to_win | sure_of_first | can_win | can_only_tie | eliminated

pub fn Forecast.verdict(self, entry: Entry) -> Verdict {
  claim (result is :eliminated)
    == every outcome: Bracket { not @contest.is_way_to_win(entry, outcome) }

  // A player is told that they're safe just when nothing could still put another above them.
  claim (result is :sure_to_win | :sure_of_first) == every outcome: Bracket {
    every total: Total {
      if @contest.is_possible(outcome, total) { @contest.finishes_first(entry, outcome, total) }
    }
  }

  // They're told that they have won, or still can, only of a win that nobody shares.
  claim if @contest.entries.has(entry) {
    (result is :sure_to_win) == every outcome: Bracket {
      every total: Total {
        if @contest.is_possible(outcome, total) { @contest.is_outright_win(entry, outcome, total) }
      }
    }
  }

  claim if @contest.entries.has(entry) and result is :can_win | :can_only_tie {
    (result is :can_win) == any outcome: Bracket {
      any total: Total { @contest.is_outright_win(entry, outcome, total) }
    }
  }

  (ways, possible) = (@ways_to_win(entry), @contest.possible_totals())
  prove (ways.size == @endings.size)
    == every ending in @endings { @contest.is_way_to_win(entry, ending.outcome) }
  prove every way in ways {
    (way.totals == possible) == every total: Total { way.totals.has(total) == possible.has(total) }
  } by {
    tiebreaker.same_totals(way.totals, possible)
  }

  prove every way in ways {
    ((way.outright == possible)
        == every total: Total { way.outright.has(total) == possible.has(total) })
      and way.outright.is_empty() != way.outright.has(way.outright.low)
  } by {
    tiebreaker.same_totals(way.outright, possible)
  }

  if ways.is_empty() { return :eliminated }
  if ways.size < @endings.size or ways.any(way => way.totals != possible) {
    return if ways.all(way => way.outright.is_empty()) { :can_only_tie } else { :can_win }
  }

  if ways.all(way => way.outright == possible) { :sure_to_win } else { :sure_of_first }
}

// Whether the winners can be announced.
pub fn Forecast.is_decided(self) -> Bool {
  // Every game is played, and whoever is first at one possible total is first at all of them.
  claim result
    == (bracket.is_complete(@contest.results) and every entry in @contest.entries {
      every outcome: Bracket {
        every total: Total {
          if @contest.is_way_to_win(entry, outcome) and @contest.is_possible(outcome, total) {
            @contest.finishes_first(entry, outcome, total)
          }
        }
      }
    })

  bracket.is_complete(@contest.results)
    and @contest.entries.all(entry => @verdict(entry) is not :can_win | :can_only_tie)
}

// Whoever is in first place at the end was never marked eliminated on the way there.
pub proof fn winner_was_never_eliminated(
  earlier: Forecast,
  entry: Entry,
  end: Bracket,
  total: Total?,
) {
  require outcomes.agrees(end, earlier.contest.results)
  require earlier.contest.total is none or earlier.contest.total == total
  require Contest { ..earlier.contest, results: end, total }.place(entry) == 1
  claim earlier.verdict(entry) is not :eliminated

  prove earlier.contest.finishes_first(entry, end, total else entry.guess)
}
