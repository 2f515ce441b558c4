// Lemmas about a player's rivals, of whom only an ending's leaders matter for first place.
part of forecast

// The way's ranges hold just the totals that they should.
spec fn is_exact(way: Way, contest: Contest, entry: Entry) -> Bool {
  way.totals.is_empty() != contest.is_way_to_win(entry, way.outcome) and every total: Total {
    way.totals.has(total) == contest.finishes_first(entry, way.outcome, total)
      and if contest.entries.has(entry) {
        way.outright.has(total) == contest.is_outright_win(entry, way.outcome, total)
      }
  }
}

proof fn way_is_exact(contest: Contest, entry: Entry, ending: Ending) {
  require ending == contest.ending(ending.outcome)
    and outcomes.agrees(ending.outcome, contest.results)
  claim is_exact(contest.way(entry, ending), contest, entry)

  way = contest.way(entry, ending)
  prove every total: Total {
    way.totals.has(total) == contest.finishes_first(entry, way.outcome, total)
  } by {
    first_among_leaders(contest, entry, ending, total)
  }

  prove every total: Total {
    if contest.entries.has(entry) {
      way.outright.has(total) == contest.is_outright_win(entry, way.outcome, total)
    }
  } by {
    alone_among_leaders(contest, entry, ending, total)
  }
}

proof fn first_among_leaders(contest: Contest, entry: Entry, ending: Ending, total: Total) {
  require ending == contest.ending(ending.outcome)

  spec lead = contest.scoring.score(entry.picks, ending.outcome) - ending.top_score
  claim contest.finishes_first(entry, ending.outcome, total)
    == (contest.is_possible(ending.outcome, total)
      and (lead > 0
        or (lead == 0
          and every guess in ending.guesses { miss(entry.guess, total) <= miss(guess, total) })))
}

proof fn alone_among_leaders(contest: Contest, entry: Entry, ending: Ending, total: Total) {
  require ending == contest.ending(ending.outcome) and contest.entries.has(entry)

  spec lead = contest.scoring.score(entry.picks, ending.outcome) - ending.top_score
  claim lead < 0 or (lead == 0 and ending.guesses.has(entry.guess))
  claim contest.is_outright_win(entry, ending.outcome, total)
    == (contest.is_possible(ending.outcome, total)
      and lead == 0
      and ending.guesses.count(guess => miss(guess, total) <= miss(entry.guess, total)) == 1)

  if lead == 0 { counts_among_leaders(contest, entry, ending.outcome, total) }
  first_among_leaders(contest, entry, ending, total)
}

proof fn counts_among_leaders(contest: Contest, entry: Entry, outcome: Bracket, total: Total) {
  require contest.scoring.score(entry.picks, outcome) == contest.ending(outcome).top_score
  claim contest.ending(outcome).guesses
      .count(guess => miss(guess, total) <= miss(entry.guess, total))
    == contest.entries.count(rival => not contest.ends_ahead(entry, rival, outcome, total))

  top_score = contest.ending(outcome).top_score
  prove every rival in contest.entries { contest.scoring.score(rival.picks, outcome) <= top_score }
  prove has_near_leaders(contest.ending(outcome), contest, total, miss(entry.guess, total))
}

// The ending has a guess for each of its leaders who is within `distance` of the total.
spec fn has_near_leaders(ending: Ending, contest: Contest, total: Total, distance: Int) -> Bool {
  opaque

  ending.guesses.count(guess => miss(guess, total) <= distance) == contest.entries.count(
    entry => contest.scoring.score(entry.picks, ending.outcome) == ending.top_score
      and miss(entry.guess, total) <= distance
  )
}

// No total suits a player better than the one that they guessed.
pub proof fn own_guess_will_do(contest: Contest, entry: Entry, outcome: Bracket) {
  require contest.is_way_to_win(entry, outcome)
  claim contest.finishes_first(entry, outcome, contest.total else entry.guess)
}

pub proof fn nearer_guess_places_higher(contest: Contest, one: Entry, other: Entry) {
  require contest.entries.has(one)
  claim if contest.scoring.score(one.picks, contest.results)
      == contest.scoring.score(other.picks, contest.results) {
    (contest.place(one) < contest.place(other))
      == (contest.total is some(total) and miss(one.guess, total) < miss(other.guess, total))
  }
}

pub proof fn more_points_place_higher(contest: Contest, ahead: Entry, behind: Entry) {
  require contest.entries.has(ahead)
  claim if contest.scoring.score(ahead.picks, contest.results)
      > contest.scoring.score(behind.picks, contest.results) {
    contest.place(ahead) < contest.place(behind)
  }
}
