// Dropping the endings that miss an essential need drops no way to win.
part of needs

proof fn keeps_every_way(endings: [Ending], need: Need, contest: Contest, entry: Entry) {
  require is_essential(need, contest, entry)
  claim endings
      .filter(ending => need.is_met(ending.outcome))
      .count(ending => contest.is_way_to_win(entry, ending.outcome))
    == endings.count(ending => contest.is_way_to_win(entry, ending.outcome))
}
