import ./bracket { picks, winners }

expect Set.of(remaining(bracket.undecided).map(it => it.map(team => team else -1))).size == 128
expect remaining(bracket.undecided).size == 128
expect remaining(winners("ACEG AE .")) == [picks("ACEG AE A"), picks("ACEG AE E")]
expect remaining(winners("BCFG CG G")) == [picks("BCFG CG G")]

// A correction can leave a gap before a result that still stands.
expect remaining(winners("A.EG AE E")) == [picks("ACEG AE E"), picks("ADEG AE E")]
