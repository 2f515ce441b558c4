import calls { ExportCall }
import server/scenarios { TestClient, kill, start }
import ../share/bracket { picks }
import ./account { joined }
import ./locking { locking_now }
import ./main { play }
import ./pools
import ./sample_pools { guessing_cup, open_cup }

// The call that a player's screen would make now, with picks written as for `bracket.picks`.
pub fn saving(player: TestClient, id: Str, initials: Str, guess: Total? = none) -> ExportCall<()> {
  Server.brackets.save(id, Seen.of(player.send(Server.brackets.sheet(id))), picks(initials), guess)
}

pub fn withdrawing(player: TestClient, id: Str) -> ExportCall<()> {
  Server.brackets.withdraw(id, Seen.of(player.send(Server.brackets.sheet(id))))
}

// Returns someone who has joined and entered a bracket.
pub fn entered(name: Str, id: Str, initials: Str, guess: Total? = none) -> TestClient {
  player = joined(name)
  player.send(saving(player, id, initials, guess))
  player
}

pub fn saved_picks(player: TestClient, id: Str) -> Bracket? {
  player.send(Server.brackets.sheet(id)).picks
}

pub fn saved_guess(player: TestClient, id: Str) -> Total? {
  player.send(Server.brackets.sheet(id)).guess
}

test "a player has one bracket in each pool, which lasts through a restart" with scenarios {
  play(() => {
    ((_, id), (_, other_id)) = (open_cup(), open_cup())
    (ann, bo) = (entered("ann", id, "ACEG AE A"), entered("bo", id, "BDFH DH H"))
    ann.send(saving(ann, id, "ACEG AE E"))
    kill()
    start([])
    expect saved_picks(ann, id) == picks("ACEG AE E") and saved_picks(ann, other_id) is none
    ann.send(withdrawing(ann, id))
    expect saved_picks(ann, id) is none and saved_picks(bo, id) == picks("BDFH DH H")
    expect ann.send(Server.pools.one(id)).entrants == ["bo"]
  })
}

test "a screen that's behind can't replace or withdraw a newer bracket" with scenarios {
  play(() => {
    (_, id) = open_cup()
    ann = entered("ann", id, "ACEG AE A")
    stale_calls = [saving(ann, id, "BDFH DH H"), withdrawing(ann, id)]
    ann.send(saving(ann, id, "ACEG AE E"))
    for call in stale_calls {
      expect ann.send(call) fails e and e.code == "changed_elsewhere"
    }

    expect saved_picks(ann, id) == picks("ACEG AE E")
  })
}

test "the server refuses a bracket that's incomplete or impossible" with scenarios {
  play(() => {
    ((_, id), ann) = (open_cup(), joined("ann"))
    good = saving(ann, id, "ACEG AE A")
    for (sent, reason) in [
      ("[0,2,4,6,0,4,null]", "Pick a winner for all seven games."),
      ("[0,2,4,6,0,4,2]", "A team can only win a game that it's playing in."),
    ] {
      forged = ExportCall { ..good, body: good.body.replace("[0,2,4,6,0,4,0]", sent) }
      expect ann.post_call(forged).contains(reason)
    }

    expect saved_picks(ann, id) is none
  })
}

test "with the tiebreaker, the server refuses a bracket without a guess from 0 to 999"
    with scenarios {
  play(() => {
    ((_, id), ann) = (open_cup(guessing_cup), joined("ann"))
    expect ann.send(saving(ann, id, "ACEG AE A")) fails e
      and e.message == "Enter a total from 0 to 999."
    good = saving(ann, id, "ACEG AE A", 40)
    for (sent, reason) in [
      ("-1", "Enter a total from 0 to 999."),
      ("1000", "Enter a total from 0 to 999."),
      ("40.5", "out_of_date"),  // No page can send this, so Stet refuses it in its own words.
    ] {
      forged = ExportCall { ..good, body: good.body.replace(`"guess":40`, `"guess":` + sent) }
      expect ann.post_call(forged).contains(reason)
    }

    expect saved_picks(ann, id) is none
  })
}

test "without the tiebreaker, the server refuses a guess" with scenarios {
  play(() => {
    ((_, id), ann) = (open_cup(), joined("ann"))
    expect ann.send(saving(ann, id, "ACEG AE A", each(0, 40))) fails e
      and e.message == "This pool has no tiebreaker, so it takes no guess."
    expect saved_picks(ann, id) is none
  })
}

test "a guess is withdrawn, changed, locked and revealed with its bracket" with scenarios {
  play(() => {
    (admin, id) = open_cup(guessing_cup)
    ann = entered("ann", id, "ACEG AE A", 0)
    expect saved_guess(ann, id) == 0
    ann.send(withdrawing(ann, id))
    expect saved_guess(ann, id) is none

    ann.send(saving(ann, id, "ACEG AE A", 999))
    stale_calls = [saving(ann, id, "ACEG AE A", 7), withdrawing(ann, id)]
    ann.send(saving(ann, id, "ACEG AE A", 40))
    for call in stale_calls {
      expect ann.send(call) fails e and e.code == "changed_elsewhere"
    }

    admin.send(locking_now(admin, id))
    kill()
    start([])
    expect ann.send(saving(ann, id, "ACEG AE A", 41)) fails e and e.message == too_late
    expect admin.send(Server.pools.players(id)).map(it => it.guess) == [some(40)]
  })
}
