import calls { ExportCall }
import server/scenarios { TestClient, kill, start }
import ../share/bracket { picks }
import ./account { joined }
import ./main { play }
import ./organizing { open_cup }
import ./pools

// The call that a player's screen would make now, with picks written as for `bracket.picks`.
pub fn saving(player: TestClient, id: Str, initials: Str) -> ExportCall<()> {
  Server.brackets.save(id, Seen.of(player.send(Server.brackets.sheet(id))), picks(initials))
}

pub fn withdrawing(player: TestClient, id: Str) -> ExportCall<()> {
  Server.brackets.withdraw(id, Seen.of(player.send(Server.brackets.sheet(id))))
}

// Returns someone who has joined and entered a bracket.
pub fn entered(name: Str, id: Str, initials: Str) -> TestClient {
  player = joined(name)
  player.send(saving(player, id, initials))
  player
}

pub fn saved_picks(player: TestClient, id: Str) -> Bracket? {
  player.send(Server.brackets.sheet(id)).picks
}

test "a player has one bracket in each pool, which lasts through a restart" with scenarios {
  play(() => {
    ((_, id), (_, other_id)) = (open_cup(), open_cup())
    (ann, bo) = (entered("ann", id, "ACEG AE A"), entered("bo", id, "BDFH DH H"))
    ann.send(saving(ann, id, "ACEG AE E"))
    kill()
    start([])
    expect saved_picks(ann, id) == picks("ACEG AE E") and saved_picks(ann, other_id) is none
    ann.send(withdrawing(ann, id))
    expect saved_picks(ann, id) is none and saved_picks(bo, id) == picks("BDFH DH H")
    expect ann.send(Server.pools.one(id)).entrants == ["bo"]
  })
}

test "a screen that's behind can't replace or withdraw a newer bracket" with scenarios {
  play(() => {
    (_, id) = open_cup()
    ann = entered("ann", id, "ACEG AE A")
    stale_calls = [saving(ann, id, "BDFH DH H"), withdrawing(ann, id)]
    ann.send(saving(ann, id, "ACEG AE E"))
    for call in stale_calls {
      expect ann.send(call) fails e and e.code == "changed_elsewhere"
    }

    expect saved_picks(ann, id) == picks("ACEG AE E")
  })
}

test "the server refuses a bracket that's incomplete or impossible" with scenarios {
  play(() => {
    ((_, id), ann) = (open_cup(), joined("ann"))
    good = saving(ann, id, "ACEG AE A")
    for (sent, reason) in [
      ("[0,2,4,6,0,4,null]", "Pick a winner for all seven games."),
      ("[0,2,4,6,0,4,2]", "A team can only win a game that it's playing in."),
    ] {
      forged = ExportCall { ..good, body: good.body.replace("[0,2,4,6,0,4,0]", sent) }
      expect ann.post_call(forged).contains(reason)
    }

    expect saved_picks(ann, id) is none
  })
}
