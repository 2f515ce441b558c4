import server/scenarios
import ./brackets { entered, saving }
import ./locking { locking_now }
import ./main { play }
import ./sample_pools { open_cup }

test "nobody's bracket is revealed before the lock, and everyone's is after" with scenarios {
  play(() => {
    (admin, id) = open_cup()
    ann = entered("ann", id, "ACEG AE A")
    expect admin.send(Server.pools.players(id)).is_empty()
      and ann.send(Server.pools.players(id)).is_empty()
    admin.send(locking_now(admin, id))
    expect admin.send(Server.pools.players(id)).map(it => it.picks) == [bracket.picks("ACEG AE A")]
  })
}

test "a locked pool lists each entrant once, with their latest picks for that pool" with scenarios {
  play(() => {
    ((admin, id), (_, other_id)) = (open_cup(), open_cup())
    (ann, bo) = (entered("ann", id, "ACEG AE A"), entered("bo", id, "BDFH DH H"))
    _ = entered("cy", other_id, "ACEG CG C")
    ann.send(saving(ann, id, "ACEG AE E"))
    bo.send(saving(bo, other_id, "BDFH BF B"))
    admin.send(locking_now(admin, id))
    listed = bo.send(Server.pools.players(id)).sorted_by(it => it.name[..])
    expect listed.map(it => "{it.name} {it.is_me}") == ["ann false", "bo true"]
    expect listed.map(it => it.picks) == [bracket.picks("ACEG AE E"), bracket.picks("BDFH DH H")]
    expect ann.send(Server.pools.players(other_id)).is_empty()
  })
}
