// Where an organizer sets up a pool.
import editing { Draft }
import locale
import router
import ../../share/scoring { Scoring }
import ../../share/setup { Setup }
import ../../src/account
import ../../src/organizing
import ../../src/pools
import ./layout { Field, Shell }

view NewPoolScreen() at "/new-pool" in Shell {
  live is_organizer = await Server.account.is_organizer()
  var draft = Draft<Setup>.blank().preset((edit new) => {
    for _ in 0..8 { _ = new.teams.add() }
  })

  <title>"New pool"</title>
  <h1>"New pool"</h1>
  if not @is_organizer {
    <p class="empty">"Only an organizer can start a pool."</p>
    return
  }
  <form
    class="card setup"
    edits={edit @draft}
    key={1}
    on.submit={
      id = await Server.organizing.create(form)
      router.push("/pools/{id}")
    }
  >
    <SetupFields draft={edit @draft}/>
    <footer>
      <button class="primary">"Open the pool"</button>
      <button type="button" on.click={router.push("/")}>"Cancel"</button>
    </footer>
  </form>
}

view EditPoolScreen(id: Text) at "/edit-pool/{id}" in Shell {
  live is_organizer = await Server.account.is_organizer()
  live pool = await Server.pools.one(id)
  live is_frozen = not @pool.entrants.is_empty()
  var draft = Draft.of(@pool.setup)

  // A disabled field is still sent, so what was typed before the freeze would block every save.
  task restore_frozen_fields {
    run while @is_frozen
    restart on @pool.setup

    @draft.teams.set(@pool.setup.teams)
    @draft.scoring.set(@pool.setup.scoring)
    @draft.has_tiebreaker.set(@pool.setup.has_tiebreaker)
  }

  <title>"Edit {@pool.setup.title}"</title>
  <h1>"Edit {@pool.setup.title}"</h1>
  if not @is_organizer or @pool.is_locked {
    <p class="empty">"Only an organizer can edit a pool, and only until it locks."</p>
    return
  }
  <form
    class="card setup"
    edits={edit @draft}
    key={id}
    on.submit={
      await Server.organizing.update(id, form)
      router.push("/pools/{id}")
    }
  >
    <SetupFields draft={edit @draft} saved={@pool.setup} is_frozen={@is_frozen}/>
    <footer>
      <button class="primary">"Save changes"</button>
      <button type="button" on.click={router.push("/pools/{id}")}>"Cancel"</button>
    </footer>
  </form>
}

view SetupFields(edit draft: Draft<Setup>, saved: Setup? = none, is_frozen: Bool = false) {
  <Field label="Pool name" value={edit @draft.title} placeholder="Spring Cup" required/>
  <p class="alert" class.warning={is_frozen} role="status">
    if is_frozen {
      "The teams and points are fixed, because brackets are already in. So is the tiebreaker. You can still edit the pool's name and deadline."
    } else {
      "Check the teams, the points and the tiebreaker. They freeze as soon as the first bracket is saved."
    }
  </p>
  <fieldset>
    <legend>"The draw"</legend>
    <div class="draw">
      for game in 0..4 {
        <div class="stack">
          <p>
            "Quarterfinal {game + 1} "
            <small class="muted">"leads to semifinal {game / 2 + 1}"</small>
          </p>
          for team in 2 * game..2 * game + 2 {
            <div>
              <input
                aria-label="Team {team + 1}"
                placeholder="Team {team + 1}"
                value={edit @draft.teams[team]}
                disabled={is_frozen}
                required
              />
              if saved?.teams is some(teams) {
                // The form keeps or gives up the draw as a whole.
                <ChangeNote
                  text="Now saved as {teams[team]}"
                  is_as_saved={@draft.teams.value() == teams}
                />
              }
            </div>
          }
        </div>
      }
    </div>
  </fieldset>
  <label>
    "Points for a correct pick"
    <select value={edit @draft.scoring} disabled={is_frozen}>
      for choice in Scoring.all {
        <option value={choice.name}>"{choice.label}: {choice.summary()}"</option>
      }
    </select>
  </label>
  <div>
    <label>
      <input type="checkbox" checked={edit @draft.has_tiebreaker} disabled={is_frozen}/>
      "Break ties by the final's total score"
    </label>
    <small class="muted">
      "Each player guesses the finalists' scores added together. On equal points, the nearer guess is ahead."
    </small>
  </div>
  <div>
    <Field label="Deadline" type="datetime-local" value={edit @draft.deadline}/>
    if saved is some(setup) {
      <ChangeNote
        text={describe_saved(setup.deadline)}
        is_as_saved={@draft.deadline.value() == setup.deadline}
      />
    }
    <small class="muted">
      "The pool locks by itself then, in your time zone. Leave it blank to lock it by hand."
    </small>
  </div>
}

// Shows what another organizer has saved, which "Keep mine" would undo. The form only quotes that
// by itself for the title and the points. `text` appears once it changes, and stays until that part
// of the form is as it's saved.
view ChangeNote(text: Str, is_as_saved: Bool) {
  var last_agreed = text   // as it was when the form last matched what's saved
  var has_changed = false  // since then, even if it has been changed back

  task notice_change {
    restart on text, is_as_saved

    if is_as_saved {
      (@last_agreed, @has_changed) = (text, false)
    } else if text != @last_agreed {
      @has_changed = true
    }
  }

  if @has_changed and not is_as_saved {
    <small class="change-note warning" role="status">{text}</small>
  }
}

fn describe_saved(deadline: Moment?) -> Text {
  "Now saved as {locale.date_time(deadline else return "Now saved with no deadline")}"
}
