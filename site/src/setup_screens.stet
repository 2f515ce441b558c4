// Where an organizer sets up a pool.
import editing { Draft }
import router
import ../../share/scoring { Scoring }
import ../../share/setup { Setup }
import ../../src/account
import ../../src/organizing
import ../../src/pools
import ./layout { Field, Shell }

view NewPoolScreen() at "/new-pool" in Shell {
  live is_organizer = await Server.account.is_organizer()
  var draft = Draft<Setup>.blank().preset((edit new) => {
    for _ in 0..8 { _ = new.teams.add() }
  })

  <title>"New pool"</title>
  <h1>"New pool"</h1>
  if not @is_organizer {
    <p class="empty">"Only an organizer can start a pool."</p>
    return
  }
  <form
    class="card setup"
    edits={edit @draft}
    key={1}
    on.submit={
      id = await Server.organizing.create(form)
      router.push("/pools/{id}")
    }
  >
    <SetupFields draft={edit @draft}/>
    <footer>
      <button class="primary">"Open the pool"</button>
      <button type="button" on.click={router.push("/")}>"Cancel"</button>
    </footer>
  </form>
}

view EditPoolScreen(id: Text) at "/edit-pool/{id}" in Shell {
  live is_organizer = await Server.account.is_organizer()
  live pool = await Server.pools.one(id)
  var draft = Draft.of(@pool.setup)

  <title>"Edit {@pool.setup.title}"</title>
  <h1>"Edit {@pool.setup.title}"</h1>
  if not @is_organizer or @pool.is_locked {
    <p class="empty">"Only an organizer can edit a pool, and only until it locks."</p>
    return
  }
  <form
    class="card setup"
    edits={edit @draft}
    key={id}
    on.submit={
      await Server.organizing.update(id, form)
      router.push("/pools/{id}")
    }
  >
    if not @pool.entrants.is_empty() {
      <p class="alert warning">
        "Brackets are already in. A team that you rename keeps its picks, and each player will be told what you changed."
      </p>
    }
    <SetupFields draft={edit @draft}/>
    <footer>
      <button class="primary">"Save changes"</button>
      <button type="button" on.click={router.push("/pools/{id}")}>"Cancel"</button>
    </footer>
  </form>
}

view SetupFields(edit draft: Draft<Setup>) {
  <Field label="Pool name" value={edit @draft.title} placeholder="Spring Cup" required/>
  <fieldset>
    <legend>"The draw"</legend>
    <div class="draw">
      for game in 0..4 {
        <div class="stack">
          <p>
            "Quarterfinal {game + 1} "
            <small class="muted">"leads to semifinal {game / 2 + 1}"</small>
          </p>
          for team in 2 * game..2 * game + 2 {
            <div>
              <input
                aria-label="Team {team + 1}"
                placeholder="Team {team + 1}"
                value={edit @draft.teams[team]}
                required
              />
            </div>
          }
        </div>
      }
    </div>
  </fieldset>
  <label>
    "Points for a correct pick"
    <select value={edit @draft.scoring}>
      for choice in Scoring.all {
        <option value={choice.name}>"{choice.label}: {choice.summary()}"</option>
      }
    </select>
  </label>
  <div>
    <Field label="Deadline" type="datetime-local" value={edit @draft.deadline}/>
    <small class="muted">
      "The pool locks by itself then, in your time zone. Leave it blank to lock it by hand."
    </small>
  </div>
}
