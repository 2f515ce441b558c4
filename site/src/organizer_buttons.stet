// What an organizer can do to a pool from any of its screens.
import calls
import icons { Icon }
import widgets/dialog
import ../../src/locking
import ../../src/pools { Pool }

pub view OrganizerButtons(pool: Pool) {
  live count: Int = pool.entrants.size
  live decision = calls.deciding_on(@count)

  action lock() {
    skip if running

    question = "Lock the pool with {@count.with_noun("bracket", "brackets")}?"
    var detail =
      "Everyone will see every bracket, and none can be entered or changed. This can't be undone."
    if not pool.is_entered { detail += " You haven't saved a bracket yourself." }
    if await dialog.confirm(question, detail, accept: "Lock and reveal") {
      await Server.locking.lock(pool.id, @decision.seen)
    }
  }

  <div class="row">
    if not pool.is_locked {
      <button disabled={@count == 0} on.click={lock()}>
        <Icon name={icons.lock}/>"Lock entries"
      </button>
    }
  </div>
}
