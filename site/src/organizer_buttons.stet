// What an organizer can do to a pool from any of its screens.
import calls
import icons { Icon }
import router
import widgets/dialog
import ../../src/locking
import ../../src/organizing
import ../../src/pools { Pool }
import ./picker

pub view OrganizerButtons(pool: Pool) {
  live count = pool.entrants.size
  live decision = calls.deciding_on(pool.roster)

  action lock() {
    skip if running

    question = "Lock the pool with {@count.with_noun("bracket", "brackets")}?"
    var detail =
      "Everyone will see every bracket, and none can be entered or changed. This can't be undone."
    if not pool.is_entered { detail += " You haven't saved a bracket yourself." }
    if picker.has_unsaved_picks {
      detail += " Your latest picks aren't saved, and won't count."
    }

    if await dialog.confirm(question, detail, accept: "Lock and reveal") {
      await Server.locking.lock(pool.id, @decision.seen)
    }
  }

  action delete() {
    skip if running

    detail = "It has {@count.with_noun("bracket", "brackets")}. This can't be undone."
    if await dialog.confirm(
      "Delete {pool.setup.title}?",
      detail,
      accept: "Delete the pool",
      is_destructive: true,
    ) {
      await Server.organizing.delete(pool.id, @decision.seen)
      router.push("/")
    }
  }

  <div class="row">
    if not pool.is_locked or @count == 0 {
      <button class="ghost" on.click={delete()}>"Delete"</button>
    }
    if not pool.is_locked {
      <a class="button ghost" href="/edit-pool/{pool.id}">"Edit"</a>
      <button disabled={@count == 0} on.click={lock()}>
        <Icon name={icons.lock}/>"Lock entries"
      </button>
    }
  </div>
}
