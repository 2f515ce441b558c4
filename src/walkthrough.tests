// Follows the example in README.md, step by step. Change the two together.
import test_tabs { BrowserTab, open_tab }
import server/scenarios { wait }
import ../share/bracket
import ./account { join_by_form, sign_in_by_form }
import ./main { play }
import ./sample_pools { cup }
import ./screens/pool_forms { fill_pool_form }
import ./screens/reading { banner_on, needs_on }

fn save_picks(tab: BrowserTab, champion: Str) {
  for game, name in ["Ants", "Cats", "Eels", "Goats", "Ants", "Eels", champion] {
    tab.click("{name} in {bracket.game_name(game)}")
  }

  tab.click("Save bracket")
}

fn post_wins(office: BrowserTab, targets: [Str]) {
  for target in targets {
    office.click(target)
    office.click("Confirm")
  }

  wait(5s)
}

test "the example in README.md runs as shown" with scenarios, test_tabs {
  set_time_limit(2m)
  play(() => {
    (office, ann) = (open_tab("/"), open_tab("/", browser: "private"))
    sign_in_by_form(office, "admin", "a-password")
    office.click("New pool")
    fill_pool_form(office, cup)
    office.click("Open the pool")
    save_picks(office, "Ants")

    join_by_form(ann, "Ann")
    ann.click("Spring Cup")
    save_picks(ann, "Eels")
    wait(5s)

    office.reload()
    office.click("Lock entries")
    office.click("Lock and reveal")
    office.click("Results")
    post_wins(office, [
      "Ants in Quarterfinal 1",
      "Cats in Quarterfinal 2",
      "Eels in Quarterfinal 3",
      "Goats in Quarterfinal 4",
    ])
    expect ann.is_visible("You can still win") and needs_on(ann) == ["Ants must not win the Final"]

    post_wins(office, ["Ants in Semifinal 1", "Eels in Semifinal 2", "Eels in Final"])
    office.click("Standings")
    expect banner_on(office) == "Ann wins the pool with 12 points"

    office.click("Results")
    post_wins(office, ["Ants in Final"])
    expect banner_on(ann) == "Admin wins the pool with 12 points"
  })
}
