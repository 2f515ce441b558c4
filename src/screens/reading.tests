// Opening a pool's screens, and reading what they show.
import test_tabs { BrowserTab, css }
import ../account { signed_in }

pub fn screen_of(name: Str, id: Str) -> BrowserTab { signed_in(name).open_tab("/pools/{id}") }

pub fn banner_on(tab: BrowserTab) -> Text { tab.texts(css(".winner-banner")).join("") }

// The names of the teams that the board shows as winners, in the order of the games.
pub fn shown_winners(tab: BrowserTab) -> Text {
  tab.texts(css(".board [aria-pressed=true]")).join(" ")
}

// What the standings have in each row under this selector.
pub fn column(tab: BrowserTab, selector: Str) -> Text {
  tab.texts(css(".standings {selector}")).join(", ")
}

pub fn needs_on(tab: BrowserTab) -> List<Text> { tab.texts(css(".needs li")) }

pub const enough = "That's enough for at least a share of first."
