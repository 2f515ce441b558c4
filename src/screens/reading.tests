// Opening a pool's screens, and reading what they show.
import test_tabs { BrowserTab, css }
import ../account { signed_in }

pub fn screen_of(name: Str, id: Str) -> BrowserTab { signed_in(name).open_tab("/pools/{id}") }

pub fn banner_on(tab: BrowserTab) -> Text { tab.texts(css(".winner-banner")).join("") }
