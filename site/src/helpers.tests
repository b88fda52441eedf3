import test_tabs { BrowserTab, css, open_tab, wait }

// Opens the first cave in one of the modes, and gives the solver time to finish.
pub fn open_as(mode: Str) -> BrowserTab {
  tab = open_tab("/")
  tab.click(mode)
  wait(100ms)
  tab
}

// Taps each of the ledges in turn, as in "FG".
pub fn tap(tab: BrowserTab, names: Str) {
  for name in names.chars { tab.click(css("#ledge-{name}")) }
}

pub fn answer(tab: BrowserTab, names: Str) {
  tap(tab, names)
  tab.click("Hold here")
}

// The letters of the ledges that match.
pub fn marked(tab: BrowserTab, ledges: Str) -> Text { tab.texts(ledges).join("") }

pub fn held(tab: BrowserTab) -> Text { marked(tab, css(".cover-held")) }

pub fn headline(tab: BrowserTab) -> Text { tab.texts(css(".prompt h2")).join("") }

pub fn instruction(tab: BrowserTab) -> Text { tab.texts(css("#instruction")).join("") }

pub fn verdict(tab: BrowserTab) -> Text { tab.texts(css(".verdict > *")).join(": ") }
