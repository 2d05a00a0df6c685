// Helpers for tests that read the notebook and the controls.
import test_tabs { BrowserTab, css }

pub const buttons: List<Text> = ["Drip", "Stir", "Cut", "Lift", "Fresh milk", "Watch"]

pub fn buttons_on(tab: BrowserTab) -> List<Text> { tab.texts(css("[aria-pressed=true]")) }

pub fn heading(tab: BrowserTab) -> Text {
  [only] = tab.texts(css("h2")) else panic("there should be one heading")
  only
}

// The heading, and the advice under it.
pub fn headline(tab: BrowserTab) -> List<Text> { tab.texts(css(".stage > *")) }

// What the gauge with this label reads.
pub fn gauge(tab: BrowserTab, label: Str) -> Text {
  for words in tab.texts(css(".gauges > div")) {
    if words.strip_prefix("{label} ") is some(figure) { return figure }
  }

  panic("there should be a gauge for {label}")
}

pub fn grip_of(tab: BrowserTab) -> Int {
  gauge(tab, "Grip on fat").replace("%", "").to_int() else panic("the grip should be a percentage")
}

// The dial, and the pot's temperature.
pub fn heat_of(tab: BrowserTab) -> (Text, Text) { (tab.value("Heat"), gauge(tab, "Temperature")) }

// What the cheesemaker is thinking, or none if she isn't at work.
pub fn thought(tab: BrowserTab) -> Text? {
  match tab.texts(css("q")) {
    [] => none
    [only] => only
    else => panic("she should have one thought")
  }
}

// The cells of the table of batches, row after row.
pub fn batch_cells(tab: BrowserTab) -> List<Text> { tab.texts(css("td")) }
