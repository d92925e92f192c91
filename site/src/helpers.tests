// Ways for the page tests to read the page back, and to fill it in.
import test_tabs { BrowserTab, css }

pub const apartment_criteria: List<Text> = ["Rent", "Commute", "Space", "Daylight", "Cats allowed"]

pub fn weights(tab: BrowserTab, names: [Text] = apartment_criteria) -> List<Int> {
  names.map(name => tab.value("{name} weight").to_int() else panic("a weight isn't a number"))
}

pub fn enter(tab: BrowserTab, field: Str, text: Str) {
  tab.type(field, text)
  tab.press("enter")
}
