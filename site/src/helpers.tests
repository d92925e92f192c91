// Ways for the page tests to read the page back, and to fill it in.
import test_tabs { BrowserTab, css, open_blank_tab }

pub const apartment_criteria: List<Text> = ["Rent", "Commute", "Space", "Daylight", "Cats allowed"]

pub fn open_phone() -> BrowserTab {
  tab = open_blank_tab()
  tab.add_touch_screen()
  tab.resize(390, 844)
  tab.visit("/")
  tab
}

pub fn weights(tab: BrowserTab, names: [Text] = apartment_criteria) -> List<Int> {
  names.map(name => tab.value("{name} weight").to_int() else panic("a weight isn't a number"))
}

pub fn enter(tab: BrowserTab, field: Str, text: Str) {
  tab.type(field, text)
  tab.press("enter")
}

// Each line of the ranking, as in "1 Maple Street 60.5".
pub fn ranking_on(tab: BrowserTab) -> List<Text> {
  tab.texts(css(".ranked > span")).chunks(3).map(line => line.join(" "))
}

pub fn verdict_on(tab: BrowserTab) -> List<Text> { tab.texts(css(".verdict h2, .verdict .detail")) }

pub fn closest_call_on(tab: BrowserTab) -> Text { tab.texts(css(".verdict .closest")).join("") }

// One option's notes from left to right, with an empty text for an entry that has none.
pub fn notes_on(tab: BrowserTab, color: Str) -> List<Text> {
  List.filled_by(tab.count(css(".entry-cell.option-{color}")), at => {
    tab.texts(css("td:nth-child({at + 2}) .option-{color} .entry-note > *")).join("")
  })
}

pub fn choose(tab: BrowserTab, menu_item: Str) {
  tab.click("My decisions")
  tab.click(menu_item)
}
