// Ways for the page tests to open the page, fill it in and read it back.
import test_tabs { BrowserTab, TabStorageArea, css, open_blank_tab, open_tab, role }
import ./decisions { Decision }
import ./links

pub const apartment_criteria: List<Text> = ["Rent", "Commute", "Space", "Daylight", "Cats allowed"]

pub fn open_phone() -> BrowserTab {
  tab = open_blank_tab()
  tab.add_touch_screen()
  tab.resize(390, 844)
  tab.visit("/")
  tab
}

pub fn link_to(decision: Decision) -> Text { "/#{links.write(decision)}" }

pub fn open_link(decision: Decision) -> BrowserTab { open_tab(link_to(decision)) }

// A link's toast lies over the foot of the window, until a reload takes it away.
pub fn visit_without_toast(tab: BrowserTab, decision: Decision) {
  tab.visit(link_to(decision))
  tab.reload()
}

pub fn open_without_toast(decision: Decision) -> BrowserTab {
  tab = open_blank_tab()
  visit_without_toast(tab, decision)
  tab
}

// Opens a new tab, in a browser that has already saved this text.
pub fn open_with(text: Str, area: TabStorageArea = :unsent) -> BrowserTab {
  first = open_tab("/")
  first.store(area, "decisions", text)
  first.close()
  open_tab("/")
}

// A test opens an address that has no origin.
pub fn without_origin(link: Str) -> Text {
  "/#{link.cut('#').1 else panic("a link has a fragment")}"
}

// Presses Share, and returns the link once its form is closed again.
pub fn share(tab: BrowserTab) -> Text {
  tab.click("Share")
  link = without_origin(tab.value("Link"))
  tab.click("Close")
  link
}

// Returns none until something has been saved.
pub fn saved_text(tab: BrowserTab) -> Text? { tab.stored(:unsent, "decisions") }

pub fn weights(tab: BrowserTab, names: [Text] = apartment_criteria) -> List<Int> {
  names.map(name => tab.value("{name} weight").to_int() else panic("a weight isn't a number"))
}

pub fn enter(tab: BrowserTab, field: Str, text: Str) {
  tab.type(field, text)
  tab.press("enter")
}

// The criteria that have a box in the open form of Set all weights.
pub fn box_names_on(tab: BrowserTab) -> List<Text> { tab.texts(css(".boxes label > span")) }

// Opens Set all weights and types in each box, but doesn't apply them.
pub fn type_all_weights(tab: BrowserTab, numbers: [Int]) {
  tab.click("Set all weights")
  for at, name in box_names_on(tab) { tab.type(name, "{numbers[at]}") }
}

pub fn lit_stars(tab: BrowserTab, color: Str) -> Int {
  tab.count(css(".option-{color} .stars .lit"))
}

// Each line of the ranking, as in "1 Maple Street 60.5".
pub fn ranking_on(tab: BrowserTab) -> List<Text> {
  tab.texts(css(".ranked > span")).chunks(3).map(line => line.join(" "))
}

pub fn verdict_on(tab: BrowserTab) -> List<Text> { tab.texts(css(".verdict h2, .verdict .detail")) }

pub fn closest_call_on(tab: BrowserTab) -> Text { tab.texts(css(".verdict .closest")).join("") }

// One option's notes from left to right, with an empty text for an entry that has none.
pub fn notes_on(tab: BrowserTab, color: Str) -> List<Text> {
  List.filled_by(tab.count(css(".entry-cell.option-{color}")), at => {
    tab.texts(css("td:nth-child({at + 2}) .option-{color} .entry-note > *")).join("")
  })
}

pub fn choose(tab: BrowserTab, menu_item: Str) {
  tab.click("My decisions")
  tab.click(menu_item)
}

// The titles in My decisions.
pub fn listed_on(tab: BrowserTab) -> List<Text> {
  tab.click("My decisions")
  titles = tab.texts(role(:menuitemradio))
  tab.press("escape")
  titles
}

pub fn question_on(tab: BrowserTab) -> Text { tab.value("Your question") }
