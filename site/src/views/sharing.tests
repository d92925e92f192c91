import test_tabs { open_tab, role }
import ../examples
import ../helpers { choose, ranking_on, share, weights, without_origin }

with test_tabs

test "a link gives a friend their own copy, next to what they had" {
  tab = open_tab("/")
  choose(tab, "Example: job offers")
  tab.click("Try it")
  tab.click("Share")
  tab.click("Copy the link")
  link = without_origin(tab.copied() else panic("no link was copied"))

  friend = open_tab(link, browser: "friend")
  expect ranking_on(friend) == ranking_on(tab) and friend.value("Salary weight") == "38"
  friend.type("Salary slider", "5")
  friend.reload()
  expect friend.value("Salary weight") == "5"
  friend.click("My decisions")
  expect friend.count(role(:menuitemradio)) == 2
}

test "a link that was cut short says so, and changes nothing" {
  tab = open_tab("/#decision=eyJxdWVzdGlvbiI6")
  expect tab.is_visible("That link couldn't be read. It may have been cut short.")
  expect weights(tab) == [30, 25, 25, 20, 0]
}

test "opening your own link gives a copy, and editing that leaves the original alone" {
  original = open_tab("/")
  original.type("Your question", "Where should I live?")
  opened = open_tab(share(original))
  opened.click("Remove Maple Street")
  expect ranking_on(opened)[0] == "1 Harbor Loft 55.0"
  expect ranking_on(original)[0] == "1 Maple Street 60.5"
}

// A test can't serve the site from a folder, so these are the other ways in which an address
// varies.
test "opening a link keeps the page's address, wherever the page is served from" {
  address = each("/", "/index.html", "/?from=mail", "/tipping%20point.html")
  tab = open_tab("{address}#{each(links.write(examples.job_offers()), "decision=cut")}")
  expect tab.address() == address
}
