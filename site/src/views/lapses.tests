// What the page says before a press that would end a classmate's offer, and after one has lapsed.
import test_tabs { BrowserTab, css }
import ../helpers { next_day, offer, resume, talk_to, three_packets }

with test_tabs

const trade_button = css(".fence footer button")
const lapsed = css(".lapsed")

fn first_monday(number: Int) -> BrowserTab { resume(number, three_packets, has_fence: true) }

fn ask_price(tab: BrowserTab, who: Str, names: [Str]) {
  talk_to(tab, who)
  offer(tab, [], names)
}

fn pick(tab: BrowserTab, names: [Str]) {
  for name in names { tab.click("Give the infants {name}") }
}

fn warning_in(tab: BrowserTab, place: Str) -> List<Text> {
  tab.texts(css("{place} .ending-warning"))
}

fn hint(tab: BrowserTab) -> Text { tab.texts(css(".summary"))[0] }

test "the fence names those whose offers it would end, and each then says that it has lapsed" {
  tab = first_monday(132)
  ask_price(tab, "priya", ["Bumblebear"])
  ask_price(tab, "wren", ["Radishark", "Fluffalo", "Drizzlamb"])
  pick(tab, ["Clampire", "Snorkeel", "Bubblub"])
  expect warning_in(tab, ".fence").is_empty()
  pick(tab, ["Bubblub"])
  expect warning_in(tab, ".fence").is_empty()
  pick(tab, ["Quadropus"])
  expect warning_in(tab, ".fence") == ["This will end Priya's and Wren's offers."]
  tab.click(trade_button)
  for _ in 0..2 {
    talk_to(tab, "priya")
    expect tab.texts(lapsed) == ["Priya's offer has lapsed."]
    talk_to(tab, "wren")
    expect tab.texts(lapsed) == ["Wren's offer has lapsed."]
    tab.reload()
  }

  next_day(tab)
  for who in ["priya", "wren"] {
    talk_to(tab, who)
    expect tab.count(lapsed) == 0
  }
}

test "a handshake warns of another's offer that it would end, though you could still pay" {
  tab = first_monday(42)
  ask_price(tab, "mabel", ["Snorkeel"])
  ask_price(tab, "otto", ["Bubblub"])
  expect warning_in(tab, ".proposal") == ["This will end Mabel's offer."]
  talk_to(tab, "mabel")
  expect tab.is_visible("Shake on it") and warning_in(tab, ".proposal").is_empty()
}

test "the fence warns of an offer that it would end, though you could still pay" {
  tab = first_monday(296)
  ask_price(tab, "dex", ["Thistlehog"])
  pick(tab, ["Clampire", "Snorkeel", "Jellybrella"])
  expect warning_in(tab, ".fence") == ["This will end Dex's offer."]
}

test "both buttons warn of ripping a packet that Dex wants, and buying one brings his offer back" {
  tab = resume(132, [], has_fence: true)
  ask_price(tab, "dex", ["Snorkeel"])
  expect warning_in(tab, ".bag").is_empty()
  tab.click("Rip one open")
  for place in [".bag", ".opened"] {
    expect warning_in(tab, place) == ["This will end Dex's offer."]
  }

  tab.click("Rip another (2 left)")
  expect tab.count(css(".ending-warning")) == 0
  tab.click("Done")
  expect tab.texts(lapsed) == ["Dex's offer has lapsed."] and tab.count(css(".proposal")) == 0
  tab.click(css(".shop button"))
  expect tab.has_text(css(".proposal"), "two sealed packets for Snorkeel")
    and tab.count(lapsed) == 0
}

test "a lapsed offer is forgotten once you make that classmate an offer, or ask their price" {
  tab = first_monday(132)
  ask_price(tab, "priya", ["Bumblebear"])
  pick(tab, ["Clampire", "Snorkeel", "Quadropus"])
  tab.click(trade_button)
  expect tab.count(lapsed) == 1
  gives: List<Text> = each([], ["Pearrot"])
  offer(tab, gives, ["Comeow"])
  expect tab.count(lapsed) == 0
}

const shake_or_offer = "Shake on it, or make your own offer."

test "the mat points to their offer, until you pick something to give or recess is over" {
  tab = first_monday(132)
  ask_price(tab, "priya", ["Bumblebear"])
  expect hint(tab) == shake_or_offer
  tab.click("Ask for Bumblebear")
  expect hint(tab) == shake_or_offer
  tab.click("Give Pearrot")
  expect hint(tab) == "Now pick what you want for Pearrot."
  talk_to(tab, "dex")
  expect hint(tab) == "Pick something from each side."
  ask_price(tab, "priya", ["Fluffalo"])
  ask_price(tab, "priya", [])
  expect tab.is_visible("Shake on it") and hint(tab) == "There's no time for another offer today."
}

test "the mat doesn't tell you to rip the packets that an offer on show wants" {
  tab = resume(132, [], has_fence: true)
  ask_price(tab, "dex", ["Snorkeel"])
  expect hint(tab) == shake_or_offer
}
