// Shortcuts for the page's tests.
import json
import test_tabs { BrowserTab, css, open_blank_tab, wait }
import ./rules/term { Move }

// Opens the page in the middle of a term.
pub fn resume(number: Int, moves: List<Move>) -> BrowserTab {
  tab = open_blank_tab()
  tab.store(:local, "last-sticker", json.fill(`{"number": ?, "moves": ?}`, number, moves))
  tab.visit("/")
  tab
}

pub const three_packets: List<Move> = [:open_packet, :open_packet, :open_packet]

pub fn album(tab: BrowserTab) -> List<Text> { tab.texts(css(".stuck .sticker")) }

pub fn next_day(tab: BrowserTab) {
  tab.click("Next day")
  wait(1s)
}

pub fn talk_to(tab: BrowserTab, name: Str) { tab.click(css(".kid-{name}")) }

pub const offer_button = css(".offer-bar button")

pub fn offer(tab: BrowserTab, gives: [Str], gets: [Str]) {
  for name in gives { tab.click("Give {name}") }
  for name in gets { tab.click("Ask for {name}") }
  tab.click(offer_button)
}

pub fn finish_term(tab: BrowserTab) {
  while tab.is_visible("Next day") { next_day(tab) }
  tab.click("End the term")
  wait(1s)
}

// Plays term 1 to its end, with one swap on each of the first two days.
pub fn two_swaps() -> BrowserTab {
  tab = resume(1, [:open_packet, :open_packet])
  talk_to(tab, "otto")
  offer(tab, ["sealed packet 1"], ["Bookwyrm", "Snoozanova"])
  next_day(tab)
  talk_to(tab, "dex")
  offer(tab, ["Wickwisp", "Batellite"], ["Mothmoose"])
  finish_term(tab)
  tab
}
