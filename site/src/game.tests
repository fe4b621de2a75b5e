import test_tabs { css, open_tab }
import ./helpers { buy_button, offer_move, resume }
import ./rules/players { moves_of, three_packets }
import ./rules/stickers { Bundle }
import ./rules/term { Offer }

with test_tabs

test "a saved game can't open packets that were never bought" {
  expect resume(1, three_packets + three_packets, has_fence: false).is_visible("10 of 30")
}

test "a saved game skips a swap of three Pearrots for one" {
  pearrots = Offer {
    partner: :dex,
    gives: Bundle { stickers: [21, 21, 21] },
    gets: Bundle { stickers: [21] },
  }

  tab = resume(
    3,
    three_packets + [offer_move(:dex, [5], [22, 21]), :ring_bell, :accept(pearrots)],
    has_fence: false,
  )
  expect tab.is_visible("Tuesday, week 1")
  expect tab.texts(css(".stuck", showing: "Pearrot")) == ["Pearrot +3"]
}

// The proofs are of Stet's integers, so this tries the page's on either side of JavaScript's limit.
test "a save that offers an absurd number of packets opens, with that move skipped" {
  packets = each(10_001, 2.pow(53) - 1, 2.pow(53), 2.pow(56))
  tab = resume(
    1,
    [offer_move(:otto, [0], [15], packets: packets)] + three_packets,
    has_fence: false,
  )
  expect tab.is_visible("10 of 30") and tab.is_visible("15 minutes of recess")
}

test "however a day ends, and in whichever tab, the page is then as if newly opened" {
  clicks: List<Text> = each(
    ["Next day"],
    ["New term", "Give up", "Start the term"],
    ["Skip to the last day", "Try this term again", "Start again"],
  )
  tab = resume(40, moves_of(:swapper, 40, has_fence: false)[..59], has_fence: false)
  for i in 1..=4 { tab.click(css(".pile-get .pick:nth-child({i}) .tile")) }
  ending = if each(false, true) { open_tab("/") } else { tab }
  for target in clicks { ending.click(target) }
  expect tab.texts(css("main")) == open_tab("/").texts(css("main"))
}

test "a packet that's on show is put away when another tab ends the day or the term" {
  clicks: List<Text> = each(["Next day"], ["New term", "Give up"])
  tab = resume(1, [], has_fence: false)
  tab.click("Rip one open")
  other = open_tab("/")
  other.click(buy_button)
  expect tab.count(css(".find")) == 5
  for target in clicks { other.click(target) }
  expect tab.count(css(".find")) == 0
}
