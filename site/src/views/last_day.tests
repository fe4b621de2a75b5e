import test_tabs { css }
import ../helpers {
  every_bell, first_monday, offer, offer_move, pictured, pulled, resume, ring_every_bell, two_swaps,
}
import ../rules/players { moves_of, three_packets }
import ../rules/term

with test_tabs

test "the best and worst swaps are valued by the rarities that are shown" {
  tab = two_swaps()
  expect tab.texts(css(".tier-uncommon .sticker")).has("Bookwyrm")
  expect tab.texts(css(".tier-common .sticker")).has("Snoozanova")
  expect tab.texts(css(".swap-card h3")) == ["Your best swap", "Your worst swap"]
  expect pictured(tab, ".swap-card:first-child") == [["Wickwisp", "Batellite"], ["Mothmoose"]]
  expect tab.is_visible("You came joint 5th of 6, with 0 finished pages and 0 points.")
  expect tab.texts(css(".profit")) == ["−5p", "−25p"]
  expect tab.texts(css(".swap-card small"))
    == ["With Dex on Tuesday, week 1", "With Otto on Monday, week 1"]
  expect tab.texts(css(".swap-card p")) == [
    "You gave Wickwisp and Batellite, worth 15p, for Mothmoose, worth 10p.",
    "You gave a sealed packet, worth 40p, for Bookwyrm and Snoozanova, worth 15p.",
  ]
}

test "the rarities account for every sticker that came out of a packet" {
  tab = two_swaps()
  expect tab.texts(css(".tier h4")) == [
    "Legendary 1 in 150 each, worth 40p",
    "Rare 2 in 150 each, worth 20p",
    "Uncommon 4 in 150 each, worth 10p",
    "Common 8 in 150 each, worth 5p",
  ]
  expect tab.texts(css(".tier-legendary .sticker")) == ["Radishark", "Teapotamus"]

  // Five classmates opened twelve packets each, and you started with three.
  counts = pulled(tab)
  expect counts.size == 30 and counts.sum() == 63 * 5

  // Two packets gave you seven different stickers, and the swaps three more.
  expect tab.count(css(".missed")) == 20 and tab.is_visible("20 stickers got away.")
}

test "rarities stay secret until the term is over" {
  tab = resume(1, every_bell[..14], has_fence: false)
  expect not tab.screen().contains("Legendary")
  tab.click("End the term")
  expect tab.screen().contains("Legendary")
}

test "a term with no swaps has no best or worst, and its sealed packets are opened" {
  tab = resume(1, every_bell, has_fence: false)
  expect tab.is_visible("You made no swaps this term, so there's no best or worst.")
  expect tab.is_visible("10 of 30") and tab.count(css(".most-wanted")) == 0
}

test "a single swap isn't called both best and worst" {
  for_comeow = offer_move(:dex, [0], [26])
  for_mothmoose = offer_move(:dex, [17], [14])
  tab = resume(
    1,
    three_packets + [for_comeow, for_comeow, for_mothmoose] + every_bell,
    has_fence: false,
  )
  expect tab.texts(css(".swap-card h3")) == ["Your only swap"] and tab.is_visible("+5p")
  expect tab.is_visible("You asked for Comeow 2 times. It was uncommon all along.")
}

test "a swap of equal worth is even, and the album's gaps lead to nobody once term is over" {
  tab = first_monday(132)
  offer(tab, ["Quadropus"], ["Fluffalo"])
  expect tab.count(css(".space .holders svg")) > 0
  ring_every_bell(tab)
  expect tab.texts(css(".swap-card :is(h3, .profit, p)"))
    == ["Your only swap", "even", "You gave Quadropus, worth 5p, for Fluffalo, worth 5p."]
  expect tab.attribute("Find Crabbit", "data-tip") == "This one got away"
  expect tab.count(css(".space .holders svg")) == 0
}

test "a full album scores each page by its day, and the bonus" {
  tab = resume(40, moves_of(:swapper, 40, has_fence: false), has_fence: false)
  expect tab.is_visible("You got the last sticker!")

  // The pages were finished on days 6, 6, 2, 12 and 12.
  expect tab.texts(css(".page-status")) == [145, 145, 165, 115, 115].map(it => "★ {it} points")
  expect tab.is_visible("You came 1st of 6, with 5 finished pages and 885 points.")
}

test "the one sticker that got away is named" {
  expect resume(3, moves_of(:swapper, 3, has_fence: false), has_fence: false)
    .is_visible("All but Mothmoose.")
}

test "trying a term again deals the same packets" {
  tab = two_swaps()
  for target in ["Try this term again", "Start again"] { tab.click(target) }
  expect tab.is_visible("0 of 30") and tab.is_visible("Monday, week 1")
  tab.click("Rip one open")
  expect tab.texts(css(".find .sticker"))[0] == "Bananaconda"
}

test "the last sticker is celebrated, and the rest of term can be skipped" {
  moves = moves_of(:swapper, 40, has_fence: false)
  winning = List.filled_by(moves.size, count => count).first_where(count => {
    term.replay(40, moves[..count], has_fence: false).yours().missing().is_empty()
  }) else panic("the album is never filled")

  expect not resume(40, moves[..winning - 1], has_fence: false)
    .is_visible("The last sticker is in!")

  tab = resume(40, moves[..winning], has_fence: false)
  expect tab.is_visible("The last sticker is in!") and tab.is_visible("★ 885 points")
  tab.click("Skip to the last day")
  expect tab.is_visible("You came 1st of 6, with 5 finished pages and 885 points.")
}

test "a term that's skipped and tried again starts with nothing on the mat" {
  tab = resume(40, moves_of(:swapper, 40, has_fence: false)[..59], has_fence: false)
  for i in 1..=4 { tab.click(css(".pile-get .pick:nth-child({i}) .tile")) }
  tab.click("Skip to the last day")
  for target in ["Try this term again", "Start again"] { tab.click(target) }
  expect tab.texts(css(".pile h3")) == ["You give 0 of 4", "You get 0 of 4"]
}

test "a swap that finished a page says so" {
  // The thirteenth move swaps two commons for Toastoad, which is rare and completes Lunchbox.
  tab = resume(2, moves_of(:swapper, 2, has_fence: false)[..13] + every_bell, has_fence: false)
  expect tab.texts(css(".swap-card p"))[0]
    == "You gave Jellybrella and Moonmoo, worth 10p, for Toastoad, worth 20p. That finished Lunchbox."
}
