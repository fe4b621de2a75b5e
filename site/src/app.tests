import test_tabs { BrowserTab, css, open_tab, role, wait }
import ./helpers { album, first_monday, offer, offer_move, resume, talk_to }
import ./rules/players { moves_of, three_packets }

with test_tabs

test "a term starts with an empty album and three sealed packets" {
  tab = open_tab("/")
  tab.click("Start the term")
  expect tab.is_visible("0 of 30") and tab.is_visible("3 sealed packets")
  expect tab.count(css(".space")) == 30
}

test "a term can't start without a proper number" {
  tab = open_tab("/")
  tab.type("Term number", each("", "0", "10000", "soon"))
  expect tab.is_disabled("Start the term") and tab.is_visible("Choose a number from 1 to 9999.")
  tab.press_in("Term number", "enter")
  expect tab.count(css(".album")) == 0
}

test "a packet shows what's new, and a sticker that comes twice is new once" {
  tab = open_tab("/")
  tab.type("Term number", "1")
  tab.click("Start the term")
  tab.click("Rip one open")
  expect tab.texts(css(".find .sticker"))
    == ["Bananaconda", "Toastoad", "Snorkeel", "Wickwisp", "Clampire"]
  tab.click("Rip another (2 left)")
  expect tab.texts(css(".find .sticker"))
    == ["Bumblebear", "Clampire", "Batellite", "Batellite", "Wickwisp"]
  expect tab.texts(css(".find strong")) == ["Need!", "Got", "Need!", "Got", "Got"]
  expect tab.is_visible("2 new!")
  wait(1s)
  tab.click("Rip another (1 left)")
  expect tab.texts(css("dialog button")) == ["Done"]
  tab.click("Done")
  expect tab.is_disabled("Rip one open") and tab.is_visible("10 of 30")
}

test "the album shows each sticker, its spares and what each page lacks" {
  tab = first_monday(1, has_fence: false)
  expect album(tab) == [
    "Clampire", "Snorkeel", "Quadropus", "Glowsnail", "Acornet", "Bumblebear", "Wickwisp",
    "Toastoad", "Bananaconda", "Batellite",
  ]
  expect tab.texts(css(".spare-count")) == ["+2", "+1", "+1", "+1"]
  expect tab.texts(css(".page-status")) == ["3 to go", "3 to go", "5 to go", "4 to go", "5 to go"]
}

test "reloading with a packet on show neither loses it nor deals it again" {
  tab = resume(1, [], has_fence: false)
  tab.click("Rip one open")
  tab.reload()
  expect tab.is_visible("5 of 30") and tab.is_visible("2 sealed packets")
}

test "a saved game can't open packets that were never bought" {
  expect resume(1, three_packets + three_packets, has_fence: false).is_visible("10 of 30")
}

// The proofs are of Stet's integers, so this tries the page's on either side of JavaScript's limit.
test "a save that offers an absurd number of packets opens, with that move skipped" {
  packets = each(10_001, 2.pow(53) - 1, 2.pow(53), 2.pow(56))
  tab = resume(
    1,
    [offer_move(:otto, [0], [15], packets: packets)] + three_packets,
    has_fence: false,
  )
  expect tab.is_visible("10 of 30") and tab.is_visible("15 minutes of recess")
}

test "a damaged save goes back to the cover" {
  expect first_monday(0, has_fence: false).is_visible("Start the term")
}

test "the game goes on when the browser can't save" {
  tab = resume(1, [], has_fence: false)
  tab.set_storage_full(true)
  tab.click("Rip one open")
  tab.click("Rip another (2 left)")
  tab.click("Done")
  expect tab.is_visible("7 of 30")
}

test "the rules can be read before and during a term" {
  tab = open_tab("/")
  for _ in 0..2 {
    tab.click("How to play")
    expect tab.has_text(css("dialog"), "You get £1.20 each Monday, and a packet of 5 costs 40p.")
    tab.click("Got it")
    if tab.is_visible("Start the term") { tab.click("Start the term") }
  }

  expect tab.is_visible("Rip your packets open to get started, or swap one sealed.")
}

test "a finished page is announced, scored and glued down" {
  // It's the second day of term 2, and Toastoad is all that's missing from Lunchbox.
  tab = resume(2, moves_of(:swapper, 2, has_fence: false)[..12], has_fence: false)
  expect tab.is_visible("★ 0 points")
  offer(tab, ["Jellybrella", "Moonmoo"], ["Toastoad"])
  expect tab.is_visible("You finished Lunchbox, for 165 points!")
  expect tab.texts(css(".points")) == ["★ 165 points"]
  expect tab.texts(css(".finished h3")) == ["Lunchbox"]
  for name in ["priya", "dex", "mabel", "otto", "wren"] {
    talk_to(tab, name)
    expect not tab.texts(css(".pile-give .sticker")).has("Toastoad")
  }
}

// The tooltips that show as Tab goes through the page.
fn tips_by_keyboard(tab: BrowserTab) -> List<Text> {
  var tips = List<Text>()
  for _ in 0..tab.count(css(`button:enabled, [tabindex="0"]`)) {
    tab.press("tab")
    wait(1s)
    tips.extend(tab.texts(role(:tooltip)))
  }

  tips
}

test "the keyboard can find a creature's fact, and the name of a small picture" {
  tips = tips_by_keyboard(first_monday(1, has_fence: false))
  expect tips.has("Spare with Otto and Wren")
  expect tips.has("One day it will be a very angry oak.")
  expect tips.has("Clampire")
}

test "on every screen, Tab stops at each tooltip, or the page says the same in words" {
  has_fence = each(false, true)
  moves = moves_of(:nagger, 2, has_fence: has_fence)
  tab = resume(2, moves[..each(0, 20, 52, moves.size)], has_fence: has_fence)
  expect tab.count(css("[data-tip]")) >= 30
  expect tab.count(css(`[data-tip]:not(button, [tabindex="0"], .thought)`)) == 0
  expect tab.count(css(".thumbnail")) == tab.count(css("[data-tip] .thumbnail"))

  // A thought is part of a classmate's tab, which the arrow keys choose.
  thought = css(".chosen .thought")
  for _ in 0..tab.count(role(:tab)) {
    tab.press_in(css(`[role="tab"][aria-selected="true"]`), "right")
    if tab.count(thought) == 0 { continue }
    expect tab.has_text(css(".speech"), tab.attribute(thought, "data-tip") else panic("no tip"))
  }
}

test "no screen is wider than a phone" {
  has_fence = each(false, true)
  moves = moves_of(:swapper, 2, has_fence: has_fence)
  tab = resume(2, moves[..each(0, 52, moves.size)], has_fence: has_fence)
  tab.resize(360, 740)
  expect not tab.overflows_horizontally(css("html"))
}

test "clicking at random never breaks the page" {
  set_time_limit(120s)
  has_fence = each(false, true)
  moves = moves_of(:swapper, 2, has_fence: has_fence)
  resume(2, moves[..each(0, 52)], has_fence: has_fence).run_random_steps(60)
}
