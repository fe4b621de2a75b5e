import test_tabs { BrowserTab, css, open_tab, role, wait }
import ./helpers {
  ask_price, first_monday, next_day, offer, pick_for_infants, proposed, resume, trade_button,
}
import ./rules/players { moves_of }

with test_tabs

test "a term starts with an empty album and three sealed packets" {
  tab = open_tab("/")
  tab.click("Start the term")
  expect tab.is_visible("0 of 30") and tab.is_visible("3 sealed packets")
  expect tab.count(css(".space")) == 30
}

test "the first day in README.md goes just as it's shown" {
  tab = open_tab("/")
  tab.type("Term number", "132")
  for target in ["Start the term", "Rip one open", "Rip another (2 left)"] { tab.click(target) }
  wait(1s)
  for target in ["Rip another (1 left)", "Done"] { tab.click(target) }
  expect tab.is_visible("9 of 30") and tab.is_visible("The infants want Rock Pool today")

  pick_for_infants(tab, ["Clampire", "Snorkeel", "Bubblub"])
  for target in [trade_button, "Rip one open"] { tab.click(target) }
  expect tab.is_visible("3 new!")
  tab.click("Done")

  offer(tab, ["Pearrot"], ["Fluffalo"])
  expect tab.texts(css("q")) == ["Close, but I've done the sums."]
  expect proposed(tab) == ["Priya's counteroffer: you give Pearrot and Mushgrump for Fluffalo."]
  tab.click("Shake on it")

  ask_price(tab, "wren", ["Acornet"])
  expect proposed(tab) == ["Wren's offer: you give two Quadropus for Acornet."]
  expect tab.is_visible("Recess is over")
  tab.click("Shake on it")

  next_day(tab)
  expect tab.texts(css(".date, .album-count, .theme-1 > :is(h3, .page-status)"))
    == ["Tuesday, week 1", "14 of 30", "Hedgerow", "1 to go"]
}

// The tooltips that show as Tab goes through the page.
fn tips_by_keyboard(tab: BrowserTab) -> List<Text> {
  var tips = List<Text>()
  for _ in 0..tab.count(css(`button:enabled, [tabindex="0"]`)) {
    tab.press("tab")
    wait(1s)
    tips.extend(tab.texts(role(:tooltip)))
  }

  tips
}

test "the keyboard can find a creature's fact, and the name of a small picture" {
  tips = tips_by_keyboard(first_monday(1, has_fence: false))
  expect tips.has("Spare with Otto and Wren")
  expect tips.has("One day it will be a very angry oak.")
  expect tips.has("Clampire")
}

test "on every screen, Tab stops at each tooltip, or the page says the same in words" {
  has_fence = each(false, true)
  moves = moves_of(:nagger, 2, has_fence: has_fence)
  tab = resume(2, moves[..each(0, 20, 52, moves.size)], has_fence: has_fence)
  expect tab.count(css("[data-tip]")) >= 30
  expect tab.count(css(`[data-tip]:not(button, [tabindex="0"], .thought)`)) == 0
  expect tab.count(css(".thumbnail")) == tab.count(css("[data-tip] .thumbnail"))

  // A thought is part of a classmate's tab, which the arrow keys choose.
  thought = css(".chosen .thought")
  for _ in 0..tab.count(role(:tab)) {
    tab.press_in(css(`[role="tab"][aria-selected="true"]`), "right")
    if tab.count(thought) == 0 { continue }
    expect tab.has_text(css(".speech"), tab.attribute(thought, "data-tip") else panic("no tip"))
  }
}

test "no screen is wider than a phone" {
  has_fence = each(false, true)
  moves = moves_of(:swapper, 2, has_fence: has_fence)
  tab = resume(2, moves[..each(0, 52, moves.size)], has_fence: has_fence)
  tab.resize(360, 740)
  expect not tab.overflows_horizontally(css("html"))
}

test "clicking at random never breaks the page" {
  set_time_limit(120s)
  has_fence = each(false, true)
  moves = moves_of(:swapper, 2, has_fence: has_fence)
  resume(2, moves[..each(0, 52)], has_fence: has_fence).run_random_steps(60)
}
