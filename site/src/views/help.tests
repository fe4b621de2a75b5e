import test_tabs { css, open_tab }
import ../helpers { first_monday, resume }

with test_tabs

test "the rules can be read before and during a term" {
  tab = open_tab("/")
  for _ in 0..2 {
    tab.click("How to play")
    expect tab.has_text(css("dialog"), "You get £1.20 each Monday, and a packet of 5 costs 40p.")
    tab.click("Got it")
    if tab.is_visible("Start the term") { tab.click("Start the term") }
  }

  expect tab.is_visible("Rip your packets open to get started, or swap one sealed.")
}

test "the rules explain asking a price, with or without the fence" {
  tab = resume(1, [], has_fence: each(false, true))
  tab.click("How to play")
  expect tab.has_text(
    css("dialog"),
    "Pick what you want and nothing to give, and you can ask their price.",
  )
}

test "the rules explain the fence, before a term and during one" {
  tab = if each(false, true) { first_monday(1) } else { open_tab("/") }
  tab.click("How to play")
  expect tab.has_text(css("dialog"), "one spare each of three different creatures")
}
