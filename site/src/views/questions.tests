import test_tabs { css, open_tab }
import ../helpers { every_bell, resume, saved_moves }
import ../rules/players { three_packets }
import ../rules/term { Move }

with test_tabs

test "giving up asks first" {
  tab = resume(1, [Move.open_packet], has_fence: false)
  tab.click("New term")
  tab.click("Keep playing")
  expect tab.is_visible("5 of 30")
  tab.click("New term")
  tab.click("Give up")
  tab.click("Start the term")
  expect tab.is_visible("0 of 30")
}

const last_day = "The last day of term 132"

test "both ways to leave the last day ask first, and declining changes nothing" {
  tab = resume(132, three_packets + every_bell)
  for target in ["Try this term again", "Play a new term"] {
    tab.click(target)
    expect tab.has_text(css("dialog"), "These results will be lost.")
    if each(false, true) { tab.click("Keep my results") } else { tab.press("escape") }
    expect tab.is_visible(last_day) and tab.count(css("dialog")) == 0
  }

  tab.reload()
  expect tab.is_visible(last_day) and saved_moves(tab) == three_packets + every_bell
}

test "accepting starts the same term on Monday, or shows the cover" {
  again = resume(132, every_bell)
  for target in ["Try this term again", "Start again", "Rip one open"] { again.click(target) }
  expect again.is_visible("Monday, week 1") and again.texts(css(".find .sticker"))[0] == "Moonmoo"
  other = resume(132, every_bell)
  for target in ["Play a new term", "Choose a term"] { other.click(target) }
  expect other.is_visible("Start the term")
}

test "accepting spares a term that another tab has started since you were asked" {
  (button, accept) =
    each(("Try this term again", "Start again"), ("Play a new term", "Choose a term"))
  tab = resume(132, every_bell)
  tab.click(button)
  other = open_tab("/")
  for target in ["Try this term again", "Start again", "Next day"] { other.click(target) }
  tab.click(accept)
  expect saved_moves(tab) == [:ring_bell] and tab.is_visible("Tuesday, week 1")
}
