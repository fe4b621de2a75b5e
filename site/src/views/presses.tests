import test_tabs { BrowserTab, css, wait }
import ../helpers { buy_button, first_monday, resume, saved_moves }
import ../rules/players { three_packets }

with test_tabs

fn double_press(tab: BrowserTab, target: Str, is_finger: Bool) {
  if not is_finger { return tab.double_click(target) }
  tab.tap(target)
  wait(300ms)
  tab.tap(target)
}

test "a double click or tap buys one packet, and a press a second later buys another" {
  tab = first_monday(132)
  double_press(tab, buy_button, each(false, true))
  expect tab.texts(css(".errand p")) == ["1 sealed packet", "80p to spend", "10 minutes of recess"]
  wait(1s)
  tab.click(buy_button)
  expect tab.texts(css(".errand p")) == ["2 sealed packets", "40p to spend", "5 minutes of recess"]
}

test "a double click on Rip another opens one packet, and shows it" {
  tab = resume(132, [])
  tab.click("Rip one open")
  tab.double_click("Rip another (2 left)")
  expect saved_moves(tab) == three_packets[..2] and tab.is_visible("Rip another (1 left)")
  expect tab.texts(css(".find .sticker"))
    == ["Glowsnail", "Clampire", "Mushgrump", "Snorkeel", "Clampire"]
}

test "the + and − under a sticker count both halves of a double click or tap" {
  tab = first_monday(132)
  is_finger = each(false, true)
  double_press(tab, "Add one Bubblub", is_finger)
  expect tab.is_visible("You give 2 of 4")
  double_press(tab, "Take back one Bubblub", is_finger)
  expect tab.is_visible("You give 0 of 4")
}
