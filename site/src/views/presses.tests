// Double clicks and double taps, on every button.
import test_tabs { BrowserTab, css, wait }
import ../helpers {
  Use, buy_button, controls_that_save, first_monday, meet, offer_button, proposed, resume,
  saved_moves,
}
import ../rules/players { moves_of, three_packets }
import ../rules/stickers { Bundle }
import ../rules/term { Move }

with test_tabs

// The moves that are saved, and the date if a term is on show.
fn outcome(use: Use, is_double: Bool) -> (List<Move>, List<Text>) {
  tab = resume(use.number, use.moves, has_fence: use.has_fence)
  for i, target in use.clicks {
    if is_double and i == use.clicks.size - 1 {
      tab.double_click(target)
    } else {
      tab.click(target)
    }
  }

  found = (saved_moves(tab), tab.texts(css(".date")))
  tab.close()
  found
}

test "a double click on any control that saves does just what one click does" {
  uses = controls_that_save()
  use = uses[each(0..uses.size)]
  expect outcome(use, true) == outcome(use, false)
}

fn double_press(tab: BrowserTab, target: Str, is_finger: Bool) {
  if not is_finger { return tab.double_click(target) }
  tab.tap(target)
  wait(300ms)
  tab.tap(target)
}

test "a double click or tap buys one packet, and a press a second later buys another" {
  tab = first_monday(132)
  double_press(tab, buy_button, each(false, true))
  expect tab.texts(css(".errand p")) == ["1 sealed packet", "80p to spend", "10 minutes of recess"]
  wait(1s)
  tab.click(buy_button)
  expect tab.texts(css(".errand p")) == ["2 sealed packets", "40p to spend", "5 minutes of recess"]
}

test "a double click on Rip another opens one packet, and shows it" {
  tab = resume(132, [])
  tab.click("Rip one open")
  tab.double_click("Rip another (2 left)")
  expect saved_moves(tab) == three_packets[..2] and tab.is_visible("Rip another (1 left)")
  expect tab.texts(css(".find .sticker"))
    == ["Glowsnail", "Clampire", "Mushgrump", "Snorkeel", "Clampire"]
}

test "a double click moves on only one day" {
  tab = resume(1, [], has_fence: false)
  tab.double_click("Next day")
  wait(1s)
  expect tab.is_visible("Tuesday, week 1")
}

test "a double click makes only one offer" {
  tab = meet("dex", 1, has_fence: false)
  tab.click("Give Clampire")
  tab.click("Ask for Comeow")
  tab.double_click(offer_button)
  expect tab.is_visible("10 minutes of recess")
}

test "a double click asks a price only once" {
  tab = first_monday(132)
  tab.click("Ask for Bumblebear")
  tab.double_click(offer_button)
  expect tab.attribute("Ask for Bumblebear", "aria-pressed") == "true"
  expect proposed(tab) == ["Priya's offer: you give Quadropus and Bubblub for Bumblebear."]
  expect tab.is_visible("10 minutes of recess")
  expect saved_moves(tab) == three_packets + [Move.ask_price(:priya, Bundle { stickers: [10] })]
}

test "a slow double tap on End the term loses nothing, with a full album on a phone" {
  moves = moves_of(:swapper, 40, has_fence: false)
  tab = resume(40, moves[..moves.size - 1], has_fence: false)
  tab.resize(412, 915)
  bell = tab.bounding_box("End the term")
  tab.tap("End the term")
  wait(600ms)
  expect tab.bounding_box("Try this term again").overlaps(bell)
  tab.tap("Try this term again")
  expect saved_moves(tab) == moves
}

test "the + and − under a sticker count both halves of a double click or tap" {
  tab = first_monday(132)
  is_finger = each(false, true)
  double_press(tab, "Add one Bubblub", is_finger)
  expect tab.is_visible("You give 2 of 4")
  double_press(tab, "Take back one Bubblub", is_finger)
  expect tab.is_visible("You give 0 of 4")
}
