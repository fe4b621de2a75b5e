import test_tabs { css, open_tab }

with test_tabs

const warning = "In this term, some creature may never turn up."

test "a term can't start without a proper number" {
  tab = open_tab("/")
  tab.type("Term number", each("", "0", "10000", "soon"))
  expect tab.is_disabled("Start the term") and tab.is_visible("Choose a number from 1 to 9999.")
  tab.press_in("Term number", "enter")
  expect tab.count(css(".album")) == 0
}

test "the cover warns of a term that isn't complete, and says nothing else about it" {
  tab = open_tab("/")
  for number in ["10", "16", "9998"] {
    tab.type("Term number", number)
    expect tab.texts(css(".hint")) == [warning]
  }

  for number in ["1", "11", "9999"] {
    tab.type("Term number", number)
    expect tab.texts(css(".hint")) == ["A friend who plays the same number gets the same packets."]
  }
}

test "a term that isn't complete can still be played" {
  tab = open_tab("/")
  tab.type("Term number", "10")
  tab.click("Start the term")
  tab.click("Rip one open")
  expect tab.texts(css(".find .sticker"))
    == ["Glowsnail", "Snoozanova", "Quadropus", "Acornet", "Mushgrump"]
}

test "each time that the cover appears, it suggests another complete term" {
  tab = open_tab("/")
  var suggested = Set<Int>()
  for _ in 0..40 {
    number = parse_number(tab.value("Term number")) else panic("no term is suggested")
    expect is_complete(number) and not tab.is_visible(warning)
    _ = suggested.add(number)
    for target in ["Start the term", "New term", "Give up"] { tab.click(target) }
  }

  expect suggested.size > 35
}
