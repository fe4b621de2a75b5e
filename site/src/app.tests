import test_tabs { css, open_tab }

test "every creature is drawn with its name" with test_tabs {
  names = open_tab("/").texts(css(".sticker"))
  expect names.size == 30 and names[0] == "Clampire" and names[29] == "Snoozanova"
}
