import test_tabs { css }
import ../art/catalog
import ../helpers {
  buy_packets, every_bell, first_monday, next_day, pictured, refused_by_dex, resume,
}
import ../rules/players { three_packets }
import ../rules/term

with test_tabs

test "the news has yesterday's swaps between classmates, and none of yours" {
  tab = refused_by_dex("Crabbit")
  tab.click("Shake on it")
  expect tab.count(css(".news")) == 0
  next_day(tab)
  expect tab.texts(css(".news li > :first-child"))
    == ["Priya with Mabel", "Dex with Otto", "Mabel with Wren", "Otto with Priya", "Wren with Dex"]
}

test "the news is only of the day before" {
  moves = three_packets + [:ring_bell, :ring_bell]
  tuesday = term.replay(1, moves, has_fence: false).swaps.filter(swap => swap.day == 2)
  tab = resume(1, moves, has_fence: false)
  expect tab.count(css(".news li")) == tuesday.size
  first = tuesday[0].deal
  expect pictured(tab, ".news li:first-child")
    == [first.gives, first.gets].map(side => side.stickers.map(it => Text(catalog.name(it))))
}

test "the next morning's news says who took the packet, and for which three" {
  tab = first_monday(132)
  buy_packets(tab, 3)
  next_day(tab)
  expect tab.is_visible("Dex gave the infants Snorkeel, Bubblub and Quadropus for their packet.")
  expect tab.texts(css(".news li > :first-child")).has("Dex with Otto")
  expect pictured(tab, ".news li:has(.sealed)") == [["A sealed packet"], ["Tickatoo"]]
}

test "the news of the fence is only of the day before" {
  // Wren takes the packet on day 5, and nobody does on day 6.
  counts = [4, 5, 6].map(bells => resume(1, every_bell[..bells]).count(css(".fence-news")))
  expect counts == [0, 1, 0]
}
