import test_tabs { BoundingBox, css }
import ../helpers { every_bell, offer_move, pictured, resume, three_packets, two_swaps }
import ../rules/players { moves_of }
import ../rules/term

with test_tabs

test "the log has each of your swaps, and their total" {
  tab = two_swaps()
  expect tab.texts(css(".swap-log tbody td")) == [
    "Monday, week 1", "Otto", "→", "−25p",
    "Tuesday, week 1", "Dex", "→", "−5p",
  ]
  expect tab.is_visible("−30p in all")
  expect pictured(tab, ".swap-log tr:has([aria-label=Bookwyrm])")
    == [["A sealed packet"], ["Bookwyrm", "Snoozanova"]]
}

fn is_inside(inner: BoundingBox, outer: BoundingBox) -> Bool {
  outer.x <= inner.x
    and inner.x + inner.width <= outer.x + outer.width
    and outer.y <= inner.y
    and inner.y + inner.height <= outer.y + outer.height
}

test "a swap of four for one shows all five pictures whole" {
  tab = resume(1, three_packets + [offer_move(:dex, [0, 1, 17, 28], [14])] + every_bell)
  tab.resize(each(360, 768, 1280, 1920), 900)
  expect pictured(tab, ".swap-log")
    == [["Clampire", "Snorkeel", "Wickwisp", "Batellite"], ["Mothmoose"]]
  cell = tab.bounding_box(css(".swap-log td:has(.exchange)"))
  expect tab.bounding_boxes(css(".swap-log .bundle > *")).all(it => is_inside(it, cell))
  expect not tab.overflows_horizontally(css("html"))
}

test "the class is in order of points, and each row agrees with that collector's album" {
  moves = moves_of(:swapper, 2)
  cells = resume(2, moves).texts(css(".standings tbody td"))
  rows = cells.chunks(5).list()
  expect rows.map(row => row[0]) == ["1st", "2nd", "3rd", "4th", "5th", "6th"]
  expect rows[3] == ["4th", "You", "26", "1", "165"]

  points = rows.filter_map(row => row[4].to_int())
  expect points == points.sorted().reversed()
  playground = term.replay(2, moves).playground
  for who in collectors {
    hand = playground.hand(who)
    row = rows.first_where(it => it[1] == who.label()) else panic("someone has no row")
    expect row[2] == "{hand.copies.count(it => it > 0)}"
    expect row[3] == "{hand.copies.chunks(6).list().count(page => not page.has(0))}"
  }
}
