import test_tabs { BoundingBox, css }
import ../helpers { every_bell, offer_move, pictured, resume, two_swaps }
import ../rules/classmates { Classmate }
import ../rules/hindsight
import ../rules/players { moves_of, sizes_of, three_packets }
import ../rules/stickers { all_stickers }
import ../rules/term { Move, Term }

with test_tabs

test "the log has each of your swaps, and their total" {
  tab = two_swaps()
  expect tab.texts(css(".swap-log tbody td")) == [
    "Monday, week 1", "Otto", "→", "−25p",
    "Tuesday, week 1", "Dex", "→", "−5p",
  ]
  expect tab.is_visible("−30p in all")
  expect pictured(tab, ".swap-log tr:has([aria-label=Bookwyrm])")
    == [["A sealed packet"], ["Bookwyrm", "Snoozanova"]]
}

fn is_inside(inner: BoundingBox, outer: BoundingBox) -> Bool {
  outer.x <= inner.x
    and inner.x + inner.width <= outer.x + outer.width
    and outer.y <= inner.y
    and inner.y + inner.height <= outer.y + outer.height
}

test "a swap of four for one shows all five pictures whole" {
  tab = resume(
    1,
    three_packets + [offer_move(:dex, [0, 1, 17, 28], [14])] + every_bell,
    has_fence: false,
  )
  tab.resize(each(360, 768, 1280, 1920), 900)
  expect pictured(tab, ".swap-log")
    == [["Clampire", "Snorkeel", "Wickwisp", "Batellite"], ["Mothmoose"]]
  cell = tab.bounding_box(css(".swap-log td:has(.exchange)"))
  expect tab.bounding_boxes(css(".swap-log .bundle > *")).all(it => is_inside(it, cell))
  expect not tab.overflows_horizontally(css("html"))
}

// The layout changes at 640 and at 992, and the list is at its narrowest just above each.
const widths: List<Int> = [360, 375, 390, 414, 480, 640, 641, 700, 768, 992, 993, 1100, 1280, 1920]

test "swaps of up to four for four can be seen whole, from a phone to a wide screen" {
  set_time_limit(120s)
  number = each(1, 13)
  moves = moves_of(:bundler, number, has_fence: false)
  deals = hindsight.yours(term.replay(number, moves, has_fence: false).swaps).map(swap => swap.deal)
  expect deals.any(it => sizes_of(it) == (4, 4)) and deals.any(it => it.gives.packets > 0)

  tab = resume(number, moves, has_fence: false)
  for width in widths {
    tab.resize(width, 900)
    list = tab.bounding_box(css(".swap-log table"))
    cells = tab.bounding_boxes(css(".swap-log td:has(.exchange)"))
    pictures = tab.bounding_boxes(css(".swap-log .bundle > *"))
    expect cells.all(it => is_inside(it, list))
    expect cells.map(cell => pictures.count(it => is_inside(it, cell)))
      == deals.map(it => it.gives.size() + it.gets.size())
    expect pictures.all(it => it.height >= 30)
    expect pictures.all(picture => pictures.count(it => it.overlaps(picture)) == 1)
    expect not tab.overflows_horizontally(css("html, .swap-log .data-table, .swap-log td"))
  }
}

// An offer of one sticker for another that would be taken.
fn sure_offer(played: Term) -> Move? {
  for partner in Classmate.all {
    for given in all_stickers {
      for got in played.playground.hand(:classmate(partner)).spares() {
        move = offer_move(partner, [given], [got])
        var after = copy played
        after.play(move) catch _ { continue }
        if after.swaps.size > played.swaps.size { return move }
      }
    }
  }

  none
}

// Term 1, with this many swaps made as soon as they can be.
fn with_swaps(count: Int) -> List<Move> {
  var moves = three_packets
  loop {
    played = term.replay(1, moves, has_fence: false)
    if hindsight.yours(played.swaps).size == count { return moves + every_bell }
    if played.is_over { panic("there weren't enough swaps") }
    shopping = [Move.open_packet, :buy_packet].first_where(it => played.objection_to(it) is none)
    moves.push(sure_offer(played) else shopping else :ring_bell)
  }
}

test "scrolling the page alone shows every swap, in whichever order" {
  count = each(12, 30)
  tab = resume(1, with_swaps(count), has_fence: false)
  for width in [360, 1280] {
    tab.resize(width, 300)
    rows = tab.bounding_boxes(css(".swap-log tbody tr"))
    box = tab.bounding_box(css(".swap-log .data-table"))
    expect rows.size == count and rows.all(it => is_inside(it, box))
    expect is_inside(box, tab.bounding_box(css(".swap-log")))
  }

  partners = tab.texts(css(".swap-log td:nth-child(2)"))
  tab.click(css(".swap-log th:nth-child(2) button"))
  expect tab.texts(css(".swap-log td:nth-child(2)")) == partners.sorted()
  expect partners != partners.sorted()
}

test "the class is in order of points, and each row agrees with that collector's album" {
  moves = moves_of(:swapper, 2, has_fence: false)
  cells = resume(2, moves, has_fence: false).texts(css(".standings tbody td"))
  rows = cells.chunks(5).list()
  expect rows.map(row => row[0]) == ["1st", "2nd", "3rd", "4th", "5th", "6th"]
  expect rows[3] == ["4th", "You", "26", "1", "165"]

  points = rows.filter_map(row => row[4].to_int())
  expect points == points.sorted().reversed()
  playground = term.replay(2, moves, has_fence: false).playground
  for who in collectors {
    hand = playground.hand(who)
    row = rows.first_where(it => it[1] == who.label()) else panic("someone has no row")
    expect row[2] == "{hand.copies.count(it => it > 0)}"
    expect row[3] == "{hand.copies.chunks(6).list().count(page => not page.has(0))}"
  }
}
