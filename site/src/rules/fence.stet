// The infants at the fence, who have one sealed packet a day to trade for spares.
import ./calendar { Day, days_a_week }
import ./classmates { Collector }
import ./stickers { Bundle, Hand, Page, Sticker, page_of }

pub const spares_a_packet = 3

pub const their_packet = Bundle { packets: 1 }

// `who` had that day's packet, for these stickers.
pub data FenceTrade { day: Day, who: Collector, gives: List<Sticker> }

// The album has a page for each day of the week, in order.
pub fn page_wanted(day: Day) -> Page {
  claim any monday in [1, 6, 11] { day == monday + result }

  (day - 1) % days_a_week
}

// The creatures that this hand could trade today, in the album's order.
pub fn spares_wanted(hand: Hand, day: Day) -> List<Sticker> {
  claim every it: Sticker {
    result.has(it) == (page_of(it) == page_wanted(day) and hand.copies[it] >= 2)
  }

  stickers.stickers_on(page_wanted(day)).filter(it => hand.spares_of(it) > 0)
}

// These are three different creatures from the day's page.
pub spec fn is_the_price(gives: [Sticker], day: Day) -> Bool {
  gives.size == 3
    and gives[0] != gives[1]
    and gives[0] != gives[2]
    and gives[1] != gives[2]
    and every it in gives { page_of(it) == page_wanted(day) }
}

pub fn can_pay(hand: Hand, gives: [Sticker], day: Day) -> Bool {
  claim never panics
  claim result == (is_the_price(gives, day) and every it in gives { hand.copies[it] >= 2 })

  [a, b, c] = gives else return false
  wanted = spares_wanted(hand, day)
  a != b and a != c and b != c and gives.all(it => wanted.has(it))
}

pub fn packets_had(trades: [FenceTrade], who: Collector) -> Size {
  trades.count(trade => trade.who == who)
}
