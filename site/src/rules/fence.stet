// The infants at the fence, who have one sealed packet a day to trade for spares.
import ./bench { Bench }
import ./calendar { Day, days_a_week }
import ./classmates { Classmate, Collector }
import ./mind { Mind }
import ./on_show { OnShow }
import ./stickers { Bundle, Hand, Page, Sticker, page_of }

pub const spares_a_packet = 3

pub const their_packet = Bundle { packets: 1 }

// `who` had that day's packet, for these stickers.
pub data FenceTrade { day: Day, who: Collector, gives: List<Sticker> }

// Why you can't trade.
pub type Obstacle = packet_gone | short(creatures: Int) | recess_over

// The album has a page for each day of the week, in order.
pub fn page_wanted(day: Day) -> Page {
  claim any monday in [1, 6, 11] { day == monday + result }

  (day - 1) % days_a_week
}

pub fn weekday_for(page: Page) -> Str { calendar.weekday(page + 1) }

// The creatures that this hand could trade today, in the album's order.
pub fn spares_wanted(hand: Hand, day: Day) -> List<Sticker> {
  claim every it: Sticker {
    result.has(it) == (page_of(it) == page_wanted(day) and hand.copies[it] >= 2)
  }

  stickers.stickers_on(page_wanted(day)).filter(it => hand.spares_of(it) > 0)
}

// These are what the infants want: three different creatures from the day's page.
pub spec fn are_wanted(gives: [Sticker], day: Day) -> Bool {
  gives.size == 3
    and gives[0] != gives[1]
    and gives[0] != gives[2]
    and gives[1] != gives[2]
    and every it in gives { page_of(it) == page_wanted(day) }
}

pub fn can_pay(hand: Hand, gives: [Sticker], day: Day) -> Bool {
  claim never panics
  claim result == (are_wanted(gives, day) and every it in gives { hand.copies[it] >= 2 })

  [a, b, c] = gives else return false
  wanted = spares_wanted(hand, day)
  a != b and a != c and b != c and gives.all(it => wanted.has(it))
}

pub fn packets_had(trades: [FenceTrade], who: Collector) -> Size {
  trades.count(trade => trade.who == who)
}

// Each three that this hand could pay with. Those that are earliest in the album come first.
fn ways_to_pay(hand: Hand, day: Day) -> List<List<Sticker>> {
  claim never panics
  claim every gives in result { can_pay(hand, gives, day) }

  wanted = spares_wanted(hand, day)
  var ways = List<List<Sticker>>()
  for a in wanted {
    for b in wanted {
      for c in wanted {
        if a < b < c { ways.push([a, b, c]) }
      }
    }
  }

  ways
}

// The three spares that would gain this classmate most, if that's enough for them.
fn bid(mind: Mind, hand: Hand, day: Day) -> FenceTrade? {
  proved require hand.is_modest()
  claim never panics
  claim if result is some(trade) {
    trade.day == day
      and trade.who == :classmate(mind.owner)
      and is_willing(mind, hand, trade.gives, day)
  }

  gives =
    try ways_to_pay(hand, day).max_by(it => mind.gain(hand, Bundle { stickers: it }, their_packet))
  if not mind.accepts(hand, Bundle { stickers: gives }, their_packet) { return none }
  FenceTrade { day, who: :classmate(mind.owner), gives }
}

pub spec fn is_willing(mind: Mind, hand: Hand, gives: [Sticker], day: Day) -> Bool {
  can_pay(hand, gives, day) and mind.accepts(hand, Bundle { stickers: gives }, their_packet)
}

// Of the classmates who are willing, the packet goes to the first of those who've had the fewest.
pub fn winning_bid(shown: OnShow, bench: Bench, day: Day, trades: [FenceTrade]) -> FenceTrade? {
  claim never panics
  claim if result is some(trade) {
    trade.day == day
      and trade.who is :classmate(who)
      and is_willing(bench.mind(who), shown.hand(trade.who), trade.gives, day)
  }

  // Nobody who is willing is passed over for someone who has had more.
  claim every who: Classmate {
    if bid(bench.mind(who), shown.hand(:classmate(who)), day) is not none {
      result is some(trade)
        and packets_had(trades, trade.who) <= packets_had(trades, :classmate(who))
    }
  }

  Classmate.all
    .filter_map(who => bid(bench.mind(who), shown.hand(:classmate(who)), day))
    .min_by(trade => packets_had(trades, trade.who))
}
