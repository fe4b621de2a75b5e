// All of the playground that a classmate can go by. The code that makes up their minds is given
// this in its place, so it can't know the true rarities, or what's missing from your album.
import ./bench { Bench }
import ./classmates { Classmate, Collector, collector_count }
import ./playground { Deal, Playground }
import ./stickers { Hand, Sticker, sticker_count }

pub type OnShow { hands: [Hand; collector_count] }
  claim every seat in 0..collector_count { @hands[seat].is_modest() }

// Classmates see each other's albums, but only your spares and sealed packets. A sticker that you
// have just one of looks like a gap.
pub fn OnShow.of(playground: Playground) -> OnShow {
  claim never panics
  claim every who: Classmate {
    result.hand(:classmate(who)) == playground.hand(:classmate(who))
  }

  claim result.hand(:you).packets == playground.hand(:you).packets
  claim every it: Sticker {
    spares = playground.hand(:you).spares_of(it)
    result.hand(:you).copies[it] == if spares == 0 { 0 } else { spares + 1 }
  }

  var yours = copy playground.hand(:you)
  for it in 0..sticker_count {
    if yours.copies[it] == 1 { yours.copies[it] = 0 }
  }

  var hands = playground.hands
  hands[Collector.you.seat()] = yours
  OnShow { hands }
}

pub fn OnShow.hand(self, who: Collector) -> read Hand { @hands[who.seat()] }

// Every classmate in the deal would make it. Whether you can pay is your own business.
pub fn OnShow.is_agreed(self, deal: Deal, bench: Bench) -> Bool {
  proved require deal.gives.is_modest()
  claim never panics

  partner = Collector.classmate(deal.partner)
  deal.asker != partner
    and not deal.has_creature_on_both_sides()
    and (if deal.waives_margin {
      bench.mind(deal.partner).gains_anything(@hand(partner), deal.gets, deal.gives)
    } else {
      bench.mind(deal.partner).accepts(@hand(partner), deal.gets, deal.gives)
    })
    and match deal.asker {
      :you => true
      :classmate(who) => bench.mind(who).accepts(@hand(deal.asker), deal.gives, deal.gets)
    }
}

// These may differ in their rarities, and in any sticker that you have no spare of.
pub spec fn look_alike(a: Playground, b: Playground) -> Bool {
  (every who: Classmate { a.hand(:classmate(who)) == b.hand(:classmate(who)) })
    and a.hand(:you).packets == b.hand(:you).packets
    and every it: Sticker { a.hand(:you).spares_of(it) == b.hand(:you).spares_of(it) }
}

pub proof fn secrets_are_not_on_show(a: Playground, b: Playground) {
  require look_alike(a, b)
  claim identical(OnShow.of(a), OnShow.of(b))
}
