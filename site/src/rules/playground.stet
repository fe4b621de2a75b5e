// Who holds what. The fields are private, so the four methods that change them are the only ways
// for a sticker to move: a packet is handed out, a packet is opened, a swap is agreed, or spares
// are given to the infants.
import ./bench { Bench }
import ./classmates { Classmate, Collector, collector_count }
import ./on_show { OnShow }
import ./packets { PacketId, PrintRun, TermNumber, packet_size, packets_in_a_row }
import ./stickers { Bundle, Hand, Page, Sticker }

// `gives` and `gets` are from the asker's side. A partner who waives their margin still has to
// gain.
pub data Deal {
  asker: Collector = :you,
  partner: Classmate,
  gives: Bundle,
  gets: Bundle,
  waives_margin: Bool = false,
}

pub fn Deal.partner_seat(self) -> Size { Collector.classmate(@partner).seat() }

pub fn Deal.has_creature_on_both_sides(self) -> Bool {
  @gives.stickers.any(it => @gets.stickers.has(it))
}

pub type NoPacket {}
pub type NoDeal {}

type PacketCount = Int where 0 <= it <= packets_in_a_row

pub type Playground {
  pub readonly run: PrintRun,
  pub readonly hands: [Hand; collector_count] = [Hand {}; collector_count],
  pub readonly infants: Hand = Hand {},
  pub readonly opened: List<PacketId> = [],
  pub readonly handed_out: PacketCount = 0,
}
  // The stickers in play are exactly those that came out of the opened packets.
  claim every sticker: Sticker {
    @hands.sum(hand => hand.copies[sticker]) + @infants.copies[sticker]
      == @opened.sum(id => @run.packet(id).count(it => it == sticker))
  }
  claim every sticker: Sticker {
    @hands.sum(hand => hand.copies[sticker]) + @infants.copies[sticker]
      <= packet_size * @opened.size
  }
  // Every packet that's been handed out is either sealed in someone's bag, or opened.
  claim @hands.sum(hand => hand.packets) + @opened.size == @handed_out
  // Nothing changes the odds, or what's in any packet.
  claim every method { @run == old @run }
  // There's only one way for a new packet to appear.
  claim every method except [hand_out_packet] { @handed_out == old @handed_out }
  // What the infants have never comes back.
  claim every method { @infants.keeps_stickers_of(old @infants) }
  claim every method except [give_to_infants] { @infants == old @infants }
  // Nobody loses a page that they've finished.
  claim every method {
    every seat in 0..collector_count {
      every page: Page {
        if (old @hands)[seat].has_finished(page) { @hands[seat].has_finished(page) }
      }
    }
  }

pub fn Playground.new(term: TermNumber) -> Playground { Playground { run: PrintRun(term) } }

pub fn Playground.hand(self, who: Collector) -> read Hand {
  claim result.is_modest()

  @hands[who.seat()]
}

pub spec fn Playground.sealed(self) -> Int { @hands.sum(it => it.packets) }

pub fn Playground.in_play(self, sticker: Sticker) -> Int {
  claim result == @opened.sum(id => @run.packet(id).count(it => it == sticker))

  @hands.sum(it => it.copies[sticker]) + @infants.copies[sticker]
}

pub fn Playground.opened_by(self, who: Collector) -> Size {
  @opened.count(id => id.seat == who.seat())
}

pub fn Playground.hand_out_packet(edit self, who: Collector) {
  claim @handed_out == old @handed_out + 1 and @opened == old @opened
  claim @hand(who).packets == old @hand(who).packets + 1
  claim @hand(who).copies == old @hand(who).copies
  claim every other: Collector { other == who or @hand(other) == old @hand(other) }

  @hands[who.seat()].packets += 1
  @handed_out += 1
}

pub fn Playground.open_packet(edit self, who: Collector) -> List<Sticker> {
  // What's inside depends only on the term, and on how many packets this collector has opened.
  claim if succeeds {
    result == @run.packet(PacketId { seat: who.seat(), number: old @opened_by(who) })
  }

  claim never panics
  claim fails == (old @hand(who).packets == 0)
  claim if fails { identical(self, old self) }
  claim every other: Collector { other == who or @hand(other) == old @hand(other) }

  // It uses up one sealed packet, and the next will be a different one.
  claim if succeeds {
    @hand(who).packets == old @hand(who).packets - 1
      and @opened == old @opened + [PacketId { seat: who.seat(), number: old @opened_by(who) }]
  }

  claim if succeeds {
    every it: Sticker {
      @hand(who).copies[it] == (old @hand(who)).copies[it] + result.count(found => found == it)
    }
  }

  if @hand(who).packets == 0 { fail NoPacket {} }
  id = PacketId { seat: who.seat(), number: @opened_by(who) }
  found = @run.packet(id)
  @hands[who.seat()].packets -= 1
  @hands[who.seat()].add(Bundle { stickers: found })
  @opened.push(id)
  found
}

pub fn Playground.is_agreed(self, deal: Deal, bench: Bench) -> Bool {
  claim never panics

  @hand(deal.asker).can_give(deal.gives) and OnShow.of(self).is_agreed(deal, bench)
}

pub fn Playground.swap(edit self, deal: Deal, bench: Bench) {
  claim never panics
  claim succeeds == old @is_agreed(deal, bench)
  claim if fails { identical(self, old self) }
  claim @opened == old @opened

  // A swap never creates or destroys a sticker, or a sealed packet.
  claim every sticker: Sticker { @in_play(sticker) == old @in_play(sticker) }
  claim @sealed() == old @sealed()

  // Each side hands over and receives just what the deal says, and nobody else is touched.
  claim if succeeds { @follows(deal, old self) }

  // No creature goes both ways.
  claim if succeeds {
    every it: Sticker {
      deal.gives.copies_of(it) == 0 or deal.gets.copies_of(it) == 0
    }
  }

  claim @suits(bench, old self)

  // Whatever you swap for, you end up with more of it.
  claim if succeeds and deal.asker == :you {
    every it in deal.gets.stickers { @hand(:you).copies[it] > (old @hand(:you)).copies[it] }
  }

  if not @is_agreed(deal, bench) { fail NoDeal {} }
  (asker, partner) = (deal.asker.seat(), deal.partner_seat())
  @hands[asker] = @hands[asker].after(deal.gives, deal.gets)
  @hands[partner] = @hands[partner].after(deal.gets, deal.gives)
}

pub fn Playground.give_to_infants(edit self, who: Collector, spares: [Sticker]) {
  spec given = Bundle { stickers: spares }
  proved require every it: Sticker { given.copies_of(it) <= @hand(who).spares_of(it) }
  claim never panics
  claim @opened == old @opened
  claim @hand(who).follows(given, Bundle {}, old @hand(who))
  claim @infants.follows(Bundle {}, given, old @infants)
  claim every other: Collector { other == who or @hand(other) == old @hand(other) }

  // No album loses a sticker.
  claim every it: Sticker { @hand(who).has(it) == (old @hand(who)).has(it) }

  gives = Bundle { stickers: spares }
  @hands[who.seat()] = @hands[who.seat()].after(gives, Bundle {})
  @infants.add(gives)
}

// These are the hands that `earlier` had, with this one deal made.
pub spec fn Playground.follows(self, deal: Deal, earlier: Playground) -> Bool {
  partner = Collector.classmate(deal.partner)
  @hand(deal.asker).follows(deal.gives, deal.gets, earlier.hand(deal.asker))
    and @hand(partner).follows(deal.gets, deal.gives, earlier.hand(partner))
    and every other: Collector {
      other == deal.asker or other == partner or @hand(other) == earlier.hand(other)
    }
}

// Whichever classmate's hand has changed, it's one that they prefer, by their own estimate.
pub spec fn Playground.suits(self, bench: Bench, earlier: Playground) -> Bool {
  every who: Classmate {
    (was, now) = (earlier.hand(:classmate(who)), @hand(:classmate(who)))
    now == was or bench.mind(who).prefers(now, was)
  }
}
