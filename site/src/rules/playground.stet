// Who holds what. The fields are private, so the three methods that change them are the only ways
// for a sticker to move: a packet is handed out, a packet is opened, or a swap is agreed.
import ./bench { Bench }
import ./classmates { Classmate, Collector, collector_count }
import ./packets { PacketId, PrintRun, TermNumber }
import ./stickers { Bundle, Hand, Page, Sticker }

// `gives` and `gets` are from the asker's side.
pub data Deal { asker: Collector = :you, partner: Classmate, gives: Bundle, gets: Bundle }

pub fn Deal.partner_seat(self) -> Size { Collector.classmate(@partner).seat() }

pub fn Deal.has_creature_on_both_sides(self) -> Bool {
  @gives.stickers.any(it => @gets.stickers.has(it))
}

pub type NoPacket {}
pub type NoDeal {}

pub type Playground {
  pub readonly run: PrintRun,
  pub readonly hands: [Hand; collector_count] = [Hand {}; collector_count],
  pub readonly opened: List<PacketId> = [],
  pub readonly handed_out: Size = 0,
}
  // The stickers in play are exactly those that came out of the opened packets.
  claim every sticker: Sticker {
    @hands.sum(hand => hand.copies[sticker])
      == @opened.sum(id => @run.packet(id).count(it => it == sticker))
  }
  // Every packet that's been handed out is either sealed in someone's bag, or opened.
  claim @hands.sum(hand => hand.packets) + @opened.size == @handed_out

pub fn Playground.new(term: TermNumber) -> Playground { Playground { run: PrintRun(term) } }

pub fn Playground.hand(self, who: Collector) -> read Hand { @hands[who.seat()] }

pub fn Playground.in_play(self, sticker: Sticker) -> Int { @hands.sum(it => it.copies[sticker]) }

pub fn Playground.opened_by(self, who: Collector) -> Size {
  @opened.count(id => id.seat == who.seat())
}

pub fn Playground.hand_out_packet(edit self, who: Collector) {
  claim @run == old @run and @opened == old @opened

  @hands[who.seat()].packets += 1
  @handed_out += 1
}

pub fn Playground.open_packet(edit self, who: Collector) -> List<Sticker> {
  // What's inside depends only on the term, and on how many packets this collector has opened.
  claim if succeeds {
    result == @run.packet(PacketId { seat: who.seat(), number: old @opened_by(who) })
  }

  claim @run == old @run
  claim fails == (old @hand(who).packets == 0)
  claim if succeeds {
    every it: Sticker {
      @hand(who).copies[it] == (old @hand(who)).copies[it] + result.count(found => found == it)
    }
  }

  if @hand(who).packets == 0 { fail NoPacket {} }
  id = PacketId { seat: who.seat(), number: @opened_by(who) }
  found = @run.packet(id)
  @hands[who.seat()].packets -= 1
  @hands[who.seat()].add(Bundle { stickers: found })
  @opened.push(id)
  found
}

pub fn Playground.is_agreed(self, deal: Deal, bench: Bench) -> Bool {
  partner = Collector.classmate(deal.partner)
  asker_agrees = match deal.asker {
    :you => @hand(:you).can_give(deal.gives)
    :classmate(who) => bench.mind(who).accepts(@hand(deal.asker), deal.gives, deal.gets)
  }

  deal.asker != partner
    and not deal.has_creature_on_both_sides()
    and asker_agrees
    and bench.mind(deal.partner).accepts(@hand(partner), deal.gets, deal.gives)
}

pub fn Playground.swap(edit self, deal: Deal, bench: Bench) {
  claim succeeds == old @is_agreed(deal, bench)
  claim if fails { identical(self, old self) }
  claim @run == old @run and @opened == old @opened

  // A swap never creates or destroys a sticker.
  claim every sticker: Sticker { @in_play(sticker) == old @in_play(sticker) }

  // No creature goes both ways.
  claim if succeeds {
    every it: Sticker {
      deal.gives.copies_of(it) == 0 or deal.gets.copies_of(it) == 0
    }
  }

  // Whichever classmate's hand has changed, it's one that they prefer, by their own estimate.
  claim every who: Classmate {
    @hand(:classmate(who)) == old @hand(:classmate(who))
      or bench.mind(who).prefers(@hand(:classmate(who)), old @hand(:classmate(who)))
  }

  // You hand over and receive just what the deal says, and other people's swaps take nothing of
  // yours.
  claim if succeeds and deal.asker == :you {
    every it: Sticker {
      @hand(:you).copies[it]
        == (old @hand(:you)).copies[it] - deal.gives.copies_of(it) + deal.gets.copies_of(it)
    }
  }

  // Whatever you swap for, you end up with more of it.
  claim if succeeds and deal.asker == :you {
    every it in deal.gets.stickers { @hand(:you).copies[it] > (old @hand(:you)).copies[it] }
  }

  claim if deal.asker != :you { @hand(:you) == old @hand(:you) }

  // Nobody loses a page that they've finished.
  claim every seat in 0..collector_count {
    every page: Page {
      if (old @hands)[seat].has_finished(page) { @hands[seat].has_finished(page) }
    }
  }

  if not @is_agreed(deal, bench) { fail NoDeal {} }
  (asker, partner) = (deal.asker.seat(), deal.partner_seat())
  @hands[asker] = @hands[asker].after(deal.gives, deal.gets)
  @hands[partner] = @hands[partner].after(deal.gets, deal.gives)
}
