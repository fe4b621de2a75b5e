// One school term, from the first packet to the last bell. A term is its number and your moves, and
// everything else follows from those.
import json { Json }
import ./bench { Bench }
import ./calendar { Day, pocket_money_by, term_days, turns_a_recess }
import ./classmates { Classmate, Collector, classmate_count }
import ./haggling { Remark, max_bundle }
import ./packets { TermNumber, packet_price }
import ./playground { Deal, Playground }
import ./scoreboard { Scoreboard }
import ./stickers { Bundle, Hand, Page, Sticker, sticker_count }

// Everyone starts with this many packets. Yours are still sealed.
pub const starting_packets = 3

pub data Offer { partner: Classmate, gives: Bundle, gets: Bundle }

pub type Move =
  | buy_packet
  | open_packet
  | offer(Offer)
  | accept(Offer)  // Takes up a classmate's pitch or counteroffer, which costs no time.
  | ring_bell

pub Move is Json

pub type IllegalMove = term_is_over | no_time | no_money | no_packet | bad_offer | offer_withdrawn

// `pages` are the asker's pages that this swap finished.
pub data Swap { day: Day, deal: Deal, pages: List<Page> }

pub type Term {
  pub readonly playground: Playground,
  pub readonly bench: Bench = Bench(),
  pub readonly scoreboard: Scoreboard = Scoreboard(),
  pub readonly day: Day = 1,
  pub readonly is_over: Bool = false,
  pub readonly turns_left: Size = turns_a_recess,
  pub readonly packets_bought: Size = 0,
  pub readonly swaps: List<Swap> = [],
  pub readonly times_asked: [Size; sticker_count] = [0; sticker_count],
  remarks: [Remark; classmate_count] = [Remark.nothing; classmate_count],
}
  // You never spend money that you haven't been given yet.
  claim @packets_bought * packet_price <= pocket_money_by(@day)

pub fn Term.new(number: TermNumber) -> Term {
  var term = Term { playground: Playground(number) }
  for who in classmates.collectors {
    for _ in 0..starting_packets { term.playground.hand_out_packet(who) }
  }

  term.begin_day()
  term
}

// A move that isn't legal is skipped, so no saved game can reach a state that play couldn't.
pub fn replay(number: TermNumber, moves: [Move]) -> Term {
  var term = Term(number)
  for move in moves {
    term.play(move) catch _ {}
  }

  term
}

pub fn Term.purse(self) -> Int { pocket_money_by(@day) - @packets_bought * packet_price }

pub fn Term.yours(self) -> read Hand { @playground.hand(:you) }

pub fn Term.remark(self, who: Classmate) -> read Remark { @remarks[Int(who)] }

// What this classmate has proposed, for as long as you can both still go through with it.
pub fn Term.proposal(self, who: Classmate) -> Offer? {
  // You're never asked for a creature that you'd be getting.
  claim if result is some(offer) {
    every it: Sticker {
      offer.gives.copies_of(it) == 0 or offer.gets.copies_of(it) == 0
    }
  }

  deal = match @remark(who) {
    :pitch(deal) | :refusal(_, some(deal)) => deal
    else => return none
  }

  if not @playground.is_agreed(deal, @bench) { return none }
  Offer { partner: deal.partner, gives: deal.gives, gets: deal.gets }
}

// An offer has something on each side, which its owner could part with, and nothing on both.
pub fn Term.is_well_formed(self, offer: Offer) -> Bool {
  1 <= offer.gives.size() <= max_bundle
    and 1 <= offer.gets.size() <= max_bundle
    and @yours().can_give(offer.gives)
    and @playground.hand(:classmate(offer.partner)).can_give(offer.gets)
    and not offer.deal().has_creature_on_both_sides()
}

pub fn Term.objection_to(self, move: Move) -> IllegalMove? {
  if @is_over { return :term_is_over }
  match move {
    :buy_packet | :offer(_) if @turns_left == 0 => :no_time
    :buy_packet if @purse() < packet_price => :no_money
    :open_packet if @yours().packets == 0 => :no_packet
    :offer(offer) if not @is_well_formed(offer) => :bad_offer
    :accept(offer) if @proposal(offer.partner) != offer => :offer_withdrawn
    else => none
  }
}

pub fn Term.play(edit self, move: Move) {
  claim fails == (old @objection_to(move) is not none)
  claim if fails { identical(self, old self) }

  // Nothing that anyone does changes the odds, or what's in any packet.
  claim @playground.run == old @playground.run

  if @objection_to(move) is some(objection) { fail objection }
  match move {
    :buy_packet => @buy_packet()
    :open_packet => @open_packet(:you)
    :offer(offer) => @make_offer(offer)
    :accept(offer) => @shake_on(offer.deal())
    :ring_bell => @end_day()
  }
}

pub fn Offer.deal(self) -> Deal { Deal { partner: @partner, gives: @gives, gets: @gets } }

fn Term.buy_packet(edit self) {
  require @purse() >= packet_price

  @turns_left -= 1
  @packets_bought += 1
  @playground.hand_out_packet(:you)
}

fn Term.open_packet(edit self, who: Collector) {
  found = @playground.open_packet(who) catch _ { panic("there's no packet to open") }
  if who is :classmate(opener) { @bench.show(opener, found) }
  _ = @scoreboard.record(who, @playground.hand(who), @day)
}

// They see what you're holding out before they decide, and dwell on what you wanted afterward. So
// a counteroffer already has the new, higher price in it.
fn Term.make_offer(edit self, offer: Offer) {
  @turns_left -= 1
  for sticker in offer.gets.stickers { @times_asked[sticker] += 1 }
  @bench.show_yours(offer.partner, offer.gives.stickers)
  deal = offer.deal()
  if @playground.is_agreed(deal, @bench) { return @shake_on(deal) }

  @bench.remember_request(offer.partner, offer.gets.stickers)
  @remarks[Int(offer.partner)] = haggling.refuse(@playground, @bench, deal)
}

fn Term.shake_on(edit self, deal: Deal) {
  @swap(deal)
  @remarks[Int(deal.partner)] = :handshake
  for who in Classmate.all { @bench.show_yours(who, deal.gets.stickers) }
}

// Swaps are made in the open, so everyone sees what changes hands.
fn Term.swap(edit self, deal: Deal) {
  @playground.swap(deal, @bench) catch _ { panic("the deal wasn't agreed") }
  @bench.show_everyone(deal.gives.stickers)
  if deal.asker != :you { @bench.show_everyone(deal.gets.stickers) }

  partner = Collector.classmate(deal.partner)
  _ = @scoreboard.record(partner, @playground.hand(partner), @day)
  pages = @scoreboard.record(deal.asker, @playground.hand(deal.asker), @day)
  @swaps.push(Swap { day: @day, deal, pages })
}

fn Term.end_day(edit self) {
  @bench.gossip()
  for who in Classmate.all { @swap_on_the_bus(who) }
  @bench.sleep()
  if @day == term_days { return @end_term() }

  @day += 1
  @turns_left = turns_a_recess
  @begin_day()
}

// Each classmate sits beside a different one of the others each day.
fn Term.swap_on_the_bus(edit self, who: Classmate) {
  partner = who.neighbor(1 + @day % (classmate_count - 1))
  if haggling.best_swap(@playground, @bench, who, partner) is some(deal) { @swap(deal) }
}

fn Term.begin_day(edit self) {
  for who in Classmate.all {
    if buys_packet_on(who, @day) { @playground.hand_out_packet(:classmate(who)) }
    @open_all_packets(:classmate(who))
  }

  for who in Classmate.all {
    @look_through_piles(who)
    pitch = haggling.pitch(@playground, @bench, who)
    @remarks[Int(who)] = if pitch is some(deal) { :pitch(deal) } else { :nothing }
  }
}

// Classmates get the same pocket money as you, which is three packets a week, on days of their own.
fn buys_packet_on(who: Classmate, day: Day) -> Bool {
  (day + Int(who)) % calendar.days_a_week is 0 | 2 | 4
}

fn Term.look_through_piles(edit self, who: Classmate) {
  others = classmates.collectors.filter(it => it != :classmate(who))
  for glance in 0..who.piles {
    owner = others[(@day + glance) % others.size]
    spares = @playground.hand(owner).spares()
    if owner == :you { @bench.show_yours(who, spares) } else { @bench.show(who, spares) }
  }
}

fn Term.open_all_packets(edit self, who: Collector) {
  for _ in 0..@playground.hand(who).packets { @open_packet(who) }
}

// Nobody goes home for the holidays with a packet still sealed.
fn Term.end_term(edit self) {
  for who in classmates.collectors { @open_all_packets(who) }
  @is_over = true
}
