// One school term, from the first packet to the last bell. A term is its number, whether it has the
// fence, and your moves. Everything else follows from those.
import json { Json }
import ./bench { Bench }
import ./calendar { Day, pocket_money_by, term_days, turns_a_recess }
import ./classmates { Classmate, Collector, classmate_count, collector_count }
import ./fence { FenceTrade, Obstacle, spares_a_packet, their_packet }
import ./haggling { Remark, fits_the_mat, max_bundle }
import ./mind { Mind, suspicion_per_ask }
import ./on_show { OnShow }
import ./packets { PacketId, PrintRun, TermNumber, packet_price }
import ./playground { Deal, Playground }
import ./scoreboard { Scoreboard }
import ./stickers { Bundle, Hand, Page, Sticker, sticker_count }

part secrets

// Everyone starts with this many packets. Yours are still sealed.
pub const starting_packets = 3

pub data Offer { partner: Classmate, gives: Bundle, gets: Bundle }

pub type Move =
  | buy_packet
  | open_packet
  | offer(Offer)
  | accept(Offer)  // Meets the price of a classmate's own offer, which costs no time.
  | ask_price(partner: Classmate, gets: Bundle)
  | trade_at_fence(List<Sticker>)
  | ring_bell

pub Move is Json

pub type IllegalMove =
  | term_is_over
  | no_time
  | no_money
  | no_packet
  | bad_offer
  | offer_withdrawn
  | nothing_at_fence
  | not_their_price

// `pages` are the asker's pages that this swap finished.
pub data Swap { day: Day, deal: Deal, pages: List<Page> }

pub type Term {
  pub readonly playground: Playground,
  pub readonly has_fence: Bool,
  pub readonly bench: Bench = Bench(),
  pub readonly scoreboard: Scoreboard = Scoreboard(),
  pub readonly day: Day = 1,
  pub readonly is_over: Bool = false,
  pub readonly turns_left: Size = turns_a_recess,
  pub readonly packets_bought: Size = 0,
  pub readonly swaps: List<Swap> = [],
  pub readonly fence_trades: List<FenceTrade> = [],
  pub readonly times_asked: [Size; sticker_count] = [0; sticker_count],
  remarks: [Remark; classmate_count] = [Remark.nothing; classmate_count],
}
  // You never spend money that you haven't been given yet.
  claim @packets_bought * packet_price <= pocket_money_by(@day)
  // You've had a packet for each that you paid for, besides those you started with or traded for.
  claim @playground.hand(:you).packets + @playground.opened_by(:you)
    == starting_packets
      + @packets_bought
      + @swaps.sum(packets_swapped_in)
      + fence.packets_had(@fence_trades, :you)
  // No packet is free. Between them, the five classmates buy three a day.
  claim @playground.handed_out
    == collector_count * starting_packets + @packets_bought + 3 * @day + @fence_trades.size
  // The infants give at most one packet a day, and only for three creatures from that day's page.
  claim @has_fence or @fence_trades.is_empty()
  claim every later in 0..@fence_trades.size {
    every earlier in 0..later { @fence_trades[earlier].day < @fence_trades[later].day }
  }
  claim every trade in @fence_trades {
    trade.day <= @day and fence.is_the_price(trade.gives, trade.day)
  }
  claim if @fence_trades.last() is some(trade) { @fence_trades.size <= trade.day }
  // They have just what those trades gave them.
  claim every it: Sticker {
    @playground.infants.copies[it]
      == @fence_trades.sum(trade => trade.gives.count(given => given == it))
  }
  claim every method { @has_fence == old @has_fence }
  claim @turns_left <= turns_a_recess
  // Nobody goes home for the holidays with a packet still sealed.
  claim if @is_over {
    every who: Collector { @playground.hand(who).packets == 0 }
  }
  // Nobody suspects more than your asking has given away, so never a gap that you've kept quiet.
  claim every who: Classmate {
    every it: Sticker {
      @bench.mind(who).suspicion[it] <= suspicion_per_ask * @times_asked[it]
    }
  }
  claim every it: Sticker {
    @times_asked[it] <= max_bundle * (turns_a_recess * @day - @turns_left)
  }
  // Each side of a swap has one to four things, whoever thought of it.
  claim every swap in @swaps { fits_the_mat(swap.deal) }
  claim every who: Classmate {
    if @remarks[Int(who)].deal() is some(deal) {
      deal.asker == :you and deal.partner == who and fits_the_mat(deal)
    }
  }
  // A margin is waived only for a price that you asked for.
  claim every who: Classmate {
    if @remarks[Int(who)].deal() is some(deal) and deal.waives_margin {
      @remarks[Int(who)] is :price(_)
    }
  }
  claim every swap in @swaps { swap.deal.asker == :you or not swap.deal.waives_margin }
  // The pages that score are just those that are finished.
  claim every who: Collector {
    every page: Page {
      (@scoreboard.day_finished(who, page) is not none) == @playground.hand(who).has_finished(page)
    }
  }
  // A page scores by the day on which it's finished, and that never changes.
  claim every method { @scoreboard.adds_to(old @scoreboard, old @day, @day) }
  // Only the bell moves the calendar on.
  claim every method except [play, end_day] { @day == old @day }

spec fn packets_swapped_in(swap: Swap) -> Int {
  if swap.deal.asker == :you { swap.deal.gets.packets - swap.deal.gives.packets } else { 0 }
}

// Every term that a player starts has the fence. Only a save from before there was one lacks it.
pub fn Term.new(number: TermNumber, has_fence: Bool = true) -> Term {
  claim never panics except [Mind.see]
  claim result.day == 1 and result.turns_left == turns_a_recess and not result.is_over
  claim result.packets_bought == 0 and result.swaps.is_empty()
  claim result.has_fence == has_fence and result.fence_trades.is_empty()
  claim result.yours() == Hand { packets: starting_packets }
  claim result.playground.run == PrintRun(number)

  var playground = with_starting_packets(number)
  classmates_buy_packets(edit playground, 1)
  var term = Term { playground, has_fence }
  term.begin_day()
  term
}

fn with_starting_packets(number: TermNumber) -> Playground {
  claim never panics
  claim every who: Collector { result.hand(who) == Hand { packets: starting_packets } }
  claim result.handed_out == collector_count * starting_packets and result.opened.is_empty()
  claim result.run == PrintRun(number) and result.infants == Hand {}

  var playground = Playground(number)
  for who in classmates.collectors {
    for _ in 0..starting_packets { playground.hand_out_packet(who) }
  }

  playground
}

// A move that isn't legal is skipped, so no saved game can reach a state that play couldn't.
pub fn replay(number: TermNumber, moves: [Move], has_fence: Bool = true) -> Term {
  // A save is replayed on every visit, so whatever is in it, it has to open. Mind.see only counts
  // sightings, of which it has room for 2^56.
  claim never panics except [Mind.see]
  claim terminates
  claim result.playground.run == PrintRun(number) and result.has_fence == has_fence

  var term = Term(number, has_fence: has_fence)
  for move in moves {
    term.play(move) catch _ {}
  }

  term
}

pub fn Term.purse(self) -> Int {
  claim 0 <= result == pocket_money_by(@day) - 40 * @packets_bought

  pocket_money_by(@day) - @packets_bought * packet_price
}

pub fn Term.yours(self) -> read Hand { @playground.hand(:you) }

pub fn Term.remark(self, who: Classmate) -> read Remark { @remarks[Int(who)] }

// What this classmate has proposed, for as long as you can both still go through with it. A price
// that you asked for is paid only from spares.
pub fn Term.proposal(self, who: Classmate) -> Offer? {
  claim if @remark(who).deal() is some(deal)
      and @playground.is_agreed(deal, @bench)
      and (@remark(who) is not :price(_) or @yours().can_spare(deal.gives)) {
    result == Offer { partner: who, gives: deal.gives, gets: deal.gets }
  } else {
    result is none
  }

  // You're never asked for a creature that you'd be getting.
  claim if result is some(offer) {
    every it: Sticker {
      offer.gives.copies_of(it) == 0 or offer.gets.copies_of(it) == 0
    }
  }

  // A price never includes your album's copy, however your hand has changed since you asked.
  claim if result is some(offer) and @remark(who) is :price(_) {
    every it in offer.gives.stickers { offer.gives.copies_of(it) < @yours().copies[it] }
  }

  deal = try @remark(who).deal()
  if not @playground.is_agreed(deal, @bench) { return none }
  if @remark(who) is :price(_) and not @yours().can_spare(deal.gives) { return none }
  Offer { partner: deal.partner, gives: deal.gives, gets: deal.gets }
}

// An offer has something on each side, which its owner could part with, and nothing on both.
pub fn Term.is_well_formed(self, offer: Offer) -> Bool {
  claim result
    == (1 <= offer.gives.stickers.size + offer.gives.packets <= 4
      and 1 <= offer.gets.stickers.size + offer.gets.packets <= 4
      and @yours().can_give(offer.gives)
      and @playground.hand(:classmate(offer.partner)).can_give(offer.gets)
      and every it in offer.gives.stickers { not offer.gets.stickers.has(it) })

  1 <= offer.gives.size() <= max_bundle
    and 1 <= offer.gets.size() <= max_bundle
    and @yours().can_give(offer.gives)
    and @playground.hand(:classmate(offer.partner)).can_give(offer.gets)
    and not offer.deal().has_creature_on_both_sides()
}

// A price can be asked for whatever an offer could ask for.
fn Term.can_ask_for(self, partner: Classmate, gets: Bundle) -> Bool {
  claim result
    == (1 <= gets.stickers.size + gets.packets <= 4
      and @playground.hand(:classmate(partner)).can_give(gets))

  1 <= gets.size() <= max_bundle and @playground.hand(:classmate(partner)).can_give(gets)
}

// This offer as a handshake on the partner's own, for which they may have waived their margin.
fn Term.on_their_terms(self, offer: Offer) -> Deal {
  Deal {
    ..offer.deal(),
    waives_margin: @remark(offer.partner) is :price(deal) and deal.waives_margin,
  }
}

// It gives all that the partner's proposal asks for, and asks for nothing more in return.
fn Term.meets_their_price(self, offer: Offer) -> Bool {
  claim if @proposal(offer.partner) == offer { result }
  claim if @proposal(offer.partner) is none { not result }
  claim if result {
    @is_well_formed(offer) and @playground.is_agreed(@on_their_terms(offer), @bench)
  }

  proposal = @proposal(offer.partner) else return false
  if not @is_well_formed(offer) { return false }
  if not offer.gives.includes(proposal.gives) or not proposal.gets.includes(offer.gets) {
    return false
  }

  spec hand = @playground.hand(:classmate(offer.partner))
  proof mind.less_is_never_better(
    @bench.mind(offer.partner),
    hand.after(proposal.gets, proposal.gives),
    hand.after(offer.gets, offer.gives),
  )
  true
}

// An offer that meets a classmate's own price takes them up on it. As a new offer it could be
// refused, since your stickers seem commoner each time that you hold them out. With nothing to
// give, you're asking their price.
pub fn Term.move_to_put(self, offer: Offer) -> Move {
  // Whichever it is, it has just what you put together.
  claim if offer.gives.size() == 0 and offer.gets.size() > 0 {
    result == :ask_price(offer.partner, offer.gets)
  } else {
    result == :accept(offer) or result == :offer(offer)
  }

  if offer.gives.size() == 0 and offer.gets.size() > 0 {
    return :ask_price(offer.partner, offer.gets)
  }

  if @meets_their_price(offer) { :accept(offer) } else { :offer(offer) }
}

// Putting this offer, or asking its price, would end the partner's own, without taking them up on
// it.
pub fn Term.withdraws_proposal(self, offer: Offer) -> Bool {
  claim result
    == (@proposal(offer.partner) is some(theirs)
      and if offer.gives.size() == 0 {
        @objection_to(:ask_price(offer.partner, offer.gets)) is none
      } else {
        @objection_to(:offer(offer)) is none
          and not (offer.gives.includes(theirs.gives) and theirs.gets.includes(offer.gets))
      })

  move = @move_to_put(offer)
  @proposal(offer.partner) is not none and move is not :accept(_) and @objection_to(move) is none
}

// The infants have a packet, which nobody has taken today.
pub fn Term.is_packet_at_fence(self) -> Bool {
  claim result
    == (@has_fence and not @is_over and every trade in @fence_trades { trade.day != @day })

  @has_fence and not @is_over and @fence_trades.all(trade => trade.day != @day)
}

// One more copy of this would be your first spare of it, and the infants would take that.
pub fn Term.would_help_at_fence(self, sticker: Sticker) -> Bool {
  @is_packet_at_fence()
    and stickers.page_of(sticker) == fence.page_wanted(@day)
    and @yours().copies[sticker] == 1
}

pub fn Term.obstacle_at_fence(self) -> Obstacle? {
  // A reason is given just if there's no three that you could trade.
  claim (result is none)
    == (any gives: List<Sticker> { @objection_to(:trade_at_fence(gives)) is none })

  if not @is_packet_at_fence() { return :packet_gone }
  short = spares_a_packet - fence.spares_wanted(@yours(), @day).size
  if short > 0 { return :short(short) }
  if @turns_left == 0 { return :recess_over }
  none
}

pub fn Term.objection_to(self, move: Move) -> IllegalMove? {
  claim (result is none)
    == (not @is_over and match move {
      :buy_packet =>
        @turns_left > 0 and (@packets_bought + 1) * packet_price <= pocket_money_by(@day)
      :open_packet => @yours().packets > 0
      :offer(offer) => @turns_left > 0 and @is_well_formed(offer)
      :accept(offer) => @meets_their_price(offer)
      :ask_price(partner, gets) => @turns_left > 0 and @can_ask_for(partner, gets)
      :trade_at_fence(gives) =>
        @turns_left > 0 and @is_packet_at_fence() and fence.can_pay(@yours(), gives, @day)
      :ring_bell => true
    })

  if @is_over { return :term_is_over }
  match move {
    :buy_packet | :offer(_) | :ask_price(_, _) | :trade_at_fence(_) if @turns_left == 0 => :no_time
    :buy_packet if @purse() < packet_price => :no_money
    :open_packet if @yours().packets == 0 => :no_packet
    :offer(offer) if not @is_well_formed(offer) => :bad_offer
    :accept(offer) if not @meets_their_price(offer) => :offer_withdrawn
    :ask_price(partner, gets) if not @can_ask_for(partner, gets) => :bad_offer
    :trade_at_fence(_) if not @is_packet_at_fence() => :nothing_at_fence
    :trade_at_fence(gives) if not fence.can_pay(@yours(), gives, @day) => :not_their_price
    else => none
  }
}

pub fn Term.play(edit self, move: Move) {
  claim never panics except [Mind.see]
  claim fails == (old @objection_to(move) is not none)
  claim if fails { identical(self, old self) }

  // Nothing that anyone does changes the odds, or what's in any packet.
  claim @playground.run == old @playground.run

  // An offer, a price, a purchase or the fence takes a turn, and only the bell brings a new day.
  claim if succeeds {
    (@day, @turns_left) == match move {
      :buy_packet | :offer(_) | :ask_price(_, _) | :trade_at_fence(_) =>
        (old @day, old @turns_left - 1)
      :ring_bell if old @day < term_days => (old @day + 1, turns_a_recess)
      else => (old @day, old @turns_left)
    }
  }

  claim if succeeds { @is_over == (move == :ring_bell and old @day == term_days) }

  // You pay only when you buy, and then one new packet goes into your bag.
  claim if succeeds and move == :buy_packet {
    @packets_bought == old @packets_bought + 1
      and @yours().follows(Bundle {}, Bundle { packets: 1 }, old @yours())
  } else {
    @packets_bought == old @packets_bought
  }

  // You get the next packet in your row, whatever you're missing.
  claim if succeeds and move == :open_packet {
    next = PacketId { seat: 0, number: old @playground.opened_by(:you) }
    found = Bundle { stickers: @playground.run.packet(next) }
    @yours().follows(Bundle { packets: 1 }, found, old @yours())
  }

  // Nobody looks up a rarity, or into a packet before it's opened.
  claim never uses PrintRun.rarity
  claim never uses PrintRun.packet except [Playground.open_packet]
  claim if move is not :open_packet | :ring_bell { PrintRun.packet never called }

  // Buying and opening are private, so they tell your classmates nothing.
  claim if move is :buy_packet | :open_packet {
    identical(@bench, old @bench)
      and @remarks == old @remarks
      and @swaps == old @swaps
      and every who: Classmate {
        @playground.hand(:classmate(who)) == old @playground.hand(:classmate(who))
      }
  }

  // Nobody takes anything of yours overnight, or puts a swap down to you.
  claim if move == :ring_bell { @your_swaps() == old @your_swaps() }
  claim if move == :ring_bell and not @is_over { @yours() == old @yours() }
  claim if move == :ring_bell { @yours().keeps_stickers_of(old @yours()) }

  // You've asked for a sticker just as often as it's been in your offers, or you've asked its
  // price.
  claim every it: Sticker {
    asked = match move {
      :offer(offer) if succeeds => offer.gets.copies_of(it)
      :ask_price(_, gets) if succeeds => gets.copies_of(it)
      else => 0
    }

    @times_asked[it] == (old @times_asked)[it] + asked
  }

  // Every swap, even on the bus, goes through Term.swap, which asks the bench as it then stands.
  claim never uses Playground.swap except [Term.swap]

  // A classmate who has proposed a deal weighs it again when you take it up.
  claim if succeeds and move is :accept(offer) {
    @has_swapped(old @on_their_terms(offer), old self, old @bench)
  }

  // Shaking on one classmate's offer withdraws nobody else's.
  claim if succeeds and move is :accept(offer) {
    every who: Classmate {
      @remark(who) == if who == offer.partner { :handshake } else { old @remark(who) }
    }
  }

  // Your offer is taken just if it pays, once they've seen what you're holding out.
  claim if succeeds and move is :offer(offer) {
    (bench, who) = (having_seen(old @bench, offer), offer.partner)
    if bench.mind(who).accepts(old @playground.hand(:classmate(who)), offer.gets, offer.gives) {
      @has_swapped(offer.deal(), old self, bench) and @remark(who) == :handshake
    } else {
      identical(@playground, old @playground)
        and @swaps == old @swaps
        and @remark(who) is :refusal(_, _)
    }
  }

  // Asking a price moves nothing. It's remembered, and whatever they said before is withdrawn.
  claim if succeeds and move is :ask_price(partner, gets) {
    identical(@playground, old @playground)
      and @purse() == old @purse()
      and @swaps == old @swaps
      and identical(@bench, having_remembered(old @bench, partner, gets))
      and @has_answered(partner, gets)
      and every other: Classmate { other == partner or @remark(other) == old @remark(other) }
  }

  // Shaking on a price takes nothing out of your album.
  claim if succeeds
      and move is :accept(offer)
      and old @remark(offer.partner) is :price(_)
      and old @proposal(offer.partner) == offer {
    every it: Sticker { @yours().has(it) or not (old @yours()).has(it) }
  }

  // At the fence you get a packet for just the three that you chose, and nobody's offer is
  // withdrawn.
  claim if succeeds and move is :trade_at_fence(gives) {
    @has_traded(FenceTrade { day: old @day, who: :you, gives }, old self)
      and @remarks == old @remarks
  }

  // Otherwise only the bell brings a trade. It's a classmate's, who gains by what they believed
  // then.
  claim if move is not :trade_at_fence(_) | :ring_bell { @fence_trades == old @fence_trades }
  claim if succeeds and move == :ring_bell { @fence_trades == old @trades_after_bell() }
  claim if move == :ring_bell and @fence_trades != old @fence_trades {
    @fence_trades.last() is some(trade)
      and trade.who is :classmate(who)
      and fence.is_willing(
        (old @bench).mind(who),
        old @playground.hand(trade.who),
        trade.gives,
        old @day,
      )
  }

  claim never uses Playground.give_to_infants except [Term.trade_at_fence]

  if @objection_to(move) is some(objection) { fail objection }
  match move {
    :buy_packet => @buy_packet()
    :open_packet => @open_packet(:you)
    :offer(offer) => @make_offer(offer)
    :accept(offer) => @shake_on(@on_their_terms(offer))
    :ask_price(partner, gets) => @ask_price(partner, gets)
    :trade_at_fence(gives) => @visit_fence(gives)
    :ring_bell => @end_day()
  }
}

// Just this deal has been made since `earlier`. It's on record, and by this bench's estimates each
// classmate in it has gained.
spec fn Term.has_swapped(self, deal: Deal, earlier: Term, bench: Bench) -> Bool {
  @playground.follows(deal, earlier.playground)
    and @playground.suits(bench, earlier.playground)
    and @swaps.last() is some(swap)
    and @swaps == earlier.swaps + [swap]
    and swap.deal == deal
    and swap.day == earlier.day
}

// Just this trade has been made since `earlier`. It's on record, though not as a swap. Every album
// is as it was, and so is every suspicion.
spec fn Term.has_traded(self, trade: FenceTrade, earlier: Term) -> Bool {
  (was, now) = (earlier.playground.hand(trade.who), @playground.hand(trade.who))
  now.follows(Bundle { stickers: trade.gives }, their_packet, was)
    and (every it: Sticker { now.has(it) == was.has(it) })
    and (every other: Collector {
      other == trade.who or @playground.hand(other) == earlier.playground.hand(other)
    })
    and @fence_trades == earlier.fence_trades + [trade]
    and @swaps == earlier.swaps
    and every who: Classmate {
      @bench.mind(who).suspicion == earlier.bench.mind(who).suspicion
    }
}

spec fn Term.trades_after_bell(self) -> [FenceTrade] {
  bid = fence.winning_bid(OnShow.of(@playground), @bench, @day, @fence_trades)
  if @is_packet_at_fence() and bid is some(trade) { @fence_trades + [trade] } else { @fence_trades }
}

spec fn Term.your_swaps(self) -> [Swap] { @swaps.filter(swap => swap.deal.asker == :you) }

spec fn having_seen(bench: Bench, offer: Offer) -> Bench {
  var shown = bench
  shown.show_yours(offer.partner, offer.gives.stickers)
  shown
}

fn having_remembered(bench: Bench, partner: Classmate, gets: Bundle) -> Bench {
  proved require bench.mind(partner).has_room_for(gets.stickers)

  var after = bench
  after.remember_request(partner, gets.stickers)
  after
}

// They've named a price for just these, which you can shake on, or said why there's none.
spec fn Term.has_answered(self, partner: Classmate, gets: Bundle) -> Bool {
  has_something = @yours().packets > 0
    or any it: Sticker { @yours().copies[it] >= 2 and not gets.stickers.has(it) }
  match @remark(partner) {
    :price(_) => @proposal(partner) is some(price)
      and price.gets == gets
      and @objection_to(:accept(price)) is none
    :nothing_to_pick => not has_something
    :not_enough => has_something
    else => false
  }
}

pub fn Offer.deal(self) -> Deal { Deal { partner: @partner, gives: @gives, gets: @gets } }

fn Term.buy_packet(edit self) {
  require @purse() >= packet_price
  proved require not @is_over and @turns_left > 0

  @turns_left -= 1
  @packets_bought += 1
  @playground.hand_out_packet(:you)
}

fn Term.open_packet(edit self, who: Collector) {
  proved require @playground.hand(who).packets > 0

  found = @playground.open_packet(who) catch _ { panic("there's no packet to open") }
  if who is :classmate(opener) { @bench.show(opener, found) }
  _ = @scoreboard.record(who, @playground.hand(who), @day)
}

fn Term.make_offer(edit self, offer: Offer) {
  proved require @turns_left > 0 and @is_well_formed(offer)
  spec expected = reaction(OnShow.of(old @playground), old @bench, offer.deal())
  claim never panics except [Mind.see]
  claim identical(@bench, expected.1)
  claim every who: Classmate {
    @remark(who) == if who == offer.partner { expected.0 } else { old @remark(who) }
  }

  claim if expected.0 == :handshake {
    @playground.follows(offer.deal(), old @playground)
  } else {
    identical(@playground, old @playground)
  }

  @turns_left -= 1
  tally(edit @times_asked, offer.gets)
  prove every it: Sticker { offer.gets.copies_of(it) <= max_bundle }
  remark = haggling.answer(OnShow.of(@playground), edit @bench, offer.deal())
  if remark == :handshake { @shake_on(offer.deal()) } else { @remarks[Int(offer.partner)] = remark }
}

// They dwell on what you asked for before they pick, so the price already has that in it.
fn Term.ask_price(edit self, partner: Classmate, gets: Bundle) {
  proved require @turns_left > 0 and @can_ask_for(partner, gets)
  claim never panics
  claim identical(@playground, old @playground)
  claim identical(@bench, having_remembered(old @bench, partner, gets))
  claim every who: Classmate {
    @remark(who)
      == if who == partner {
        haggling.quote(OnShow.of(@playground), @bench, partner, gets)
      } else {
        old @remark(who)
      }
  }

  @turns_left -= 1
  tally(edit @times_asked, gets)
  @bench.remember_request(partner, gets.stickers)
  @remarks[Int(partner)] = haggling.quote(OnShow.of(@playground), @bench, partner, gets)
}

fn tally(edit times: [Size; sticker_count], asked: Bundle) {
  proved require every it: Sticker { times[it] + asked.size() <= stickers.max_count }
  claim never panics
  claim every it: Sticker { times[it] == (old times)[it] + asked.copies_of(it) }

  for sticker in asked.stickers { times[sticker] += 1 }
}

fn Term.shake_on(edit self, deal: Deal) {
  proved require fits_the_mat(deal) and @playground.is_agreed(deal, @bench)
  proved require deal.asker == :you or not deal.waives_margin
  claim @has_swapped(deal, old self, old @bench)
  claim identical(@bench, having_watched(old @bench, deal))
  claim every who: Classmate {
    @remark(who) == if who == deal.partner { :handshake } else { old @remark(who) }
  }

  @swap(deal)
  @remarks[Int(deal.partner)] = :handshake
}

fn Term.swap(edit self, deal: Deal) {
  proved require fits_the_mat(deal) and @playground.is_agreed(deal, @bench)
  proved require deal.asker == :you or not deal.waives_margin
  claim @has_swapped(deal, old self, old @bench)
  claim identical(@bench, having_watched(old @bench, deal))

  @playground.swap(deal, @bench) catch _ { panic("the deal wasn't agreed") }
  watch_swap(edit @bench, deal)

  partner = Collector.classmate(deal.partner)
  _ = @scoreboard.record(partner, @playground.hand(partner), @day)
  pages = @scoreboard.record(deal.asker, @playground.hand(deal.asker), @day)
  @swaps.push(Swap { day: @day, deal, pages })
}

// Swaps are made in the open, so everyone sees what changes hands.
fn watch_swap(edit bench: Bench, deal: Deal) {
  claim bench.suspects_no_more_than(old bench)

  bench.show_everyone(deal.gives.stickers)
  if deal.asker == :you {
    for who in Classmate.all { bench.show_yours(who, deal.gets.stickers) }
  } else {
    bench.show_everyone(deal.gets.stickers)
  }
}

fn having_watched(bench: Bench, deal: Deal) -> Bench {
  var after = bench
  watch_swap(edit after, deal)
  after
}

fn Term.visit_fence(edit self, gives: [Sticker]) {
  proved require @turns_left > 0 and @is_packet_at_fence() and fence.can_pay(@yours(), gives, @day)

  @turns_left -= 1
  @trade_at_fence(FenceTrade { day: @day, who: :you, gives })
}

// The fence is in the open too, so everyone sees what the infants are given.
fn Term.trade_at_fence(edit self, trade: FenceTrade) {
  proved require @is_packet_at_fence() and trade.day == @day
  proved require fence.can_pay(@playground.hand(trade.who), trade.gives, @day)
  proved require if trade.who is :classmate(who) {
    @bench.mind(who)
      .accepts(@playground.hand(trade.who), Bundle { stickers: trade.gives }, their_packet)
  }

  claim @has_traded(trade, old self)
  claim identical(@bench, having_all_seen(old @bench, trade.gives))

  @playground.give_to_infants(trade.who, trade.gives)
  @playground.hand_out_packet(trade.who)
  @bench.show_everyone(trade.gives)
  @fence_trades.push(trade)
}

spec fn having_all_seen(bench: Bench, gives: [Sticker]) -> Bench {
  var after = bench
  after.show_everyone(gives)
  after
}

fn Term.end_day(edit self) {
  proved require not @is_over
  claim @is_over == (old @day == term_days)
  claim (@day, @turns_left)
    == if @is_over { (old @day, old @turns_left) } else { (old @day + 1, turns_a_recess) }
  claim @is_over or @yours() == old @yours()
  claim @yours().keeps_stickers_of(old @yours())
  claim @your_swaps() == old @your_swaps()
  claim @fence_trades == old @trades_after_bell()

  @offer_packet_to_class()
  @bench.gossip()
  @ride_the_bus()
  @bench.sleep()
  if @day == term_days { return @end_term() }

  @day += 1
  @turns_left = turns_a_recess
  classmates_buy_packets(edit @playground, @day)
  @begin_day()
}

fn Term.offer_packet_to_class(edit self) {
  claim @yours() == old @yours() and @swaps == old @swaps
  claim @fence_trades == old @trades_after_bell()

  if not @is_packet_at_fence() { return }
  trade = fence.winning_bid(OnShow.of(@playground), @bench, @day, @fence_trades) else return
  @trade_at_fence(trade)
}

fn Term.ride_the_bus(edit self) {
  claim @yours() == old @yours() and @your_swaps() == old @your_swaps()

  for who in Classmate.all { @swap_on_the_bus(who) }
}

// Each classmate sits beside a different one of the others each day.
fn Term.swap_on_the_bus(edit self, who: Classmate) {
  partner = who.neighbor(1 + @day % (classmate_count - 1))
  if haggling.best_swap(OnShow.of(@playground), @bench, who, partner) is some(deal) { @swap(deal) }
}

fn Term.begin_day(edit self) {
  claim @yours() == old @yours()

  for who in Classmate.all { @open_all_packets(:classmate(who)) }
  @gather_in_the_yard()
}

fn Term.gather_in_the_yard(edit self) {
  @remarks = morning_pitches(edit @bench, OnShow.of(@playground), @day)
}

fn morning_pitches(edit bench: Bench, shown: OnShow, day: Day) -> [Remark; classmate_count] {
  claim bench.suspects_no_more_than(old bench)

  var remarks = [Remark.nothing; classmate_count]
  for who in Classmate.all {
    look_through_piles(edit bench, shown, who, day)
    if haggling.pitch(shown, bench, who) is some(deal) { remarks[Int(who)] = :pitch(deal) }
  }

  remarks
}

fn classmates_buy_packets(edit playground: Playground, day: Day) {
  proved require playground.handed_out + classmate_count <= packets.packets_in_a_row
  claim never panics
  claim playground.handed_out == old playground.handed_out + 3
  claim playground.run == old playground.run and playground.opened == old playground.opened
  claim playground.hand(:you) == old playground.hand(:you)
  claim every who: Classmate {
    playground.hand(:classmate(who)).packets
      == old playground.hand(:classmate(who)).packets + if buys_packet_on(who, day) { 1 } else { 0 }
  }

  claim every who: Collector {
    playground.hand(who).copies == old playground.hand(who).copies
  }

  for who in Classmate.all {
    if buys_packet_on(who, day) { playground.hand_out_packet(:classmate(who)) }
  }
}

// Classmates get the same pocket money as you, which is three packets a week, on days of their own.
fn buys_packet_on(who: Classmate, day: Day) -> Bool {
  (day + Int(who)) % calendar.days_a_week is 0 | 2 | 4
}

claim every who: Classmate {
  every monday in [1, 6, 11] {
    [0, 1, 2, 3, 4].count(later => buys_packet_on(who, Day(monday + later))) * packet_price
      == calendar.weekly_pence
  }
}

fn look_through_piles(edit bench: Bench, shown: OnShow, who: Classmate, day: Day) {
  others = classmates.collectors.filter(it => it != :classmate(who))
  for glance in 0..who.piles {
    owner = others[(day + glance) % others.size]
    spares = shown.hand(owner).spares()
    if owner == :you { bench.show_yours(who, spares) } else { bench.show(who, spares) }
  }
}

fn Term.open_all_packets(edit self, who: Collector) {
  claim @playground.hand(who).packets == 0
  claim @yours().keeps_stickers_of(old @yours())
  claim every other: Collector {
    other == who or @playground.hand(other) == old @playground.hand(other)
  }

  for _ in 0..@playground.hand(who).packets { @open_packet(who) }
}

fn Term.end_term(edit self) {
  proved require @day == term_days
  claim @is_over
  claim @yours().keeps_stickers_of(old @yours())

  for who in classmates.collectors { @open_all_packets(who) }

  @is_over = true
}
