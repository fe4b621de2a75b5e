// One school term, from the first packet to the last bell. A term is its number, whether it has the
// fence, and your moves. Everything else follows from those.
//
// This file has the moves, what's always true of a term, and `play`, which makes a move. Each part
// in term/ has one subject: first its code, and then the helpers that only claims use.
import json { Json }
import ./bench { Bench }
import ./calendar { Day, pocket_money_by, term_days, turns_a_recess }
import ./classmates { Classmate, Collector, classmate_count, collector_count }
import ./fence { FenceTrade, Obstacle, spares_a_packet, their_packet }
import ./haggling { Remark, fits_the_mat, max_bundle }
import ./mind { Mind, suspicion_per_ask }
import ./on_show { OnShow }
import ./packets { PacketId, PrintRun, TermNumber, packet_pence }
import ./playground { Deal, Playground }
import ./scoreboard { Scoreboard }
import ./stickers { Bundle, Hand, Page, Sticker, sticker_count }

part term/shopping, term/offers, term/prices, term/proposals, term/swaps, term/fence_trades
part term/night, term/secrets

pub data Offer { partner: Classmate, gives: Bundle, gets: Bundle }

pub type Move =
  | buy_packet
  | open_packet
  | offer(Offer)
  | accept(Offer)  // Takes a classmate up on their proposal, which costs no time.
  | ask_price(partner: Classmate, gets: Bundle)
  | trade_at_fence(List<Sticker>)
  | ring_bell

pub Move is Json

pub type IllegalMove =
  | term_is_over
  | no_time
  | no_money
  | no_packet
  | bad_offer
  | proposal_not_met
  | nothing_at_fence
  | wrong_spares

pub type Term {
  pub readonly playground: Playground,
  pub readonly has_fence: Bool,
  pub readonly bench: Bench = Bench(),
  pub readonly scoreboard: Scoreboard = Scoreboard(),
  pub readonly day: Day = 1,
  pub readonly is_over: Bool = false,
  pub readonly turns_left: Size = turns_a_recess,
  pub readonly packets_bought: Size = 0,
  pub readonly swaps: List<Swap> = [],
  pub readonly fence_trades: List<FenceTrade> = [],
  pub readonly times_asked: [Size; sticker_count] = [0; sticker_count],
  remarks: [Remark; classmate_count] = [Remark.nothing; classmate_count],
}
  // Only the bell moves the calendar on, and no recess is longer than any other.
  claim every method except [play, end_day] { @day == old @day }
  claim @turns_left <= turns_a_recess
  // You never spend money that you haven't been given yet.
  claim @packets_bought * packet_pence <= pocket_money_by(@day)
  // You've had a packet for each that you paid for, besides those you started with or traded for.
  claim @playground.hand(:you).packets + @playground.opened_by(:you)
    == starting_packets
      + @packets_bought
      + @swaps.sum(packets_swapped_in)
      + fence.packets_had(@fence_trades, :you)
  // No packet is free. Between them, the five classmates buy three a day.
  claim @playground.handed_out
    == collector_count * starting_packets + @packets_bought + 3 * @day + @fence_trades.size
  // Nobody goes home for the holidays with a packet still sealed.
  claim if @is_over {
    every who: Collector { @playground.hand(who).packets == 0 }
  }
  // Each side of a swap has one to four things, whoever thought of it.
  claim every swap in @swaps { fits_the_mat(swap.deal) }
  claim every who: Classmate {
    if @remarks[Int(who)].deal() is some(deal) {
      deal.asker == :you and deal.partner == who and fits_the_mat(deal)
    }
  }
  // A margin is waived only for a price that you asked for.
  claim every who: Classmate {
    if @remarks[Int(who)].deal() is some(deal) and deal.waives_margin {
      @remarks[Int(who)] is :price(_)
    }
  }
  claim every swap in @swaps { swap.deal.asker == :you or not swap.deal.waives_margin }
  // Nobody suspects more than your asking has given away, so never a gap that you've kept quiet.
  claim every who: Classmate {
    every it: Sticker {
      @bench.mind(who).suspicion[it] <= suspicion_per_ask * @times_asked[it]
    }
  }
  // Each turn asks for four stickers at most. This isn't a limit that a player meets. It lets the
  // proofs show that neither the tally nor a suspicion can outgrow stickers.max_count.
  claim every it: Sticker {
    @times_asked[it] <= max_bundle * (turns_a_recess * @day - @turns_left)
  }
  // A term has the fence throughout, or never has a trade there.
  claim every method { @has_fence == old @has_fence }
  claim @has_fence or @fence_trades.is_empty()
  // The infants give at most one packet a day, and only for three creatures from that day's page.
  claim every later in 0..@fence_trades.size {
    every earlier in 0..later { @fence_trades[earlier].day < @fence_trades[later].day }
  }
  claim every trade in @fence_trades {
    trade.day <= @day and fence.are_wanted(trade.gives, trade.day)
  }
  // So there are no more trades than days. It's said here for the proofs, which need it to show
  // that the packets handed out never pass packets.packets_in_a_row.
  claim if @fence_trades.last() is some(trade) { @fence_trades.size <= trade.day }
  // The infants have just what those trades gave them.
  claim every it: Sticker {
    @playground.infants.copies[it]
      == @fence_trades.sum(trade => trade.gives.count(given => given == it))
  }
  // The pages that score are just those that are finished.
  claim every who: Collector {
    every page: Page {
      (@scoreboard.day_finished(who, page) is not none) == @playground.hand(who).has_finished(page)
    }
  }
  // A page scores by the day on which it's finished, and that never changes.
  claim every method { @scoreboard.adds_to(old @scoreboard, old @day, @day) }

// Every term that a player starts has the fence. Only a save from before there was one lacks it.
pub fn Term.new(number: TermNumber, has_fence: Bool = true) -> Term {
  claim never panics except [Mind.see]
  claim result.day == 1 and result.turns_left == turns_a_recess and not result.is_over
  claim result.packets_bought == 0 and result.swaps.is_empty()
  claim result.has_fence == has_fence and result.fence_trades.is_empty()
  claim result.yours() == Hand { packets: starting_packets }
  claim result.playground.run == PrintRun(number)

  var playground = with_starting_packets(number)
  classmates_buy_packets(edit playground, 1)
  var term = Term { playground, has_fence }
  term.begin_day()
  term
}

// A move that isn't legal is skipped, so no saved game can reach a state that play couldn't.
pub fn replay(number: TermNumber, moves: [Move], has_fence: Bool = true) -> Term {
  // A save is replayed on every visit, so whatever is in it, it has to open. Mind.see only counts
  // sightings, of which it has room for 2^56.
  claim never panics except [Mind.see]
  claim terminates
  claim result.playground.run == PrintRun(number) and result.has_fence == has_fence

  var term = Term(number, has_fence: has_fence)
  for move in moves {
    term.play(move) catch _ {}
  }

  term
}

pub fn Term.yours(self) -> read Hand { @playground.hand(:you) }

pub fn Term.objection_to(self, move: Move) -> IllegalMove? {
  claim (result is none)
    == (not @is_over and match move {
      :buy_packet =>
        @turns_left > 0 and (@packets_bought + 1) * packet_pence <= pocket_money_by(@day)
      :open_packet => @yours().packets > 0
      :offer(offer) => @turns_left > 0 and @is_well_formed(offer)
      :accept(offer) => @meets_proposal(offer)
      :ask_price(partner, gets) => @turns_left > 0 and @can_ask_for(partner, gets)
      :trade_at_fence(gives) =>
        @turns_left > 0 and @is_packet_at_fence() and fence.can_pay(@yours(), gives, @day)
      :ring_bell => true
    })

  if @is_over { return :term_is_over }
  match move {
    :buy_packet | :offer(_) | :ask_price(_, _) | :trade_at_fence(_) if @turns_left == 0 => :no_time
    :buy_packet if @purse() < packet_pence => :no_money
    :open_packet if @yours().packets == 0 => :no_packet
    :offer(offer) if not @is_well_formed(offer) => :bad_offer
    :accept(offer) if not @meets_proposal(offer) => :proposal_not_met
    :ask_price(partner, gets) if not @can_ask_for(partner, gets) => :bad_offer
    :trade_at_fence(_) if not @is_packet_at_fence() => :nothing_at_fence
    :trade_at_fence(gives) if not fence.can_pay(@yours(), gives, @day) => :wrong_spares
    else => none
  }
}

pub fn Term.play(edit self, move: Move) {
  claim never panics except [Mind.see]
  claim fails == (old @objection_to(move) is not none)
  claim if fails { identical(self, old self) }

  // What each move does. These are spelled out in the move's own part.
  claim if succeeds and move == :buy_packet { @has_bought_packet(old self) }
  claim if succeeds and move == :open_packet { @has_opened_packet(old self) }
  claim if succeeds and move is :offer(offer) { @has_made_offer(offer, old self) }
  claim if succeeds and move is :accept(offer) { @has_accepted(offer, old self) }
  claim if succeeds and move is :ask_price(who, gets) { @has_asked_price(who, gets, old self) }
  claim if succeeds and move is :trade_at_fence(gives) { @has_visited_fence(gives, old self) }
  claim if succeeds and move == :ring_bell { @has_rung_bell(old self) }

  // An offer, a price, a purchase or the fence takes a turn, and only the bell brings a new day.
  claim if succeeds {
    (@day, @turns_left) == match move {
      :buy_packet | :offer(_) | :ask_price(_, _) | :trade_at_fence(_) =>
        (old @day, old @turns_left - 1)
      :ring_bell if old @day < term_days => (old @day + 1, turns_a_recess)
      else => (old @day, old @turns_left)
    }
  }

  claim if succeeds { @is_over == (move == :ring_bell and old @day == term_days) }

  // No other move spends your money, counts as asking for a sticker, or brings a trade.
  claim if move != :buy_packet { @packets_bought == old @packets_bought }
  claim if move is not :offer(_) | :ask_price(_, _) { @times_asked == old @times_asked }
  claim if move is not :trade_at_fence(_) | :ring_bell { @fence_trades == old @fence_trades }

  // Nobody changes the odds, looks up a rarity, or looks into a packet before it's opened.
  claim @playground.run == old @playground.run
  claim never uses PrintRun.rarity
  claim never uses PrintRun.packet except [Playground.open_packet]
  claim if move is not :open_packet | :ring_bell { PrintRun.packet never called }

  // Every swap, even on the bus, goes through Term.swap, which asks the bench as it then stands.
  // Every trade at the fence goes through Term.trade_at_fence in the same way.
  claim never uses Playground.swap except [Term.swap]
  claim never uses Playground.give_to_infants except [Term.trade_at_fence]

  if @objection_to(move) is some(objection) { fail objection }
  match move {
    :buy_packet => @buy_packet()
    :open_packet => @open_packet(:you)
    :offer(offer) => @make_offer(offer)
    :accept(offer) => @shake_on(@on_their_terms(offer))
    :ask_price(partner, gets) => @ask_price(partner, gets)
    :trade_at_fence(gives) => @visit_fence(gives)
    :ring_bell => @end_day()
  }
}
