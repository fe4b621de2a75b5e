// Simple players, with which tests play whole terms.
import ./classmates { Classmate }
import ./fence
import ./haggling { max_bundle }
import ./packets { TermNumber }
import ./playground { Deal }
import ./stickers { Bundle, all_stickers, page_of }
import ./term { Move, Offer, Term, replay }

pub type Style =
  | ripper   // Opens packets, and never swaps.
  | nagger   // Keeps offering any one spare for a missing sticker, and never pays more.
  | swapper  // Offers what the partner needs, takes counteroffers, and trades at any fence.
  | bundler  // Reads minds, to make swaps of many sizes. It keeps a packet sealed for them.
  | pricer   // Asks the price of what's missing, shakes on it, and trades at any fence.

pub const three_packets: List<Move> = [:open_packet, :open_packet, :open_packet]

// The first Monday, with your three starting packets open. In term 132 your spares are then
// Clampire (0), Snorkeel (1), two Bubblub (3), Quadropus (5) and Pearrot (21).
pub fn after_opening(number: TermNumber, has_fence: Bool = true) -> Term {
  replay(number, three_packets, has_fence: has_fence)
}

// The moves of a whole term.
pub fn moves_of(style: Style, number: TermNumber, has_fence: Bool = true) -> List<Move> {
  var term = Term(number, has_fence: has_fence), moves = List<Move>()
  while not term.is_over {
    move = next_move(style, term)
    term.play(move) catch _ { panic("the player made an illegal move") }
    moves.push(move)
  }

  moves
}

fn next_move(style: Style, term: Term) -> Move {
  spares = fence.spares_wanted(term.yours(), term.day)
  to_fence = Move.trade_at_fence(spares[..min(spares.size, 3)])
  if style is :swapper | :pricer and term.objection_to(to_fence) is none { return to_fence }
  if style == :bundler { return bundlers_move(term) }
  if term.objection_to(:open_packet) is none { return :open_packet }
  if term.objection_to(:buy_packet) is none { return :buy_packet }
  if style is :swapper | :pricer and useful_proposal(term) is some(offer) { return :accept(offer) }
  if style == :ripper or term.turns_left == 0 { return :ring_bell }
  offers = offers_for_missing(style, term)
  if offers.is_empty() { return :ring_bell }
  offer = offers[(term.day + term.turns_left) % min(offers.size, 4)]
  if style == :pricer { :ask_price(offer.partner, offer.gets) } else { :offer(offer) }
}

fn useful_proposal(term: Term) -> Offer? {
  Classmate.all
    .filter_map(who => term.proposal(who))
    .first_where(offer => offer.gets.stickers.any(it => not term.yours().has(it)))
}

// Offers for spares come first, and then those for the fullest pages.
fn offers_for_missing(style: Style, term: Term) -> List<Offer> {
  var offers = List<Offer>()
  for wanted in term.yours().missing() {
    for partner in Classmate.all {
      offer = Offer {
        partner,
        gives: payment(style, term, partner),
        gets: Bundle { stickers: [wanted] },
      }

      if term.is_well_formed(offer) { offers.push(offer) }
    }
  }

  offers.sorted_by(offer => {
    wanted = offer.gets.stickers[0]
    theirs = term.playground.hand(:classmate(offer.partner))
    (theirs.spares_of(wanted) == 0, -term.yours().filled_on(page_of(wanted)))
  })
}

fn payment(style: Style, term: Term, partner: Classmate) -> Bundle {
  theirs = term.playground.hand(:classmate(partner))
  var spares = term.yours().spares()
  if style == :swapper { spares.sort_by(it => theirs.has(it)) }
  spares.truncate(if style == :swapper { 2 } else { 1 })
  Bundle { stickers: spares }
}

fn bundlers_move(term: Term) -> Move {
  if term.yours().packets > 1 { return :open_packet }
  if term.objection_to(:buy_packet) is none { return :buy_packet }
  made = term.swaps.filter(it => it.deal.asker == :you).map(it => sizes_of(it.deal))
  offer = bundles(term)
      .filter(it => term.objection_to(:offer(it)) is none)
      .filter(it => term.playground.is_agreed(it.deal(), term.bench))
      .min_by(it => (made.count(sizes => sizes == sizes_of(it.deal())), -it.gets.size()))
    else return :ring_bell
  :offer(offer)
}

pub fn sizes_of(deal: Deal) -> (Int, Int) { (deal.gives.size(), deal.gets.size()) }

// An offer of each size to each classmate, of what they need for what they can spare.
fn bundles(term: Term) -> List<Offer> {
  var offers = List<Offer>()
  for partner in Classmate.all {
    theirs = term.playground.hand(:classmate(partner))
    yours = all_stickers.filter(it => term.yours().loose_copies(it) > 0 and not theirs.has(it))
    spares = theirs.spares()
    for packets in 0..=term.yours().packets {
      for given in 0..=min(yours.size, max_bundle) {
        for got in 1..=min(spares.size, max_bundle) {
          gives = Bundle { stickers: yours[..given], packets }
          offers.push(Offer { partner, gives, gets: Bundle { stickers: spares[..got] } })
        }
      }
    }
  }

  offers
}
