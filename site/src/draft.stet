// Who you're talking to, and the offer that you're putting together.
import ./game
import ./rules/classmates { Classmate }
import ./rules/haggling { max_bundle }
import ./rules/pile { Pile }
import ./rules/stickers { Bundle, Sticker }
import ./rules/term { Offer }

pub type Side = give | get

pub var partner = Classmate.priya
var to_give = Bundle {}
var to_get = Bundle {}

pub live theirs = game.term.playground.hand(:classmate(@partner))
pub live your_pile = Pile.of(game.term.yours(), @theirs)
pub live their_pile = Pile.of(@theirs, game.term.yours())

// Opening a packet can take things off the table, so only what's still there counts as chosen.
pub live offer = Offer {
  partner: @partner,
  gives: pile.still_there(@to_give, game.term.yours(), @theirs),
  gets: pile.still_there(@to_get, @theirs, game.term.yours()),
}

pub live move = game.term.move_to_put(@offer)

pub fn chosen(side: Side) -> Bundle {
  if side == :give { @offer.gives } else { @offer.gets }
}

pub fn is_full(side: Side) -> Bool { chosen(side).size() >= max_bundle }

fn clear() { (@to_give, @to_get) = (Bundle {}, Bundle {}) }

task clear_on_fresh_start {
  restart on game.fresh_start

  clear()
}

// Lets go of what has left the table, so that it isn't chosen again if another turns up.
pub fn tidy() { (@to_give, @to_get) = (@offer.gives, @offer.gets) }

pub fn talk_to(who: Classmate) {
  if who != @partner { clear() }
  @partner = who
}

// Choosing a sticker on one side takes it off the other, since swapping it for itself is no swap.
pub fn toggle(side: Side, sticker: Sticker) {
  was_chosen = chosen(side).stickers.has(sticker)
  var next = copy @offer
  next.gives.stickers.retain(it => it != sticker)
  next.gets.stickers.retain(it => it != sticker)
  if not was_chosen {
    if side == :give { next.gives.stickers.push(sticker) } else { next.gets.stickers.push(sticker) }
  }

  (@to_give, @to_get) = (next.gives, next.gets)
}

pub fn can_add_copy(sticker: Sticker) -> Bool {
  not is_full(:give)
    and @offer.gives.copies_of(sticker) < pile.most_to_give(game.term.yours(), @theirs, sticker)
}

// Copies of one creature stay together, so that the offer is easy to read.
pub fn add_copy(sticker: Sticker) {
  if not can_add_copy(sticker) { return }
  at = @offer.gives.stickers.find(sticker) else return toggle(:give, sticker)
  tidy()
  @to_give.stickers.insert(at, sticker)
}

pub fn take_back_copy(sticker: Sticker) {
  at = @offer.gives.stickers.find(sticker) else return
  tidy()
  _ = @to_give.stickers.remove(at)
}

pub fn set_packets(count: Size) { @to_give = Bundle { ..@offer.gives, packets: count } }

// A refused offer stays on the table, so that it can be improved, and so does what you've priced.
pub fn send() {
  if game.play(@move) and game.term.remark(@partner) is :handshake { clear() }
}

pub fn accept(proposal: Offer) {
  if game.play(:accept(proposal)) { clear() }
}

// Goes to someone who could part with this sticker, and asks for it. Doing it again goes to the
// next.
pub fn seek(sticker: Sticker) {
  holders = pile.holders(game.term.playground, sticker)
  is_repeat = @offer.gets.stickers.has(sticker)
  next = if is_repeat and holders.find(@partner) is some(at) { (at + 1) % holders.size } else { 0 }
  talk_to(holders.get(next) else return)
  @to_get = Bundle { stickers: [sticker] }
}
