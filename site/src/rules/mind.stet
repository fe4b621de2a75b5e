// What a classmate believes, and so what stickers are worth to them. A mind never learns the true
// rarities or sees your album. It has only what it has seen going round, and what you've asked for.
import ./classmates { Classmate }
import ./stickers { Bundle, Count, Hand, Page, Sticker, all_stickers, page_of, sticker_count }

// Being refused, or asking a price, adds this much suspicion, shared among the stickers asked for.
pub const suspicion_per_ask = 12

// Any less than this is too faint to act on or pass on.
const least_hunch = 5

// Worth is measured in tenths of a penny. This is the rate for a sticker of average rarity.
const average_rate = 80
const lowest_rate = 30
const highest_rate = 300

// No hand is worth this much to anyone, so sums of worth can't overflow.
pub const most_worth = 1_000_000_000_000

// A mind starts as if it had seen each sticker this often, so that one sighting doesn't sway it.
const assumed_sightings = 3

pub type Mind {
  pub readonly owner: Classmate,
  pub readonly sightings: [Size; sticker_count] = [0; sticker_count],
  total_sightings: Size = 0,
  pub readonly suspicion: [Count; sticker_count] = [0; sticker_count],
}

pub fn Mind.new(owner: Classmate) -> Mind { Mind { owner } }

pub fn Mind.see(edit self, stickers: [Sticker]) {
  claim @suspicion == old @suspicion

  for sticker in stickers { @sightings[sticker] += 1 }
  @total_sightings += stickers.size
}

// You've been seen holding these, so you can't be desperate for them.
pub fn Mind.see_you_with(edit self, stickers: [Sticker]) {
  claim every it: Sticker {
    @suspicion[it] == if stickers.has(it) { 0 } else { (old @suspicion)[it] }
  }

  @see(stickers)
  for sticker in stickers { @suspicion[sticker] = 0 }
}

pub spec fn Mind.has_room_for(self, request: [Sticker]) -> Bool {
  every it: Sticker {
    @suspicion[it] + suspicion_per_ask * request.size <= stickers.max_count
  }
}

pub fn Mind.remember_request(edit self, stickers: [Sticker]) {
  proved require @has_room_for(stickers)
  claim never panics
  claim every it: Sticker {
    @suspicion[it]
      <= (old @suspicion)[it] + suspicion_per_ask * stickers.count(asked => asked == it)
  }

  for at, sticker in stickers {
    invariant every it: Sticker {
      @suspicion[it]
        <= (old @suspicion)[it] + suspicion_per_ask * stickers[..at].count(asked => asked == it)
    }

    @suspicion[sticker] += suspicion_per_ask / stickers.size
  }
}

// A rumor doesn't add to what's already suspected, or it would grow each time that it went round.
pub fn Mind.hear_rumor(edit self, sticker: Sticker, strength: Count) {
  @suspicion[sticker] = max(@suspicion[sticker], strength)
}

pub fn Mind.sleep(edit self) {
  claim every it: Sticker { @suspicion[it] <= (old @suspicion)[it] }

  for edit suspicion in @suspicion { suspicion = suspicion * @owner.memory / 100 }
}

// The sticker that they think you're most desperate for.
pub fn Mind.hunch(self) -> Sticker? {
  strongest = try all_stickers.max_by(it => @suspicion[it])
  if @suspicion[strongest] >= least_hunch { strongest } else { none }
}

// The less often a sticker has been seen, the rarer they take it to be.
pub fn Mind.going_rate(self, sticker: Sticker) -> Int {
  claim lowest_rate <= result <= highest_rate

  all_seen = @total_sightings + assumed_sightings * sticker_count
  this_seen = @sightings[sticker] + assumed_sightings
  (average_rate * all_seen / (sticker_count * this_seen)).clamp(lowest_rate, highest_rate)
}

// Each sticker on a page matters more than the one before it.
table progress_worth(filled: Size) -> Int {
  0..=2 => 0
  3     => 30
  4     => 90
  5     => 200
  else  => 500
}

fn Mind.page_worth(self, page: Page, filled: Size) -> Int {
  progress_worth(filled) * if page == @owner.favorite { 2 } else { 1 }
}

fn Mind.stuck_worth(self, sticker: Sticker, copies: Count) -> Int {
  if copies == 0 { return 0 }
  2 * @going_rate(sticker) + if page_of(sticker) == @owner.favorite { 120 } else { 40 }
}

// A second spare is harder to get rid of than the first. Every copy of something that you seem to
// need is worth extra, since you might be made to pay for it.
fn Mind.trading_worth(self, sticker: Sticker, copies: Count) -> Int {
  rate = @going_rate(sticker)
  spares = if copies < 2 { 0 } else { rate + (copies - 2) * (rate / 3) }
  spares + copies * @suspicion[sticker] * @owner.greed
}

pub fn Mind.album_worth(self, hand: Hand) -> Int {
  all_stickers.sum(it => @stuck_worth(it, hand.copies[it]))
    + stickers.all_pages.sum(page => @page_worth(page, hand.filled_on(page)))
}

pub fn Mind.stock_worth(self, hand: Hand) -> Int {
  all_stickers.sum(it => @trading_worth(it, hand.copies[it])) + hand.packets * @owner.packet
}

pub fn Mind.worth(self, hand: Hand) -> Int {
  claim never panics
  claim 0 <= result <= most_worth

  @album_worth(hand) + @stock_worth(hand)
}

pub fn Mind.gain(self, hand: Hand, gives: Bundle, gets: Bundle) -> Int {
  require hand.can_give(gives)
  proved require hand.has_room_for(gets)

  @worth(hand.after(gives, gets)) - @worth(hand)
}

pub fn Mind.accepts(self, hand: Hand, gives: Bundle, gets: Bundle) -> Bool {
  proved require hand.has_room_for(gets)
  claim if result {
    hand.can_give(gives) and @prefers(hand.after(gives, gets), hand)
  }

  // Nor is a deal that's good enough ever turned down.
  claim result
    == (hand.can_give(gives) and @worth(hand.after(gives, gets)) >= @worth(hand) + @owner.margin)

  hand.can_give(gives) and @gain(hand, gives, gets) >= @owner.margin
}

pub fn Mind.gains_anything(self, hand: Hand, gives: Bundle, gets: Bundle) -> Bool {
  proved require hand.has_room_for(gets)
  claim result == (hand.can_give(gives) and @prefers(hand.after(gives, gets), hand))

  hand.can_give(gives) and @gain(hand, gives, gets) > 0
}

// By this mind's estimate, the album or the trading stock is better, and by more than the other is
// worse.
pub spec fn Mind.prefers(self, new_hand: Hand, old_hand: Hand) -> Bool {
  album_gain = @album_worth(new_hand) - @album_worth(old_hand)
  stock_gain = @stock_worth(new_hand) - @stock_worth(old_hand)
  (album_gain > 0 or stock_gain > 0) and album_gain + stock_gain > 0
}

// However strange their beliefs have become, nobody can be talked into giving stickers away.
pub proof fn nothing_is_given_away(mind: Mind, hand: Hand, gives: Bundle) {
  claim not mind.accepts(hand, gives, Bundle {}) and not mind.gains_anything(hand, gives, Bundle {})

  if hand.can_give(gives) {
    less_is_never_better(mind, hand.after(gives, Bundle {}), hand)
  }
}

pub proof fn less_is_never_better(mind: Mind, less: Hand, more: Hand) {
  require less.packets <= more.packets
  require every it: Sticker { less.copies[it] <= more.copies[it] }
  claim mind.worth(less) <= mind.worth(more)

  prove every it: Sticker {
    mind.stuck_worth(it, less.copies[it]) <= mind.stuck_worth(it, more.copies[it])
  }

  prove every it: Sticker {
    mind.trading_worth(it, less.copies[it]) <= mind.trading_worth(it, more.copies[it])
  }

  prove every page: Page { less.filled_on(page) <= more.filled_on(page) }
  prove every page: Page {
    mind.page_worth(page, less.filled_on(page)) <= mind.page_worth(page, more.filled_on(page))
  }

  prove mind.album_worth(less) <= mind.album_worth(more)
  prove mind.stock_worth(less) <= mind.stock_worth(more)
}
