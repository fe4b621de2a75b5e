// The album's stickers, and the stickers that one collector holds.

pub const page_count = 5
pub const page_size = 6
pub const sticker_count = page_count * page_size

// Stickers are numbered in the album's order, so the first six are on page 0.
pub type Sticker = Int where 0 <= it < sticker_count
pub type Page = Int where 0 <= it < page_count

pub const all_stickers: List<Sticker> = List.filled_by(sticker_count, number => Sticker(number))
pub const all_pages: List<Page> = List.filled_by(page_count, number => Page(number))

pub fn page_of(sticker: Sticker) -> Page { sticker / page_size }

pub fn stickers_on(page: Page) -> List<Sticker> {
  List.filled_by(page_size, slot => Sticker(page * page_size + slot))
}

// One side of a swap: loose stickers, and packets that are still sealed.
pub data Bundle { stickers: List<Sticker> = [], packets: Size = 0 }

pub fn Bundle.size(self) -> Int { @stickers.size + @packets }

pub fn Bundle.copies_of(self, sticker: Sticker) -> Size { @stickers.count(it => it == sticker) }

pub fn Bundle.includes(self, other: Bundle) -> Bool {
  claim result
    == (other.packets <= @packets and every it: Sticker { other.copies_of(it) <= @copies_of(it) })

  other.packets <= @packets and other.stickers.all(it => other.copies_of(it) <= @copies_of(it))
}

// No term comes near this limit, as Term.play proves. It shows that no valuation can overflow.
pub const max_count = 10_000

pub type Count = Int where 0 <= it <= max_count

// All that one collector holds. The first copy of a sticker is in the album, and the rest are
// spares.
pub data Hand { copies: [Count; sticker_count] = [0; sticker_count], packets: Count = 0 }

pub fn Hand.has(self, sticker: Sticker) -> Bool { @copies[sticker] > 0 }

pub fn Hand.spares_of(self, sticker: Sticker) -> Size { max(@copies[sticker] - 1, 0) }

pub fn Hand.spares(self) -> List<Sticker> { all_stickers.filter(it => @spares_of(it) > 0) }

pub fn Hand.missing(self) -> List<Sticker> { all_stickers.filter(it => not @has(it)) }

pub fn Hand.filled_on(self, page: Page) -> Size {
  first = page * page_size
  @copies[first..first + page_size].count(copies => copies > 0)
}

pub fn Hand.has_finished(self, page: Page) -> Bool {
  claim result == (every sticker: Sticker {
    if page_of(sticker) == page { @has(sticker) }
  })

  @filled_on(page) == page_size
}

// A finished page is glued down. Until then, a sticker can be peeled out of the album and swapped.
pub fn Hand.loose_copies(self, sticker: Sticker) -> Size {
  claim result == @copies[sticker] - if @has_finished(page_of(sticker)) { 1 } else { 0 }

  if @has_finished(page_of(sticker)) { @spares_of(sticker) } else { @copies[sticker] }
}

pub fn Hand.can_give(self, bundle: Bundle) -> Bool {
  claim result
    == (bundle.packets <= @packets
      and every sticker: Sticker { bundle.copies_of(sticker) <= @loose_copies(sticker) })

  bundle.packets <= @packets
    and bundle.stickers.all(it => bundle.copies_of(it) <= @loose_copies(it))
}

// Giving this would leave the album as it is.
pub fn Hand.can_spare(self, bundle: Bundle) -> Bool {
  claim result
    == (bundle.packets <= @packets and every it: Sticker {
      bundle.copies_of(it) == 0 or bundle.copies_of(it) < @copies[it]
    })

  bundle.packets <= @packets and bundle.stickers.all(it => bundle.copies_of(it) <= @spares_of(it))
}

pub spec fn Hand.has_room_for(self, bundle: Bundle) -> Bool {
  @packets + bundle.packets <= max_count
    and every it: Sticker { @copies[it] + bundle.copies_of(it) <= max_count }
}

// Any modest hand has room for any modest bundle.
pub spec fn Hand.is_modest(self) -> Bool {
  @packets <= max_count / 2 and every it: Sticker { @copies[it] <= max_count / 2 }
}

pub spec fn Bundle.is_modest(self) -> Bool {
  @packets <= max_count / 2 and every it: Sticker { @copies_of(it) <= max_count / 2 }
}

pub fn Hand.add(edit self, bundle: Bundle) {
  proved require @has_room_for(bundle)
  claim never panics
  claim @packets == old @packets + bundle.packets
  claim every it: Sticker { @copies[it] == (old @copies)[it] + bundle.copies_of(it) }

  @packets += bundle.packets
  for at, sticker in bundle.stickers {
    invariant every it: Sticker {
      @copies[it] == (old @copies)[it] + bundle.stickers[..at].count(done => done == it)
    }

    @copies[sticker] += 1
  }
}

// What this hand would be after a swap.
pub fn Hand.after(self, gives: Bundle, gets: Bundle) -> Hand {
  require @can_give(gives)
  proved require @has_room_for(gets)
  claim never panics
  claim result.follows(gives, gets, self)

  var hand = Hand { ..self, packets: @packets - gives.packets }
  for at, sticker in gives.stickers {
    invariant every it: Sticker {
      hand.copies[it] == @copies[it] - gives.stickers[..at].count(done => done == it)
    }

    hand.copies[sticker] -= 1
  }

  hand.add(gets)
  hand
}

// This is the `earlier` hand, less what it gave and plus what it got.
pub spec fn Hand.follows(self, gives: Bundle, gets: Bundle, earlier: Hand) -> Bool {
  @packets == earlier.packets - gives.packets + gets.packets and every it: Sticker {
    @copies[it] == earlier.copies[it] - gives.copies_of(it) + gets.copies_of(it)
  }
}

pub spec fn Hand.keeps_stickers_of(self, earlier: Hand) -> Bool {
  every it: Sticker { @copies[it] >= earlier.copies[it] }
}
