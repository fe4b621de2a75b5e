import ./stickers { hand_of }

// Gives a collector a packet, and opens it.
fn pull(edit playground: Playground, who: Collector) -> List<Sticker> {
  playground.hand_out_packet(who)
  playground.open_packet(who)
}

test "a packet can be opened once" {
  var playground = Playground(1)
  found = pull(edit playground, :you)
  expect playground.hand(:you) == hand_of(found)
  expect playground.open_packet(:you) fails NoPacket {}
}

test "your packets are the same, whatever you've swapped and the others have opened" (
  term: TermNumber,
) {
  var quiet = Playground(term), busy = Playground(term)
  for _ in 0..4 {
    expect pull(edit quiet, :you) == pull(edit busy, :you)
    theirs = pull(edit busy, :classmate(:otto))
    busy.hand_out_packet(:you)
    deal = Deal {
      partner: :otto,
      gives: Bundle { packets: 1 },
      gets: Bundle { stickers: [theirs[0]] },
    }

    busy.swap(deal, Bench()) catch NoDeal(_) {}
  }
}

test "Otto swaps a sticker for a sealed packet, but won't give one away" {
  var playground = Playground(1)
  wanted = Bundle { stickers: [pull(edit playground, :classmate(:otto))[0]] }
  playground.hand_out_packet(:you)
  expect playground.swap(
    Deal { partner: :otto, gives: Bundle {}, gets: wanted },
    Bench(),
  ) fails NoDeal {}
  playground.swap(Deal { partner: :otto, gives: Bundle { packets: 1 }, gets: wanted }, Bench())
  expect playground.hand(:you) == hand_of(wanted.stickers)
  expect playground.hand(:classmate(:otto)).packets == 1
}

test "nobody can give what they don't have, or swap with themselves" {
  var playground = Playground(1)
  packet = Bundle { packets: 1 }
  expect not playground.is_agreed(Deal { partner: :otto, gives: packet, gets: Bundle {} }, Bench())
  playground.hand_out_packet(:classmate(:otto))
  alone = Deal { asker: :classmate(:otto), partner: :otto, gives: packet, gets: Bundle {} }
  expect not playground.is_agreed(alone, Bench())
}

test "Otto won't swap a creature for itself, even with a packet thrown in" {
  var playground = Playground(1)
  for _ in 0..4 {
    for who in [Collector.you, :classmate(:otto)] { _ = pull(edit playground, who) }
  }

  playground.hand_out_packet(:you)
  otto = playground.hand(:classmate(:otto))
  shared = playground.hand(:you).spares().first_where(it => otto.has(it)) else panic("none shared")
  gets = Bundle { stickers: [shared] }
  expect playground.is_agreed(Deal { partner: :otto, gives: Bundle { packets: 1 }, gets }, Bench())
  both_ways = Deal { partner: :otto, gives: Bundle { stickers: [shared], packets: 1 }, gets }
  expect playground.swap(both_ways, Bench()) fails NoDeal {}
}
