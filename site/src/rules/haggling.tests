import ./classmates { collectors }
import ./packets { TermNumber }
import ./playground { Playground }

// A playground where everyone has opened four packets.
fn opened(term: TermNumber) -> Playground {
  var playground = Playground(term)
  for who in collectors {
    for _ in 0..4 {
      playground.hand_out_packet(who)
      _ = playground.open_packet(who) catch _ { panic("a packet was just handed out") }
    }
  }

  playground
}

test "a counteroffer adds one thing, and would be accepted" {
  var counters = 0
  for term in 1..=10 {
    playground = opened(TermNumber(term))
    gives = Bundle { stickers: [playground.hand(:you).spares()[0]] }
    for wanted in playground.hand(:classmate(:dex)).spares() {
      offer = Deal { partner: :dex, gives, gets: Bundle { stickers: [wanted] } }
      :refusal(_, some(counter)) = refuse(OnShow.of(playground), Bench(), offer) else continue
      expect counter.gets == offer.gets and counter.gives.size() == 2
      expect counter.gives.stickers[0] == gives.stickers[0]
      expect playground.is_agreed(counter, Bench())
      counters += 1
    }
  }

  expect counters > 10
}

test "a classmate pitches only what they suspect you need, and only for your spares" {
  var pitches = 0
  for term in 1..=20 {
    playground = opened(TermNumber(term))
    var bench = Bench()
    expect pitch(OnShow.of(playground), bench, :otto) is none
    wanted = playground.hand(:classmate(:otto)).spares()[0]
    bench.remember_request(:otto, [wanted])
    deal = pitch(OnShow.of(playground), bench, :otto) else continue
    expect deal.gets.stickers == [wanted] and playground.is_agreed(deal, bench)
    expect deal.gives.stickers.all(
      it => deal.gives.copies_of(it) <= playground.hand(:you).spares_of(it)
    )
    pitches += 1
  }

  expect pitches > 10
}

test "Dex gets hold of a sticker that he already has, once he thinks you're desperate for it" {
  var cornered = 0
  for term in 1..=20 {
    playground = opened(TermNumber(term))
    dex = playground.hand(:classmate(:dex))
    sticker =
      playground.hand(:classmate(:wren)).spares().first_where(it => dex.has(it)) else continue
    var bench = Bench()
    expect best_swap(OnShow.of(playground), bench, :dex, :wren)?.gets.stickers != [sticker]
    for _ in 0..3 { bench.remember_request(:dex, [sticker]) }
    if best_swap(OnShow.of(playground), bench, :dex, :wren)?.gets.stickers == [sticker] {
      cornered += 1
    }
  }

  expect cornered > 10
}
