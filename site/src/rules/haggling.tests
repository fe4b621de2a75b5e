import ./classmates { collectors }
import ./packets { TermNumber }
import ./players { Style, after_opening, moves_of }
import ./playground { Playground }
import ./stickers { Sticker, all_stickers }
import ./term { IllegalMove, Move, Offer, Term, replay }

// A playground where everyone has opened four packets.
fn opened(term: TermNumber) -> Playground {
  var playground = Playground(term)
  for who in collectors {
    for _ in 0..4 {
      playground.hand_out_packet(who)
      _ = playground.open_packet(who) catch _ { panic("a packet was just handed out") }
    }
  }

  playground
}

test "a counteroffer adds one thing, and would be accepted" {
  var counters = 0
  for term in 1..=10 {
    playground = opened(TermNumber(term))
    gives = Bundle { stickers: [playground.hand(:you).spares()[0]] }
    for wanted in playground.hand(:classmate(:dex)).spares() {
      offer = Deal { partner: :dex, gives, gets: Bundle { stickers: [wanted] } }
      :refusal(_, some(counter)) = refuse(OnShow.of(playground), Bench(), offer) else continue
      expect counter.gets == offer.gets and counter.gives.size() == 2
      expect counter.gives.stickers[0] == gives.stickers[0]
      expect playground.is_agreed(counter, Bench())
      counters += 1
    }
  }

  expect counters > 10
}

test "a classmate pitches only what they suspect you need, and only for your spares" {
  var pitches = 0
  for term in 1..=20 {
    playground = opened(TermNumber(term))
    var bench = Bench()
    expect pitch(OnShow.of(playground), bench, :otto) is none
    wanted = playground.hand(:classmate(:otto)).spares()[0]
    bench.remember_request(:otto, [wanted])
    deal = pitch(OnShow.of(playground), bench, :otto) else continue
    expect deal.gets.stickers == [wanted] and playground.is_agreed(deal, bench)
    expect deal.gives.stickers.all(
      it => deal.gives.copies_of(it) <= playground.hand(:you).spares_of(it)
    )
    pitches += 1
  }

  expect pitches > 10
}

test "Dex gets hold of a sticker that he already has, once he thinks you're desperate for it" {
  var cornered = 0
  for term in 1..=20 {
    playground = opened(TermNumber(term))
    dex = playground.hand(:classmate(:dex))
    sticker =
      playground.hand(:classmate(:wren)).spares().first_where(it => dex.has(it)) else continue
    var bench = Bench()
    expect best_swap(OnShow.of(playground), bench, :dex, :wren)?.gets.stickers != [sticker]
    for _ in 0..3 { bench.remember_request(:dex, [sticker]) }
    if best_swap(OnShow.of(playground), bench, :dex, :wren)?.gets.stickers == [sticker] {
      cornered += 1
    }
  }

  expect cornered > 10
}

fn price_of(number: TermNumber, partner: Classmate, stickers: List<Sticker>) -> Term {
  var term = after_opening(number)
  term.play(:ask_price(partner, Bundle { stickers })) catch _ { panic("that can't be asked for") }
  term
}

fn gain_by(term: Term, offer: Offer) -> Int {
  hand = term.playground.hand(:classmate(offer.partner))
  term.bench.mind(offer.partner).gain(hand, offer.gets, offer.gives)
}

test "asking a price takes a turn, moves nothing, and is remembered just as a refusal is" {
  (earlier, term) = (after_opening(132), price_of(132, :priya, [10, 25]))
  expect term.turns_left == 2 and term.purse() == 120
  expect term.playground.hands == earlier.playground.hands
  var refused = copy earlier
  refused.play(:offer(Offer {
    partner: :priya,
    gives: Bundle { stickers: [0] },
    gets: Bundle { stickers: [10, 25] },
  }))

  expect refused.remark(:priya) is :refusal(_, _) and term.times_asked == refused.times_asked
  for who in Classmate.all {
    expect term.bench.mind(who).suspicion == refused.bench.mind(who).suspicion
    expect term.bench.mind(who).sightings == earlier.bench.mind(who).sightings
  }
}

test "a price can be asked only for one to four things that they could part with" {
  var term = after_opening(132)
  gets = each(
    Bundle {},
    Bundle { stickers: [10, 12, 16, 20, 22] },
    Bundle { stickers: [2] },
    Bundle { stickers: [10, 10] },
    Bundle { packets: 2.pow(56) },
  )
  expect term.play(:ask_price(:priya, gets)) fails IllegalMove.bad_offer
}

test "a price that's short of their margin can be shaken on, but isn't enough as your own offer" {
  (number, partner, wanted, gain) = each((132, Classmate.priya, 26, 10), (50, :priya, 14, 1))
  var term = price_of(TermNumber(number), partner, [Sticker(wanted)])
  price = term.proposal(partner) else panic("there's no price")
  expect gain_by(term, price) == gain and not term.playground.is_agreed(price.deal(), term.bench)
  expect term.move_to_put(price) == :accept(price)
  term.play(:accept(price))
  expect term.yours().has(Sticker(wanted)) and term.turns_left == 2
}

test "nobody names a price that they'd lose by, or only break even on" {
  // Dex would lose 25p on Drizzlamb, and Mabel would come out level on Clampire.
  (number, partner, wanted) = each((132, Classmate.dex, 25), (6, :mabel, 0))
  term = price_of(TermNumber(number), partner, [Sticker(wanted)])
  expect term.remark(partner) == :not_enough and term.proposal(partner) is none
  expect term.turns_left == 2 and term.bench.mind(partner).hunch() == Sticker(wanted)
}

test "a price lapses once it would take your album's copy" {
  var term = price_of(132, :priya, [12])
  price = term.proposal(:priya) else panic("there's no price")
  expect price.gives.stickers == [5]
  var keeping = copy term
  keeping.play(:trade_at_fence([0, 1, 3]))
  expect keeping.proposal(:priya) == price
  term.play(:trade_at_fence([0, 1, 5]))
  expect term.playground.is_agreed(price.deal(), term.bench) and term.proposal(:priya) is none
  expect term.play(:accept(price)) fails IllegalMove.proposal_not_met
}

// A plain model of what a classmate picks, once they've remembered the request. It goes by your
// real hand, where `name_price` has only what's on show.
fn expected_picks(term: Term, partner: Classmate, gets: Bundle) -> Offer {
  var offer = Offer { partner, gives: Bundle {}, gets }
  while offer.gives.size() < 4 and gain_by(term, offer) < partner.margin {
    gives = copy offer.gives
    var options = List<Bundle>()
    for it in all_stickers {
      if term.yours().copies[it] - gives.copies_of(it) >= 2 and not gets.stickers.has(it) {
        options.push(Bundle { stickers: gives.stickers + [it], packets: gives.packets })
      }
    }

    if gives.packets < term.yours().packets {
      options.push(Bundle { stickers: gives.stickers, packets: gives.packets + 1 })
    }

    offer.gives = options.max_by(it => gain_by(term, Offer { partner, gives: it, gets })) else break
  }

  offer
}

test "all through a term, prices are those of a plain model, and can be shaken on" {
  set_time_limit(120s)
  var outcomes = Set<Text>()
  numbers: List<TermNumber> = [1, 2, 67, 132]
  for (style, number) in Style.all.flat_map(style => numbers.map(it => (style, it))) {
    has_fence = number % 2 == 0
    var term = Term(number, has_fence: has_fence)
    for at, move in moves_of(style, number, has_fence: has_fence) {
      for partner in Classmate.all {
        theirs = term.playground.hand(:classmate(partner))
        loose = all_stickers.filter(it => theirs.loose_copies(it) > 0)
        if term.turns_left == 0 or loose.size < 4 { continue }
        gets = Bundle { stickers: List.filled_by(1 + at % 4, it => loose[(at + it) % loose.size]) }
        var asked = copy term
        asked.play(:ask_price(partner, gets))
        price = expected_picks(asked, partner, gets)
        gain = gain_by(asked, price)
        expect (asked.remark(partner) == :nothing_to_pick) == (price.gives.size() == 0)
        expect asked.proposal(partner) == if gain > 0 { some(price) } else { none }
        if gain > 0 { expect asked.play(:accept(price)) succeeds }
        _ = outcomes.add("{price.gives.size() > 0} {gain > 0} {gain >= partner.margin}")
      }

      term.play(move)
    }
  }

  // There was nothing to pick, not enough, a price short of their margin, and a full one.
  expect outcomes.size == 4
}
