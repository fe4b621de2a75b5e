import ./packets { TermNumber }
import ./players { Style, after_opening, moves_of }
import ./stickers { all_stickers, hand_of }
import ./term { IllegalMove, Move, Offer, Term, replay }

expect [1, 2, 3, 4, 5, 6, 15].map(day => Int(page_wanted(Day(day)))) == [0, 1, 2, 3, 4, 0, 4]

test "the infants want one spare each of three different creatures from the day's page" {
  hand = hand_of([0, 0, 0, 1, 1, 2, 3, 3, 5, 5, 6, 6])
  expect spares_wanted(hand, 1) == [0, 1, 3, 5] and spares_wanted(hand, 2) == [6]
  expect can_pay(hand, [5, 0, 3], 1) and can_pay(hand, [5, 0, 3], 11)
  expect not can_pay(hand, [5, 0, 3], 2)
  gives: List<Sticker> = each([], [0, 1], [0, 1, 3, 5], [0, 1, 0], [0, 1, 2], [0, 1, 4], [0, 1, 6])
  expect not can_pay(hand, gives, 1)
}

test "your trade takes three spares and a turn, for a sealed packet that's the day's only one" {
  var term = after_opening(132)
  expect term.play(:trade_at_fence([0, 1, 1])) fails IllegalMove.wrong_spares
  term.play(:trade_at_fence([0, 1, 3]))
  expect term.yours().copies[..6] == [1, 1, 0, 2, 0, 2] and term.yours().packets == 1
  expect term.purse() == 120 and term.turns_left == 2 and term.swaps.is_empty()
  expect term.playground.infants == hand_of([0, 1, 3])
  expect term.play(:trade_at_fence([0, 3, 5])) fails IllegalMove.nothing_at_fence
}

test "there's no trade once recess is over, or in a term from before the fence" {
  var late = after_opening(132), unfenced = after_opening(132, has_fence: false)
  for _ in 0..3 { late.play(:buy_packet) }
  expect late.play(:trade_at_fence([0, 1, 3])) fails IllegalMove.no_time
  expect unfenced.play(:trade_at_fence([0, 1, 3])) fails IllegalMove.nothing_at_fence
}

test "everyone sees the three stickers, and still suspects and offers what they did" {
  var term = after_opening(132)

  // Dex is asked for a Snorkeel that you don't need, and Priya for her Fluffalo.
  for (partner, gives, gets) in [(Classmate.dex, 21, 1), (:priya, 0, 12)] {
    term.play(:offer(Offer {
      partner,
      gives: Bundle { stickers: [Sticker(gives)] },
      gets: Bundle { stickers: [Sticker(gets)] },
    }))
  }

  earlier = copy term
  expect earlier.bench.mind(:dex).hunch() == 1 and earlier.proposal(:priya) is not none
  term.play(:trade_at_fence([0, 1, 3]))
  for who in Classmate.all {
    (was, now) = (earlier.bench.mind(who), term.bench.mind(who))
    expect all_stickers.map(it => now.sightings[it] - was.sightings[it])
      == all_stickers.map(it => if it is 0 | 1 | 3 { 1 } else { 0 })
    expect now.suspicion == was.suspicion and term.proposal(who) == earlier.proposal(who)
  }
}

fn after_bells(number: TermNumber, bells: Size) -> Term {
  replay(number, List.filled(bells, Move.ring_bell))
}

fn hand_of_classmate(term: Term, who: Classmate) -> Hand { term.playground.hand(:classmate(who)) }

test "nobody takes a packet that would gain less than their margin, and it doesn't carry over" {
  wednesday = after_bells(234, 2)
  expect Classmate.all.filter(who => spares_wanted(hand_of_classmate(wednesday, who), 3).size >= 3)
    == [:dex]
  dex = hand_of_classmate(wednesday, :dex)
  expect spares_wanted(dex, 3) == [15, 16, 17]
  expect wednesday.bench.mind(:dex).gain(dex, Bundle { stickers: [15, 16, 17] }, their_packet) == 43

  thursday = after_bells(234, 3)
  expect thursday.fence_trades == wednesday.fence_trades and thursday.is_packet_at_fence()
  expect after_bells(234, 4).fence_trades.size <= thursday.fence_trades.size + 1
}

test "the packet goes to whoever is willing and has had the fewest, on the last day too" {
  term = after_bells(1, 15)
  expect term.fence_trades.map(it => "{it.who.label()} {it.day}")
    == ["Wren 5", "Dex 9", "Priya 10", "Otto 11", "Otto 12", "Mabel 13", "Priya 14", "Dex 15"]

  // Priya gives Drizzlamb, Orbowl and Snoozanova, and is willing the next day too.
  expect spares_wanted(hand_of_classmate(after_bells(1, 9), :priya), 10).size == 4
  expect term.fence_trades[2].gives == [25, 27, 29]
  monday = after_bells(1, 10)
  expect bid(monday.bench.mind(:priya), hand_of_classmate(monday, :priya), 11) is not none
  expect term.playground.in_play(25) == 28 and term.playground.infants.copies[25] == 3
}

test "of spares that are worth the same, a classmate gives those that are earliest in the album" {
  level = hand_of([0, 0, 1, 1, 2, 2, 4, 4, 5, 5])
  expect bid(Mind(:otto), level, 1)?.gives == some([0, 1, 2])

  // A second spare is worth less than a first.
  expect bid(Mind(:otto), level.after(Bundle {}, Bundle { stickers: [5] }), 1)?.gives
    == some([0, 1, 5])
}

// A plain model of who trades at the bell. It doesn't try every three spares, as `bid` does, but
// has each classmate give those that they'd miss least.
fn expected_at_bell(term: Term) -> List<FenceTrade> {
  if term.fence_trades.any(it => it.day == term.day) { return [] }
  for had in 0..15 {
    for who in [Classmate.priya, :dex, :mabel, :otto, :wren] {
      if term.fence_trades.count(it => it.who == :classmate(who)) != had { continue }
      (mind, hand) = (term.bench.mind(who), hand_of_classmate(term, who))
      losses = all_stickers
        .filter(it => it / 6 == (term.day - 1) % 5 and hand.copies[it] > 1)
        .map(
          it => (
            mind.worth(hand) - mind.worth(hand.after(Bundle { stickers: [it] }, Bundle {})),
            it,
          )
        )
        .sorted()
      if losses.size >= 3 and who.packet - losses[..3].sum(it => it.0) >= who.margin {
        gives = losses[..3].map(it => it.1).sorted()
        return [FenceTrade { day: term.day, who: :classmate(who), gives }]
      }
    }
  }

  []
}

test "at every bell, the class does what a plain model of the fence does" {
  style = each(Style.ripper, :nagger, :swapper)
  var taken = 0
  for number in 1..=15 {
    var term = Term(number)
    for move in moves_of(style, number) {
      expected = term.fence_trades + if move == :ring_bell { expected_at_bell(term) } else { [] }
      term.play(move)
      if move is not :trade_at_fence(_) { expect term.fence_trades == expected }
    }

    taken += term.fence_trades.count(it => it.who != :you)
  }

  expect taken > 50
}
