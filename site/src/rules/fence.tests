import ./classmates { Classmate }
import ./packets { TermNumber }
import ./stickers { all_stickers, hand_of }
import ./term { IllegalMove, Move, Offer, Term, replay }

const three_packets: List<Move> = [:open_packet, :open_packet, :open_packet]

// In term 132 you have two Clampire (0), two Snorkeel (1), three Bubblub (3) and two Quadropus (5).
fn first_monday(number: TermNumber) -> Term { replay(number, three_packets, has_fence: true) }

expect [1, 2, 3, 4, 5, 6, 15].map(day => Int(page_wanted(Day(day)))) == [0, 1, 2, 3, 4, 0, 4]

test "the infants want one spare each of three different creatures from the day's page" {
  hand = hand_of([0, 0, 0, 1, 1, 2, 3, 3, 5, 5, 6, 6])
  expect spares_wanted(hand, 1) == [0, 1, 3, 5] and spares_wanted(hand, 2) == [6]
  expect can_pay(hand, [5, 0, 3], 1) and can_pay(hand, [5, 0, 3], 11)
  expect not can_pay(hand, [5, 0, 3], 2)
  gives: List<Sticker> = each([], [0, 1], [0, 1, 3, 5], [0, 1, 0], [0, 1, 2], [0, 1, 4], [0, 1, 6])
  expect not can_pay(hand, gives, 1)
}

test "your trade takes three spares and a turn, for a sealed packet that's the day's only one" {
  var term = first_monday(132)
  expect term.play(:trade_at_fence([0, 1, 1])) fails IllegalMove.not_their_price
  term.play(:trade_at_fence([0, 1, 3]))
  expect term.yours().copies[..6] == [1, 1, 0, 2, 0, 2] and term.yours().packets == 1
  expect term.purse() == 120 and term.turns_left == 2 and term.swaps.is_empty()
  expect term.playground.infants == hand_of([0, 1, 3])
  expect term.play(:trade_at_fence([0, 3, 5])) fails IllegalMove.nothing_at_fence
}

test "there's no trade once recess is over, or in a term from before the fence" {
  var late = first_monday(132), unfenced = replay(132, three_packets)
  for _ in 0..3 { late.play(:buy_packet) }
  expect late.play(:trade_at_fence([0, 1, 3])) fails IllegalMove.no_time
  expect unfenced.play(:trade_at_fence([0, 1, 3])) fails IllegalMove.nothing_at_fence
}

test "everyone sees the three stickers, and still suspects and offers what they did" {
  var term = first_monday(132)

  // Dex is asked for a Snorkeel that you don't need, and Priya for her Fluffalo.
  for (partner, gives, gets) in [(Classmate.dex, 21, 1), (:priya, 0, 12)] {
    term.play(:offer(Offer {
      partner,
      gives: Bundle { stickers: [Sticker(gives)] },
      gets: Bundle { stickers: [Sticker(gets)] },
    }))
  }

  earlier = copy term
  expect earlier.bench.mind(:dex).hunch() == 1 and earlier.proposal(:priya) is not none
  term.play(:trade_at_fence([0, 1, 3]))
  for who in Classmate.all {
    (was, now) = (earlier.bench.mind(who), term.bench.mind(who))
    expect all_stickers.map(it => now.sightings[it] - was.sightings[it])
      == all_stickers.map(it => if it is 0 | 1 | 3 { 1 } else { 0 })
    expect now.suspicion == was.suspicion and term.proposal(who) == earlier.proposal(who)
  }
}
