import codec
import sha256
import ./classmates { collectors }
import ./players { Style, after_opening, moves_of }
import ./stickers { Sticker, all_pages, all_stickers }

// An offer of a spare that Dex already has, for a sticker that he'd have to peel out.
fn insulting_offer(term: Term) -> Offer {
  dex = term.playground.hand(:classmate(:dex))
  spare = term.yours().spares().first_where(it => dex.has(it)) else panic("no such spare")
  wanted = term.yours().missing().first_where(it => dex.copies[it] == 1) else panic("none wanted")
  Offer { partner: :dex, gives: Bundle { stickers: [spare] }, gets: Bundle { stickers: [wanted] } }
}

test "a packet costs money and time, and pocket money comes on Mondays" {
  var term = Term(1, has_fence: false)
  for _ in 0..3 { term.play(:buy_packet) }
  expect term.purse() == 0 and term.yours().packets == 6
  expect term.play(:buy_packet) fails IllegalMove.no_time
  for _ in 0..4 { term.play(:ring_bell) }
  expect term.play(:buy_packet) fails IllegalMove.no_money
  term.play(:ring_bell)
  expect term.day == 6 and term.purse() == 120
}

test "a refused offer takes a turn, moves nothing and is remembered" {
  var term = after_opening(1, has_fence: false)
  offer = insulting_offer(term)
  hands = copy term.playground.hands
  for _ in 0..3 { term.play(:offer(offer)) }
  expect term.playground.hands == hands and term.remark(:dex) is :refusal(_, _)
  expect term.bench.mind(:dex).hunch() == offer.gets.stickers[0]
  expect term.bench.mind(:mabel).hunch() is none
  expect term.play(:offer(offer)) fails IllegalMove.no_time
  term.play(:ring_bell)
  expect term.bench.mind(:mabel).hunch() == offer.gets.stickers[0]
}

test "an offer needs both sides, and can't be passed off as the classmate's own" {
  var term = after_opening(1, has_fence: false)
  offer = insulting_offer(term)
  expect term.play(:offer(Offer { ..offer, gives: Bundle {} })) fails IllegalMove.bad_offer
  expect term.play(:offer(Offer { ..offer, gets: Bundle {} })) fails IllegalMove.bad_offer
  expect term.play(:offer(Offer { ..offer, gets: offer.gives })) fails IllegalMove.bad_offer
  expect term.play(:accept(offer)) fails IllegalMove.proposal_not_met
}

test "the fifteenth bell ends the term, when everyone has had the same pocket money" {
  var term = Term(1, has_fence: false)
  for _ in 0..15 { term.play(:ring_bell) }
  expect term.is_over and term.purse() == 360
  expect term.playground.opened_by(:you) == 3
  for who in Classmate.all {
    expect term.playground.opened_by(:classmate(who)) == 3 + 360 / 40
  }

  expect term.play(:ring_bell) fails IllegalMove.term_is_over
}

// A saved game is replayed, so one more swap on the bus would change the rest of its term.
test "the bus has the swaps that saved games were played with" {
  swaps = [1, 2, 4, 6].map(number => {
    term = replay(
      TermNumber(number),
      moves_of(:nagger, TermNumber(number), has_fence: false),
      has_fence: false,
    )
    term.swaps.count(swap => swap.deal.asker != :you)
  })

  expect swaps == [20, 31, 32, 22]
}

test "swapping well beats nagging, and nagging beats only opening packets" {
  points = [Style.ripper, :nagger, :swapper].map(style => {
    var total = 0
    for number in 1..=12 {
      total += replay(
        number,
        moves_of(style, number, has_fence: false),
        has_fence: false,
      ).scoreboard.points(:you)
    }

    total
  })

  expect points[0] < points[1] and points[1] * 3 < points[2] * 2
}

// The proposal as it is, in another order, with anything thrown in, or for one sticker fewer.
fn as_generous_as(proposal: Offer) -> List<Offer> {
  (gives, gets) = (proposal.gives, proposal.gets)
  payments = all_stickers.map(it => Bundle { ..gives, stickers: gives.stickers + [it] }) + [
    gives,
    Bundle { ..gives, stickers: gives.stickers.reversed() },
    Bundle { ..gives, packets: gives.packets + 1 },
  ]
  fewer = gets.stickers.map(left => Bundle { stickers: gets.stickers.filter(it => it != left) })
  payments.map(it => Offer { ..proposal, gives: it })
    + fewer.map(it => Offer { ..proposal, gets: it })
}

test "whoever has made a proposal takes that, or anything more generous" {
  var tried = 0
  for number in 1..=20 {
    for partner in Classmate.all {
      var term = after_opening(number, has_fence: false)
      (yours, theirs) = (term.yours().spares(), term.playground.hand(:classmate(partner)).spares())
      for asked in 1..=min(theirs.size, 3) {
        gives = Bundle { stickers: [yours.first() else continue] }
        ask = Move.offer(Offer { partner, gives, gets: Bundle { stickers: theirs[..asked] } })

        // Asking may bring a counteroffer, and the next morning a pitch.
        for move in [ask, :ring_bell] {
          term.play(move) catch :bad_offer {}
          for offer in as_generous_as(term.proposal(partner) else continue) {
            if not term.is_well_formed(offer) { continue }
            var after = copy term
            after.play(term.move_to_put(offer))
            expect after.yours() == term.yours().after(offer.gives, offer.gets)
            tried += 1
          }
        }
      }
    }
  }

  expect tried > 1000
}

test "a proposal isn't met by paying less, asking for more, or going to someone else" {
  var term = after_opening(1, has_fence: false)
  first = Offer { partner: :dex, gives: Bundle { stickers: [0] }, gets: Bundle { stickers: [4] } }
  term.play(:offer(first))
  counter = term.proposal(:dex) else panic("there's no counteroffer")
  offer = each(
    first,
    Offer { ..counter, gives: Bundle { stickers: [0, 28] } },
    Offer { ..counter, gets: Bundle { stickers: [4, 14] } },
    Offer { ..counter, partner: :priya },
  )
  expect term.is_well_formed(offer) and term.move_to_put(offer) == :offer(offer)
  expect term.play(:accept(offer)) fails IllegalMove.proposal_not_met
}

type Few = Int where 0 <= it <= 3

type Step =
  | buy
  | open
  | bell
  | visit_fence(Few)
  | take_up(Classmate)
  | ask_price(Classmate, List<u8>)
  | ask(Classmate, List<u8>, List<u8>, Few)

// Chooses among what a hand holds, so that most generated offers are well formed.
fn picked(hand: Hand, choices: [u8]) -> List<Sticker> {
  held = all_stickers.filter(it => hand.has(it))
  choices[..min(choices.size, 4)].filter_map(it => held.get(it % max(held.size, 1)))
}

fn move_for(term: Term, step: Step) -> Move {
  match step {
    :buy => :buy_packet
    :open => :open_packet
    :bell => :ring_bell
    :visit_fence(skipped) => {
      spares = fence.spares_wanted(term.yours(), term.day)
      :trade_at_fence(spares[min(skipped, spares.size)..min(skipped + 3, spares.size)])
    }
    :take_up(who) => if term.proposal(who) is some(offer) { :accept(offer) } else { :ring_bell }
    :ask_price(partner, gets) => :ask_price(partner, Bundle {
      stickers: picked(term.playground.hand(:classmate(partner)), gets),
    })
    :ask(partner, gives, gets, packets) => :offer(Offer {
      partner,
      gives: Bundle { stickers: picked(term.yours(), gives), packets: packets / 3 },
      gets: Bundle { stickers: picked(term.playground.hand(:classmate(partner)), gets) },
    })
  }
}

test "whatever you do, the books balance and the scoreboard matches the albums" (
  number: TermNumber,
  has_fence: Bool,
  steps: List<Step>,
) {
  var term = replay(number, [:open_packet, :open_packet], has_fence: has_fence)
  for step in steps {
    term.play(move_for(term, step)) catch _ {}
  }

  expect all_stickers.sum(it => term.playground.in_play(it)) == 5 * term.playground.opened.size
  for who in collectors {
    for page in all_pages {
      is_scored = term.scoreboard.day_finished(who, page) is not none
      expect is_scored == term.playground.hand(who).has_finished(page)
    }
  }
}

test "by watching the spares, Priya learns that rare stickers are worth more than common ones" (
  number: TermNumber,
) {
  term = replay(number, List.filled(10, Move.ring_bell), has_fence: false)
  priya = term.bench.mind(:priya)
  rates = [packets.Rarity.rare, :common].map(rarity => {
    tier = all_stickers.filter(it => term.playground.run.rarity(it) == rarity)
    tier.sum(it => priya.going_rate(it)) / tier.size
  })

  expect rates[0] > rates[1]
}

// Every swap of a term, and all that anyone ended up holding, believing or scoring.
fn story(term: Term) -> Text {
  var lines = term.swaps.map(swap => {
    sides = json.encode([swap.deal.gives, swap.deal.gets].map(it => (it.stickers, it.packets)))
    "{swap.day} {swap.deal.asker.label()} {swap.deal.partner.label} {sides}"
  })

  for who in collectors {
    lines.push("{term.scoreboard.points(who)} {json.encode(term.playground.hand(who).copies)}")
  }

  for who in Classmate.all {
    mind = term.bench.mind(who)
    lines.push("{json.encode(mind.sightings)} {json.encode(mind.suspicion)}")
  }

  lines.join("\n")
}

// For each style of play, a digest of how terms 1 to 10 come out.
fn digests(has_fence: Bool) -> List<Text> {
  Style.all.map(style => {
    stories = List.filled_by(10, it => {
      number = TermNumber(it + 1)
      story(replay(number, moves_of(style, number, has_fence: has_fence), has_fence: has_fence))
    })

    codec.hex(sha256.sha256(stories.join("\n"))[..4])
  })
}

// This doesn't say that a rule is right. If it fails, a change has altered the games that people
// have saved, so record the new digest only if that's meant.
test "whole terms come out as they did when they were saved, with the fence or without" {
  has_fence = each(false, true)
  expect digests(has_fence)
    == if has_fence {
      ["038b5fa1", "be3e0498", "b8a8bc11", "434f1bc3", "23a2aa53"]
    } else {
      ["18802fe3", "f9e95785", "435b84d8", "92a6c3f4", "5d5918ca"]
    }
}

// All that the classmates believe, say and hold.
fn class_of(term: Term) -> (Bench, [Remark; classmate_count], List<Hand>) {
  (term.bench, term.remarks, Classmate.all.map(who => term.playground.hand(:classmate(who))))
}

fn spares_in(term: Term) -> List<Int> { all_stickers.map(it => Int(term.yours().spares_of(it))) }

// Asks for one of `wanted` on some days, takes up a proposal on others, and lets the rest go by.
fn probing_move(term: Term, wanted: [Sticker]) -> Move {
  turn = term.day + term.turns_left
  partner = Classmate.all[turn % classmate_count]
  if term.day % 3 == 0 and term.proposal(partner) is some(offer) { return :accept(offer) }
  theirs = term.playground.hand(:classmate(partner))
  sticker = (wanted + all_stickers).first_where(it => theirs.loose_copies(it) > 0) else 0
  spare = term.yours().spares().first()
  gives = if spare is some(it) { Bundle { stickers: [it] } } else { Bundle { packets: 1 } }
  move = Move.offer(Offer { partner, gives, gets: Bundle { stickers: [sticker] } })
  if term.day % 4 == 3 and term.objection_to(move) is none { move } else { :ring_bell }
}

// The twin has quietly bought and opened one more packet, which filled five gaps and gave no spare.
test "the class behaves the same, day and night, whichever gaps you've filled in private" {
  has_fence = each(false, true)
  var hidden = Set<Sticker>(), compared = 0
  for number in 1..=100 {
    for opened in 0..=2 {
      opening = List.filled(opened, Move.open_packet)
      var term = replay(TermNumber(number), opening + [:ring_bell], has_fence: has_fence)
      var twin = replay(
        TermNumber(number),
        opening + [:buy_packet, :open_packet, :ring_bell],
        has_fence: has_fence,
      )
      filled = term.yours().missing().filter(it => twin.yours().has(it))

      // The two are rightly told apart once their spares differ.
      while not term.is_over and spares_in(term) == spares_in(twin) {
        move = probing_move(term, filled)
        term.play(move)
        twin.play(move)
        expect class_of(twin) == class_of(term)
        for sticker in filled { _ = hidden.add(sticker) }
        compared += 1
      }
    }
  }

  expect hidden.size == sticker_count and compared > 300
}
