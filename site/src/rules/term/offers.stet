// An offer of your own, which a classmate takes or refuses.
part of term

pub fn Offer.deal(self) -> Deal { Deal { partner: @partner, gives: @gives, gets: @gets } }

// An offer has something on each side, which its owner could part with, and nothing on both.
pub fn Term.is_well_formed(self, offer: Offer) -> Bool {
  claim result
    == (1 <= offer.gives.stickers.size + offer.gives.packets <= 4
      and 1 <= offer.gets.stickers.size + offer.gets.packets <= 4
      and @yours().can_give(offer.gives)
      and @playground.hand(:classmate(offer.partner)).can_give(offer.gets)
      and every it in offer.gives.stickers { not offer.gets.stickers.has(it) })

  1 <= offer.gives.size() <= max_bundle
    and 1 <= offer.gets.size() <= max_bundle
    and @yours().can_give(offer.gives)
    and @playground.hand(:classmate(offer.partner)).can_give(offer.gets)
    and not offer.deal().has_creature_on_both_sides()
}

fn Term.make_offer(edit self, offer: Offer) {
  proved require @turns_left > 0 and @is_well_formed(offer)
  spec expected = reaction(OnShow.of(old @playground), old @bench, offer.deal())
  claim never panics except [Mind.see]
  claim @has_made_offer(offer, old self)

  // All that comes of it follows from what's on show, which secrets.stet relies on.
  claim identical(@bench, expected.1)
  claim every who: Classmate {
    @remark(who) == if who == offer.partner { expected.0 } else { old @remark(who) }
  }

  claim if expected.0 == :handshake {
    @playground.follows(offer.deal(), old @playground)
  } else {
    identical(@playground, old @playground)
  }

  @turns_left -= 1
  tally(edit @times_asked, offer.gets)
  prove every it: Sticker { offer.gets.copies_of(it) <= max_bundle }
  remark = haggling.answer(OnShow.of(@playground), edit @bench, offer.deal())
  prove if remark == :handshake { identical(@bench, having_seen(old @bench, offer)) }
  if remark == :handshake { @shake_on(offer.deal()) } else { @remarks[Int(offer.partner)] = remark }
}

fn tally(edit times: [Size; sticker_count], asked: Bundle) {
  proved require every it: Sticker { times[it] + asked.size() <= stickers.max_count }
  claim never panics
  claim every it: Sticker { times[it] == (old times)[it] + asked.copies_of(it) }

  for sticker in asked.stickers { times[sticker] += 1 }
}

// Your offer has been taken just if it paid, once they'd seen what you were holding out.
spec fn Term.has_made_offer(self, offer: Offer, earlier: Term) -> Bool {
  require earlier.is_well_formed(offer)

  (bench, who) = (having_seen(earlier.bench, offer), offer.partner)
  pays = bench.mind(who).accepts(earlier.playground.hand(:classmate(who)), offer.gets, offer.gives)
  @has_tallied(offer.gets, earlier)
    and if pays {
      @has_swapped(offer.deal(), earlier, bench) and @remark(who) == :handshake
    } else {
      identical(@playground, earlier.playground)
        and @swaps == earlier.swaps
        and @remark(who) is :refusal(_, _)
    }
}

// Each sticker counts as asked for once more for each copy in the request.
spec fn Term.has_tallied(self, request: Bundle, earlier: Term) -> Bool {
  every it: Sticker {
    @times_asked[it] == earlier.times_asked[it] + request.copies_of(it)
  }
}

// Only claims use the two functions below. As spec functions they'd be much slower to prove with,
// since the prover would keep trying to show that Mind.see, which they both reach, can't panic.

// The bench once the partner has seen what you're holding out.
fn having_seen(bench: Bench, offer: Offer) -> Bench {
  var shown = bench
  shown.show_yours(offer.partner, offer.gives.stickers)
  shown
}

// What the partner says to an offer, and what the class believes afterward.
fn reaction(shown: OnShow, bench: Bench, offer: Deal) -> (Remark, Bench) {
  proved require haggling.can_be_answered(shown, bench, offer)

  var after = bench
  remark = haggling.answer(shown, edit after, offer)
  if remark == :handshake { watch_swap(edit after, offer) }
  (remark, after)
}
