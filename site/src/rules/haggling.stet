// How classmates come up with deals. Nothing here has to be trusted: these are only suggestions,
// and the playground refuses any that a classmate wouldn't gain by, or that has the same creature
// on both sides.
//
// In the code, an "offer" is a deal that you put to a classmate, and a "proposal" is one that they
// put to you. That's a morning's "pitch", a "counteroffer" after a refusal, or the "price" that
// they name when you ask for it. The page calls any proposal their offer.
import ./bench { Bench }
import ./classmates { Classmate }
import ./mind { most_worth }
import ./on_show { OnShow }
import ./playground { Deal }
import ./stickers { Bundle, Hand, Sticker }

// The most that either side of a swap can hold.
pub const max_bundle = 4

// A classmate who comes to you expects this much on top of their usual margin.
const pitch_markup = 60

// How far a refused offer was from being accepted.
pub type Gap = narrow | wide | hopeless

// What a classmate has said to you today.
pub type Remark =
  | nothing
  | pitch(Deal)
  | refusal(gap: Gap, counter: Deal?)
  | price(Deal)
  | nothing_to_pick  // You asked their price, and had nothing that they could take.
  | not_enough       // You asked their price, and what they picked would gain them nothing.
  | handshake

// The deal that's been put to you, if there is one.
pub fn Remark.deal(self) -> Deal? {
  match self {
    :pitch(deal) | :refusal(_, some(deal)) | :price(deal) => deal
    else => none
  }
}

pub spec fn fits_the_mat(deal: Deal) -> Bool {
  1 <= deal.gives.size() <= max_bundle and 1 <= deal.gets.size() <= max_bundle
}

// The partner could part with what's asked for, and wouldn't be given too many things.
spec fn can_be_weighed(shown: OnShow, deal: Deal) -> Bool {
  shown.hand(:classmate(deal.partner)).can_give(deal.gets) and deal.gives.size() <= max_bundle
}

pub spec fn can_be_answered(shown: OnShow, bench: Bench, offer: Deal) -> Bool {
  fits_the_mat(offer)
    and can_be_weighed(shown, offer)
    and bench.mind(offer.partner).has_room_for(offer.gets.stickers)
}

// It's still the same two people, the same margin, and the same things that are asked for.
spec fn differs_only_in_gives(deal: Deal, wanted: Deal) -> Bool {
  deal.asker == wanted.asker
    and deal.partner == wanted.partner
    and deal.gets == wanted.gets
    and deal.waives_margin == wanted.waives_margin
}

// There's room for one more thing, and a packet or a spare that isn't one of those being asked for.
spec fn can_add_to(hand: Hand, gives: Bundle, gets: Bundle) -> Bool {
  gives.size() < max_bundle
    and (gives.packets < hand.packets or any it: Sticker {
      gives.copies_of(it) < hand.spares_of(it) and not gets.stickers.has(it)
    })
}

spec fn picks_from_your_spares(shown: OnShow, deal: Deal) -> Bool {
  deal.asker == :you
    and shown.hand(:you).can_spare(deal.gives)
    and not deal.has_creature_on_both_sides()
}

// How much more the partner would have to gain to accept. It's 0 or less if they would already.
fn shortfall(shown: OnShow, bench: Bench, deal: Deal) -> Int {
  proved require can_be_weighed(shown, deal)
  claim never panics
  claim result.abs() <= 2 * most_worth

  hand = shown.hand(:classmate(deal.partner))
  deal.partner.margin - bench.mind(deal.partner).gain(hand, deal.gets, deal.gives)
}

// Each way to add one thing to a bundle. Only spares and packets are on show to be asked for.
fn additions(hand: Hand, bundle: Bundle) -> List<Bundle> {
  claim every it in result { it.size() == bundle.size() + 1 <= max_bundle }
  claim if hand.can_spare(bundle) {
    every it in result { hand.can_spare(it) }
  }

  claim every bigger in result {
    bundle.packets < hand.packets
      or any it in bigger.stickers { bundle.copies_of(it) < hand.spares_of(it) }
  }

  claim if bundle.size() < max_bundle and bundle.packets < hand.packets {
    any bigger in result { bigger.stickers == bundle.stickers }
  }

  claim every it: Sticker {
    if bundle.size() < max_bundle and bundle.copies_of(it) < hand.spares_of(it) {
      any bigger in result { bigger.stickers == bundle.stickers + [it] }
    }
  }

  if bundle.size() >= max_bundle { return [] }
  var bigger = hand.spares()
    .filter(it => bundle.copies_of(it) < hand.spares_of(it))
    .map(it => Bundle { stickers: bundle.stickers + [it], packets: bundle.packets })
  if bundle.packets < hand.packets {
    bigger.push(Bundle { ..copy bundle, packets: bundle.packets + 1 })
  }

  bigger
}

// The deal with one more thing from the asker, whichever the partner would like best. They pass
// over a creature that you'd be getting. On the bus they don't, and the swap falls through.
fn sweetened(shown: OnShow, bench: Bench, deal: Deal) -> Deal? {
  proved require can_be_weighed(shown, deal)
  claim never panics
  claim if result is some(better) {
    differs_only_in_gives(better, deal)
      and better.gives.size() == deal.gives.size() + 1 <= max_bundle
  }

  claim if result is some(better) and picks_from_your_spares(shown, deal) {
    picks_from_your_spares(shown, better)
  }

  claim if picks_from_your_spares(shown, deal) {
    (result is not none) == can_add_to(shown.hand(:you), deal.gives, deal.gets)
  }

  additions(shown.hand(deal.asker), deal.gives)
    .map(gives => Deal { ..deal, gives })
    .filter(it => it.asker != :you or not it.has_creature_on_both_sides())
    .min_by(it => shortfall(shown, bench, it))
}

// The partner picks through the asker's spares until they've taken enough to pay for `wanted`, or
// can take no more.
fn pick_through(shown: OnShow, bench: Bench, wanted: Deal, markup: Size) -> Deal {
  proved require can_be_weighed(shown, wanted)
  claim never panics
  claim differs_only_in_gives(result, wanted) and result.gives.size() <= max_bundle
  claim if picks_from_your_spares(shown, wanted) {
    picks_from_your_spares(shown, result)
      and (result.gives.size() > wanted.gives.size())
        == can_add_to(shown.hand(:you), wanted.gives, wanted.gets)
      and (shortfall(shown, bench, result) + markup <= 0
        or not can_add_to(shown.hand(:you), result.gives, result.gets))
  }

  var deal = wanted
  for _ in 0..max_bundle {
    deal = sweetened(shown, bench, deal) else break
    if shortfall(shown, bench, deal) + markup <= 0 { break }
  }

  deal
}

// What they'd pick, if it's enough.
fn pick_enough(shown: OnShow, bench: Bench, wanted: Deal, markup: Size) -> Deal? {
  proved require can_be_weighed(shown, wanted)
  claim never panics
  claim if result is some(deal) {
    differs_only_in_gives(deal, wanted) and 1 <= deal.gives.size() <= max_bundle
  }

  deal = pick_through(shown, bench, wanted, markup)
  if deal.gives.size() > 0 and shortfall(shown, bench, deal) + markup <= 0 { deal } else { none }
}

// What a classmate says when you ask their price. If they run out of picks short of their margin,
// they settle for those, so long as they'd still gain.
pub fn name_price(shown: OnShow, bench: Bench, partner: Classmate, gets: Bundle) -> Remark {
  proved require shown.hand(:classmate(partner)).can_give(gets)
  claim never panics
  claim result is :price(_) | :nothing_to_pick | :not_enough
  claim (result == :nothing_to_pick) == not can_add_to(shown.hand(:you), Bundle {}, gets)
  claim if result is :price(deal) {
    deal.asker == :you
      and deal.partner == partner
      and deal.gets == gets
      and 1 <= deal.gives.size() <= max_bundle
      and shown.hand(:you).can_spare(deal.gives)
      and shown.is_agreed(deal, bench)
  }

  // What they pick is their price just if they'd gain by it.
  spec mind = bench.mind(partner)
  spec hand = shown.hand(:classmate(partner))
  spec picks = pick_through(shown, bench, Deal { partner, gives: Bundle {}, gets }, 0).gives
  claim (result is :price(_)) == (picks.size() > 0 and mind.gains_anything(hand, gets, picks))

  // They waive their margin just if it isn't met, which is only when they can pick no more.
  claim if result is :price(deal) {
    deal.gives == picks
      and deal.waives_margin == not mind.accepts(hand, gets, picks)
      and not (deal.waives_margin and can_add_to(shown.hand(:you), picks, gets))
  }

  picked = pick_through(shown, bench, Deal { partner, gives: Bundle {}, gets }, 0)
  if picked.gives.size() == 0 { return :nothing_to_pick }
  deal = Deal { ..picked, waives_margin: shortfall(shown, bench, picked) > 0 }
  if shown.is_agreed(deal, bench) { :price(deal) } else { :not_enough }
}

// They see what you're holding out before they decide, and dwell on what you wanted afterward. So
// a counteroffer already allows for how much you want it.
pub fn answer(shown: OnShow, edit bench: Bench, offer: Deal) -> Remark {
  proved require can_be_answered(shown, bench, offer)

  bench.show_yours(offer.partner, offer.gives.stickers)
  if shown.is_agreed(offer, bench) { return :handshake }

  bench.remember_request(offer.partner, offer.gets.stickers)
  refuse(shown, bench, offer)
}

// What the partner says on turning an offer down. If one more thing would do, they ask for it.
fn refuse(shown: OnShow, bench: Bench, offer: Deal) -> Remark {
  proved require fits_the_mat(offer) and can_be_weighed(shown, offer)
  claim never panics
  claim result is :refusal(_, _)
  claim if result.deal() is some(counter) {
    differs_only_in_gives(counter, offer)
      and fits_the_mat(counter)
      and shown.is_agreed(counter, bench)
  }

  gap = gap_of(shortfall(shown, bench, offer))
  counter = sweetened(shown, bench, offer) else return :refusal(gap, none)
  :refusal(gap, if shown.is_agreed(counter, bench) { counter } else { none })
}

table gap_of(shortfall: Int) -> Gap {
  ..=150    => :narrow
  151..=450 => :wide
  else      => :hopeless
}

// A classmate who thinks that they have what you're desperate for wants a lot for it.
pub fn pitch(shown: OnShow, bench: Bench, who: Classmate) -> Deal? {
  claim never panics
  claim if result is some(deal) {
    deal.asker == :you and deal.partner == who and fits_the_mat(deal) and not deal.waives_margin
  }

  gets = Bundle { stickers: [try bench.mind(who).hunch()] }
  if not shown.hand(:classmate(who)).can_give(gets) { return none }
  pick_enough(shown, bench, Deal { partner: who, gives: Bundle {}, gets }, pitch_markup)
}

// The swap for one of the partner's spares that gains the asker most, if there's one they'd both
// make. That may be for a sticker that the asker already has, if they hope to sell it on to you.
pub fn best_swap(shown: OnShow, bench: Bench, asker: Classmate, partner: Classmate) -> Deal? {
  claim never panics
  claim if result is some(deal) {
    deal.asker == :classmate(asker)
      and fits_the_mat(deal)
      and shown.is_agreed(deal, bench)
      and not deal.waives_margin
  }

  mind = bench.mind(asker)
  hand = shown.hand(:classmate(asker))
  var deals = List<Deal>()
  for sticker in shown.hand(:classmate(partner)).spares() {
    invariant every deal in deals {
      deal.asker == :classmate(asker)
        and fits_the_mat(deal)
        and shown.is_agreed(deal, bench)
        and not deal.waives_margin
    }

    if hand.has(sticker) and mind.hunch() != sticker { continue }
    gets = Bundle { stickers: [sticker] }
    wanted = Deal { asker: :classmate(asker), partner, gives: Bundle {}, gets }
    deal = pick_enough(shown, bench, wanted, 0) else continue
    if shown.is_agreed(deal, bench) { deals.push(deal) }
  }

  deals.max_by(deal => mind.gain(hand, deal.gives, deal.gets))
}
