// Proofs that the true rarities and the gaps in your album make no difference to your classmates.
// Each takes the same step in two terms that differ only in those. Nothing calls them.
part of term

spec fn Term.looks_like(self, other: Term) -> Bool {
  identical(OnShow.of(@playground), OnShow.of(other.playground))
    and identical(@bench, other.bench)
    and identical(@remarks, other.remarks)
    and @day == other.day
}

// They've said the same, believe the same, and hold the same.
spec fn Term.has_same_class(self, other: Term) -> Bool {
  identical(@bench, other.bench) and identical(@remarks, other.remarks) and every who: Classmate {
    @playground.hand(:classmate(who)) == other.playground.hand(:classmate(who))
  }
}

pub fn offer_is_answered_alike(a: Term, b: Term, offer: Offer) -> ProofOnly<Bool> {
  proved require a.looks_like(b)
  proved require a.objection_to(:offer(offer)) is none and b.objection_to(:offer(offer)) is none
  claim result

  prove a.has_same_class(b)
  var next_a = copy a, next_b = copy b
  next_a.make_offer(offer)
  next_b.make_offer(offer)
  prove every who: Classmate {
    next_a.playground.hand(:classmate(who)) == next_b.playground.hand(:classmate(who))
  }

  prove every who: Classmate { next_a.remark(who) == next_b.remark(who) }
  proof_only(next_a.has_same_class(next_b))
}

pub fn price_is_named_alike(a: Term, b: Term, partner: Classmate, gets: Bundle) -> ProofOnly<Bool> {
  proved require a.looks_like(b)
  proved require a.objection_to(:ask_price(partner, gets)) is none
    and b.objection_to(:ask_price(partner, gets)) is none
  claim result

  var next_a = copy a, next_b = copy b
  next_a.ask_price(partner, gets)
  next_b.ask_price(partner, gets)
  proof_only(next_a.has_same_class(next_b))
}

pub fn proposal_is_taken_alike(a: Term, b: Term, deal: Deal) -> ProofOnly<Bool> {
  proved require a.looks_like(b) and fits_the_mat(deal)
  proved require deal.asker == :you or not deal.waives_margin
  proved require a.playground.is_agreed(deal, a.bench) and b.playground.is_agreed(deal, b.bench)
  claim result

  var next_a = copy a, next_b = copy b
  next_a.shake_on(deal)
  next_b.shake_on(deal)
  prove a.has_same_class(b)
  prove every who: Classmate {
    next_a.playground.hand(:classmate(who)) == next_b.playground.hand(:classmate(who))
  }

  proof_only(next_a.has_same_class(next_b))
}

pub fn morning_goes_alike(a: Term, b: Term) -> ProofOnly<Bool> {
  proved require a.looks_like(b)
  claim result

  var next_a = copy a, next_b = copy b
  next_a.gather_in_the_yard()
  next_b.gather_in_the_yard()
  prove identical(next_a.bench, next_b.bench)
  proof_only(next_a.has_same_class(next_b))
}

pub fn bus_goes_alike(a: Term, b: Term, who: Classmate) -> ProofOnly<Bool> {
  proved require a.looks_like(b)
  claim result

  var next_a = copy a, next_b = copy b
  next_a.swap_on_the_bus(who)
  next_b.swap_on_the_bus(who)
  spec partner = who.neighbor(1 + a.day % (classmate_count - 1))
  prove a.has_same_class(b)
  prove if haggling.best_swap(OnShow.of(a.playground), a.bench, who, partner) is some(deal) {
    next_a.playground.follows(deal, a.playground) and next_b.playground.follows(deal, b.playground)
  }

  prove every it: Classmate {
    next_a.playground.hand(:classmate(it)) == next_b.playground.hand(:classmate(it))
  }

  proof_only(next_a.has_same_class(next_b))
}

pub fn fence_goes_alike(a: Term, b: Term) -> ProofOnly<Bool> {
  proved require a.looks_like(b)
  proved require a.is_packet_at_fence() == b.is_packet_at_fence()
    and identical(a.fence_trades, b.fence_trades)
  claim result

  var next_a = copy a, next_b = copy b
  next_a.offer_packet_to_class()
  next_b.offer_packet_to_class()
  prove a.has_same_class(b)
  prove if a.is_packet_at_fence()
      and fence.winning_bid(OnShow.of(a.playground), a.bench, a.day, a.fence_trades)
        is some(trade) {
    next_a.has_traded(trade, a) and next_b.has_traded(trade, b)
  }

  prove every it: Classmate {
    next_a.playground.hand(:classmate(it)) == next_b.playground.hand(:classmate(it))
  }

  proof_only(next_a.has_same_class(next_b) and next_a.fence_trades == next_b.fence_trades)
}
