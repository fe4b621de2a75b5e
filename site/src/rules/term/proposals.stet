// A deal that a classmate has put to you: how long it stands, and shaking on it.
part of term

pub fn Term.remark(self, who: Classmate) -> read Remark { @remarks[Int(who)] }

// What this classmate has proposed, for as long as you can both still go through with it. A price
// that you asked for is paid only from spares.
pub fn Term.proposal(self, who: Classmate) -> Offer? {
  claim if @remark(who).deal() is some(deal)
      and @playground.is_agreed(deal, @bench)
      and (@remark(who) is not :price(_) or @yours().can_spare(deal.gives)) {
    result == Offer { partner: who, gives: deal.gives, gets: deal.gets }
  } else {
    result is none
  }

  // You're never asked for a creature that you'd be getting.
  claim if result is some(offer) {
    every it: Sticker {
      offer.gives.copies_of(it) == 0 or offer.gets.copies_of(it) == 0
    }
  }

  // A price never includes your album's copy, however your hand has changed since you asked.
  claim if result is some(offer) and @remark(who) is :price(_) {
    every it in offer.gives.stickers { offer.gives.copies_of(it) < @yours().copies[it] }
  }

  deal = try @remark(who).deal()
  if not @playground.is_agreed(deal, @bench) { return none }
  if @remark(who) is :price(_) and not @yours().can_spare(deal.gives) { return none }
  Offer { partner: deal.partner, gives: deal.gives, gets: deal.gets }
}

// This offer as a handshake on the partner's proposal, for which they may have waived their margin.
fn Term.on_their_terms(self, offer: Offer) -> Deal {
  Deal {
    ..offer.deal(),
    waives_margin: @remark(offer.partner) is :price(deal) and deal.waives_margin,
  }
}

// It gives all that the partner's proposal asks for, and asks for nothing more in return.
fn Term.meets_proposal(self, offer: Offer) -> Bool {
  claim if @proposal(offer.partner) == offer { result }
  claim if @proposal(offer.partner) is none { not result }
  claim if result {
    @is_well_formed(offer) and @playground.is_agreed(@on_their_terms(offer), @bench)
  }

  proposal = @proposal(offer.partner) else return false
  if not @is_well_formed(offer) { return false }
  if not offer.gives.includes(proposal.gives) or not proposal.gets.includes(offer.gets) {
    return false
  }

  spec hand = @playground.hand(:classmate(offer.partner))
  proof mind.less_is_never_better(
    @bench.mind(offer.partner),
    hand.after(proposal.gets, proposal.gives),
    hand.after(offer.gets, offer.gives),
  )
  true
}

// An offer that meets a classmate's proposal takes them up on it. As a new offer it could be
// refused, since your stickers seem commoner each time that you hold them out. With nothing to
// give, you're asking their price.
pub fn Term.move_to_put(self, offer: Offer) -> Move {
  // Whichever it is, it has just what you put together.
  claim if offer.gives.size() == 0 and offer.gets.size() > 0 {
    result == :ask_price(offer.partner, offer.gets)
  } else {
    result == :accept(offer) or result == :offer(offer)
  }

  if offer.gives.size() == 0 and offer.gets.size() > 0 {
    return :ask_price(offer.partner, offer.gets)
  }

  if @meets_proposal(offer) { :accept(offer) } else { :offer(offer) }
}

// Putting this offer, or asking its price, would end the partner's proposal without meeting it.
pub fn Term.withdraws_proposal(self, offer: Offer) -> Bool {
  claim result
    == (@proposal(offer.partner) is some(theirs)
      and if offer.gives.size() == 0 {
        @objection_to(:ask_price(offer.partner, offer.gets)) is none
      } else {
        @objection_to(:offer(offer)) is none
          and not (offer.gives.includes(theirs.gives) and theirs.gets.includes(offer.gets))
      })

  move = @move_to_put(offer)
  @proposal(offer.partner) is not none and move is not :accept(_) and @objection_to(move) is none
}

fn Term.shake_on(edit self, deal: Deal) {
  proved require fits_the_mat(deal) and @playground.is_agreed(deal, @bench)
  proved require deal.asker == :you or not deal.waives_margin
  claim @has_swapped(deal, old self, old @bench)
  claim identical(@bench, having_watched(old @bench, deal))
  claim every who: Classmate {
    @remark(who) == if who == deal.partner { :handshake } else { old @remark(who) }
  }

  @swap(deal)
  @remarks[Int(deal.partner)] = :handshake
}

// They've weighed the deal again and made it, and nobody else's proposal is withdrawn. If it was
// just the price that they'd named, nothing has left your album.
spec fn Term.has_accepted(self, offer: Offer, earlier: Term) -> Bool {
  was_price =
    earlier.remark(offer.partner) is :price(_) and earlier.proposal(offer.partner) == offer
  @has_swapped(earlier.on_their_terms(offer), earlier, earlier.bench)
    and (every who: Classmate {
      @remark(who) == if who == offer.partner { :handshake } else { earlier.remark(who) }
    })
    and (not was_price or every it: Sticker { @yours().has(it) or not earlier.yours().has(it) })
}
