// Whose offers have lapsed, and whose a move would end.
part of term

// They've put a deal to you today, which one of you can't go through with just now.
pub fn Term.has_lapsed(self, who: Classmate) -> Bool {
  @remark(who).deal() is not none and @proposal(who) is none
}

// This goes only by how many packets would be left. A packet that finishes a page can also end an
// offer, but to say so would give away what's inside.
pub fn Term.offers_ended_by_ripping(self) -> List<Classmate> {
  claim never uses PrintRun.packet
  claim every who: Classmate {
    result.has(who)
      == (@objection_to(:open_packet) is none
        and @proposal(who) is some(offer)
        and offer.gives.packets > @yours().packets - 1)
  }

  if @objection_to(:open_packet) is not none { return [] }
  Classmate.all.filter(who => @proposal(who) is some(it) and it.gives.packets == @yours().packets)
}

pub fn Term.offers_ended_by_trading(self, gives: [Sticker]) -> List<Classmate> {
  claim never uses PrintRun.packet

  if @objection_to(:trade_at_fence(gives)) is not none { return [] }
  var after = copy self
  after.visit_fence(gives)
  @offers_lapsed_in(after)
}

// The offer that you shake on isn't among them, since it's taken and doesn't lapse.
pub fn Term.offers_ended_by_shaking_on(self, offer: Offer) -> List<Classmate> {
  claim never uses PrintRun.packet

  if @objection_to(:accept(offer)) is not none { return [] }
  var after = copy self
  after.shake_on(@on_their_terms(offer))
  @offers_lapsed_in(after)
}

fn Term.offers_lapsed_in(self, later: Term) -> List<Classmate> {
  Classmate.all.filter(who => @proposal(who) is not none and later.has_lapsed(who))
}
