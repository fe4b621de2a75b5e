// Asking a classmate's price.
part of term

// A price can be asked for whatever an offer could ask for.
fn Term.can_ask_for(self, partner: Classmate, gets: Bundle) -> Bool {
  claim result
    == (1 <= gets.stickers.size + gets.packets <= 4
      and @playground.hand(:classmate(partner)).can_give(gets))

  1 <= gets.size() <= max_bundle and @playground.hand(:classmate(partner)).can_give(gets)
}

// They dwell on what you asked for before they pick, so the price already has that in it.
fn Term.ask_price(edit self, partner: Classmate, gets: Bundle) {
  proved require @turns_left > 0 and @can_ask_for(partner, gets)
  claim never panics
  claim identical(@playground, old @playground)
  claim identical(@bench, having_remembered(old @bench, partner, gets))
  claim every who: Classmate {
    @remark(who)
      == if who == partner {
        haggling.name_price(OnShow.of(@playground), @bench, partner, gets)
      } else {
        old @remark(who)
      }
  }

  @turns_left -= 1
  tally(edit @times_asked, gets)
  @bench.remember_request(partner, gets.stickers)
  @remarks[Int(partner)] = haggling.name_price(OnShow.of(@playground), @bench, partner, gets)
}

// Nothing has moved. Your request is remembered, and their answer replaces what they said before.
spec fn Term.has_asked_price(self, partner: Classmate, gets: Bundle, earlier: Term) -> Bool {
  require earlier.turns_left > 0 and earlier.can_ask_for(partner, gets)

  identical(@playground, earlier.playground)
    and @purse() == earlier.purse()
    and @swaps == earlier.swaps
    and @has_tallied(gets, earlier)
    and identical(@bench, having_remembered(earlier.bench, partner, gets))
    and @has_answered(partner, gets)
    and every other: Classmate { other == partner or @remark(other) == earlier.remark(other) }
}

// They've named a price for just these, which you can shake on, or said why there's none.
spec fn Term.has_answered(self, partner: Classmate, gets: Bundle) -> Bool {
  has_something = @yours().packets > 0
    or any it: Sticker { @yours().copies[it] >= 2 and not gets.stickers.has(it) }
  match @remark(partner) {
    :price(_) => @proposal(partner) is some(price)
      and price.gets == gets
      and @objection_to(:accept(price)) is none
    :nothing_to_pick => not has_something
    :not_enough => has_something
    else => false
  }
}

// The bench once the partner has dwelt on what you asked for.
spec fn having_remembered(bench: Bench, partner: Classmate, gets: Bundle) -> Bench {
  require bench.mind(partner).has_room_for(gets.stickers)

  var after = bench
  after.remember_request(partner, gets.stickers)
  after
}
