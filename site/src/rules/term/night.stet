// All that happens between the bell and the next recess, or the end of term.
part of term

fn Term.end_day(edit self) {
  proved require not @is_over
  claim @is_over == (old @day == term_days)
  claim (@day, @turns_left)
    == if @is_over { (old @day, old @turns_left) } else { (old @day + 1, turns_a_recess) }
  claim @is_over or @yours() == old @yours()
  claim @yours().keeps_stickers_of(old @yours())
  claim @your_swaps() == old @your_swaps()
  claim @fence_trades == old @trades_after_bell()

  @offer_packet_to_class()
  @bench.gossip()
  @ride_the_bus()
  @bench.sleep()
  if @day == term_days { return @end_term() }

  @day += 1
  @turns_left = turns_a_recess
  classmates_buy_packets(edit @playground, @day)
  @begin_day()
}

fn Term.ride_the_bus(edit self) {
  claim @yours() == old @yours() and @your_swaps() == old @your_swaps()

  for who in Classmate.all { @swap_on_the_bus(who) }
}

// Each classmate sits beside a different one of the others each day.
fn Term.swap_on_the_bus(edit self, who: Classmate) {
  partner = who.neighbor(1 + @day % (classmate_count - 1))
  if haggling.best_swap(OnShow.of(@playground), @bench, who, partner) is some(deal) { @swap(deal) }
}

fn Term.begin_day(edit self) {
  claim @yours() == old @yours()

  for who in Classmate.all { @open_all_packets(:classmate(who)) }
  @gather_in_the_yard()
}

fn Term.gather_in_the_yard(edit self) {
  @remarks = morning_pitches(edit @bench, OnShow.of(@playground), @day)
}

fn morning_pitches(edit bench: Bench, shown: OnShow, day: Day) -> [Remark; classmate_count] {
  claim bench.suspects_no_more_than(old bench)

  var remarks = [Remark.nothing; classmate_count]
  for who in Classmate.all {
    look_through_piles(edit bench, shown, who, day)
    if haggling.pitch(shown, bench, who) is some(deal) { remarks[Int(who)] = :pitch(deal) }
  }

  remarks
}

fn look_through_piles(edit bench: Bench, shown: OnShow, who: Classmate, day: Day) {
  others = classmates.collectors.filter(it => it != :classmate(who))
  for glance in 0..who.piles {
    owner = others[(day + glance) % others.size]
    spares = shown.hand(owner).spares()
    if owner == :you { bench.show_yours(who, spares) } else { bench.show(who, spares) }
  }
}

fn Term.end_term(edit self) {
  proved require @day == term_days
  claim @is_over
  claim @yours().keeps_stickers_of(old @yours())

  for who in classmates.collectors { @open_all_packets(who) }

  @is_over = true
}

// Nobody has taken anything of yours overnight, or put a swap down to you. Your hand has changed
// only if the term has ended, when your packets are opened.
spec fn Term.has_rung_bell(self, earlier: Term) -> Bool {
  @your_swaps() == earlier.your_swaps()
    and (@is_over or @yours() == earlier.yours())
    and @yours().keeps_stickers_of(earlier.yours())
    and @has_traded_at_bell(earlier)
}
