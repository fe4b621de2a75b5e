// Making a swap that's been agreed, whether it's yours or one on the bus.
part of term

// `pages` are the asker's pages that this swap finished.
pub data Swap { day: Day, deal: Deal, pages: List<Page> }

fn Term.swap(edit self, deal: Deal) {
  proved require fits_the_mat(deal) and @playground.is_agreed(deal, @bench)
  proved require deal.asker == :you or not deal.waives_margin
  claim @has_swapped(deal, old self, old @bench)
  claim identical(@bench, having_watched(old @bench, deal))

  @playground.swap(deal, @bench) catch _ { panic("the deal wasn't agreed") }
  watch_swap(edit @bench, deal)

  partner = Collector.classmate(deal.partner)
  _ = @scoreboard.record(partner, @playground.hand(partner), @day)
  pages = @scoreboard.record(deal.asker, @playground.hand(deal.asker), @day)
  @swaps.push(Swap { day: @day, deal, pages })
}

// Swaps are made in the open, so everyone sees what changes hands.
fn watch_swap(edit bench: Bench, deal: Deal) {
  claim bench.suspects_no_more_than(old bench)

  bench.show_everyone(deal.gives.stickers)
  if deal.asker == :you {
    for who in Classmate.all { bench.show_yours(who, deal.gets.stickers) }
  } else {
    bench.show_everyone(deal.gets.stickers)
  }
}

// Just this deal has been made since `earlier`. It's on record, and by this bench's estimates each
// classmate in it has gained.
spec fn Term.has_swapped(self, deal: Deal, earlier: Term, bench: Bench) -> Bool {
  @playground.follows(deal, earlier.playground)
    and @playground.suits(bench, earlier.playground)
    and @swaps.last() is some(swap)
    and @swaps == earlier.swaps + [swap]
    and swap.deal == deal
    and swap.day == earlier.day
}

// The bench once everyone has watched this swap.
spec fn having_watched(bench: Bench, deal: Deal) -> Bench {
  var after = bench
  watch_swap(edit after, deal)
  after
}

spec fn Term.your_swaps(self) -> [Swap] { @swaps.filter(swap => swap.deal.asker == :you) }

spec fn packets_swapped_in(swap: Swap) -> Int {
  if swap.deal.asker == :you { swap.deal.gets.packets - swap.deal.gives.packets } else { 0 }
}
