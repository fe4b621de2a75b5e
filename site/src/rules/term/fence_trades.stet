// Trades at the fence: yours during recess, and a classmate's at the bell.
part of term

// The infants have a packet, which nobody has taken today.
pub fn Term.is_packet_at_fence(self) -> Bool {
  claim result
    == (@has_fence and not @is_over and every trade in @fence_trades { trade.day != @day })

  @has_fence and not @is_over and @fence_trades.all(trade => trade.day != @day)
}

// One more copy of this would be your first spare of it, and the infants would take that.
pub fn Term.would_help_at_fence(self, sticker: Sticker) -> Bool {
  @is_packet_at_fence()
    and stickers.page_of(sticker) == fence.page_wanted(@day)
    and @yours().copies[sticker] == 1
}

pub fn Term.obstacle_at_fence(self) -> Obstacle? {
  // A reason is given just if there's no three that you could trade.
  claim (result is none)
    == (any gives: List<Sticker> { @objection_to(:trade_at_fence(gives)) is none })

  if not @is_packet_at_fence() { return :packet_gone }
  short = spares_a_packet - fence.spares_wanted(@yours(), @day).size
  if short > 0 { return :short(short) }
  if @turns_left == 0 { return :recess_over }
  none
}

fn Term.visit_fence(edit self, gives: [Sticker]) {
  proved require @turns_left > 0 and @is_packet_at_fence() and fence.can_pay(@yours(), gives, @day)

  @turns_left -= 1
  @trade_at_fence(FenceTrade { day: @day, who: :you, gives })
}

fn Term.offer_packet_to_class(edit self) {
  claim @yours() == old @yours() and @swaps == old @swaps
  claim @fence_trades == old @trades_after_bell()

  if not @is_packet_at_fence() { return }
  trade = fence.winning_bid(OnShow.of(@playground), @bench, @day, @fence_trades) else return
  @trade_at_fence(trade)
}

// The fence is in the open too, so everyone sees what the infants are given.
fn Term.trade_at_fence(edit self, trade: FenceTrade) {
  proved require @is_packet_at_fence() and trade.day == @day
  proved require fence.can_pay(@playground.hand(trade.who), trade.gives, @day)
  proved require if trade.who is :classmate(who) {
    @bench.mind(who)
      .accepts(@playground.hand(trade.who), Bundle { stickers: trade.gives }, their_packet)
  }

  claim @has_traded(trade, old self)
  claim identical(@bench, having_all_seen(old @bench, trade.gives))

  @playground.give_to_infants(trade.who, trade.gives)
  @playground.hand_out_packet(trade.who)
  @bench.show_everyone(trade.gives)
  @fence_trades.push(trade)
}

// You've had a packet for just the three that you chose, and nobody's proposal is withdrawn.
spec fn Term.has_visited_fence(self, gives: [Sticker], earlier: Term) -> Bool {
  @has_traded(FenceTrade { day: earlier.day, who: :you, gives }, earlier)
    and @remarks == earlier.remarks
}

// Any trade that the bell has brought is a classmate's, who gained by what they believed then.
spec fn Term.has_traded_at_bell(self, earlier: Term) -> Bool {
  @fence_trades == earlier.trades_after_bell()
    and (@fence_trades == earlier.fence_trades
      or (@fence_trades.last() is some(trade)
        and trade.who is :classmate(who)
        and fence.is_willing(
          earlier.bench.mind(who),
          earlier.playground.hand(trade.who),
          trade.gives,
          earlier.day,
        )))
}

// Just this trade has been made since `earlier`. It's on record, though not as a swap. Every album
// is as it was, and so is every suspicion.
spec fn Term.has_traded(self, trade: FenceTrade, earlier: Term) -> Bool {
  (was, now) = (earlier.playground.hand(trade.who), @playground.hand(trade.who))
  now.follows(Bundle { stickers: trade.gives }, their_packet, was)
    and (every it: Sticker { now.has(it) == was.has(it) })
    and (every other: Collector {
      other == trade.who or @playground.hand(other) == earlier.playground.hand(other)
    })
    and @fence_trades == earlier.fence_trades + [trade]
    and @swaps == earlier.swaps
    and every who: Classmate {
      @bench.mind(who).suspicion == earlier.bench.mind(who).suspicion
    }
}

spec fn Term.trades_after_bell(self) -> [FenceTrade] {
  bid = fence.winning_bid(OnShow.of(@playground), @bench, @day, @fence_trades)
  if @is_packet_at_fence() and bid is some(trade) { @fence_trades + [trade] } else { @fence_trades }
}

// The bench once everyone has seen what the infants were given.
spec fn having_all_seen(bench: Bench, gives: [Sticker]) -> Bench {
  var after = bench
  after.show_everyone(gives)
  after
}
