// Packets: those that everyone starts with, buying more, and opening them.
part of term

// Everyone starts with this many packets. Yours are still sealed.
pub const starting_packets = 3

fn with_starting_packets(number: TermNumber) -> Playground {
  claim never panics
  claim every who: Collector { result.hand(who) == Hand { packets: starting_packets } }
  claim result.handed_out == collector_count * starting_packets and result.opened.is_empty()
  claim result.run == PrintRun(number) and result.infants == Hand {}

  var playground = Playground(number)
  for who in classmates.collectors {
    for _ in 0..starting_packets { playground.hand_out_packet(who) }
  }

  playground
}

pub fn Term.purse(self) -> Int {
  claim 0 <= result == pocket_money_by(@day) - 40 * @packets_bought

  pocket_money_by(@day) - @packets_bought * packet_pence
}

fn Term.buy_packet(edit self) {
  require @purse() >= packet_pence
  proved require not @is_over and @turns_left > 0

  @turns_left -= 1
  @packets_bought += 1
  @playground.hand_out_packet(:you)
}

fn classmates_buy_packets(edit playground: Playground, day: Day) {
  proved require playground.handed_out + classmate_count <= packets.packets_in_a_row
  claim never panics
  claim playground.handed_out == old playground.handed_out + 3
  claim playground.run == old playground.run and playground.opened == old playground.opened
  claim playground.hand(:you) == old playground.hand(:you)
  claim every who: Classmate {
    playground.hand(:classmate(who)).packets
      == old playground.hand(:classmate(who)).packets + if buys_packet_on(who, day) { 1 } else { 0 }
  }

  claim every who: Collector {
    playground.hand(who).copies == old playground.hand(who).copies
  }

  for who in Classmate.all {
    if buys_packet_on(who, day) { playground.hand_out_packet(:classmate(who)) }
  }
}

// Classmates get the same pocket money as you, which is three packets a week, on days of their own.
fn buys_packet_on(who: Classmate, day: Day) -> Bool {
  (day + Int(who)) % calendar.days_a_week is 0 | 2 | 4
}

claim every who: Classmate {
  every monday in [1, 6, 11] {
    [0, 1, 2, 3, 4].count(later => buys_packet_on(who, Day(monday + later))) * packet_pence
      == calendar.weekly_pence
  }
}

fn Term.open_packet(edit self, who: Collector) {
  proved require @playground.hand(who).packets > 0

  found = @playground.open_packet(who) catch _ { panic("there's no packet to open") }
  if who is :classmate(opener) { @bench.show(opener, found) }
  _ = @scoreboard.record(who, @playground.hand(who), @day)
}

fn Term.open_all_packets(edit self, who: Collector) {
  claim @playground.hand(who).packets == 0
  claim @yours().keeps_stickers_of(old @yours())
  claim every other: Collector {
    other == who or @playground.hand(other) == old @playground.hand(other)
  }

  for _ in 0..@playground.hand(who).packets { @open_packet(who) }
}

// You've paid for one new packet, which has gone into your bag.
spec fn Term.has_bought_packet(self, earlier: Term) -> Bool {
  @packets_bought == earlier.packets_bought + 1
    and @yours().follows(Bundle {}, Bundle { packets: 1 }, earlier.yours())
    and @has_kept_private(earlier)
}

// You've got the next packet in your row, whatever you were missing.
spec fn Term.has_opened_packet(self, earlier: Term) -> Bool {
  next = PacketId { seat: 0, number: earlier.playground.opened_by(:you) }
  found = Bundle { stickers: @playground.run.packet(next) }
  @yours().follows(Bundle { packets: 1 }, found, earlier.yours()) and @has_kept_private(earlier)
}

// Buying and opening are private, so they tell your classmates nothing.
spec fn Term.has_kept_private(self, earlier: Term) -> Bool {
  identical(@bench, earlier.bench)
    and @remarks == earlier.remarks
    and @swaps == earlier.swaps
    and every who: Classmate {
      @playground.hand(:classmate(who)) == earlier.playground.hand(:classmate(who))
    }
}
