// The factory. It decides how rare each sticker is, and what's in each packet, from the term's
// number alone. This file can't see an album, so it can't know what anyone is missing.
import random
import ./classmates { Seat, collector_count }
import ./stickers { Sticker, sticker_count }

pub const packet_size = 5
pub const packet_pence = 40

// A packet's stickers are cut at random from a printer's sheet, which repeats the commoner ones.
// `pence` is inverse to the odds, and scaled so that an average packet is worth just what it costs.
pub table Rarity | label: Str  | kinds: Int | on_sheet: Int | pence: Int {
  legendary      | "Legendary" | 2          | 1             | 40
  rare           | "Rare"      | 6          | 2             | 20
  uncommon       | "Uncommon"  | 10         | 4             | 10
  common         | "Common"    | 12         | 8             | 5
}

const unshuffled: List<Rarity> = Rarity.all.flat_map(rarity => List.filled(rarity.kinds, rarity))

pub const sheet_size = Rarity.all.sum(rarity => rarity.kinds * rarity.on_sheet)

pub type TermNumber = Int where 1 <= it <= 9999, "Choose a number from 1 to 9999."

// Each collector has their own row of packets, so nobody's luck depends on what the others buy.
pub data PacketId { seat: Seat, number: Size }

pub type PrintRun { term: TermNumber, rarities: List<Rarity>, sheet: List<Sticker> }
  claim @rarities.size == sticker_count
  // The odds that the last day reveals are the ones that the sheet was printed by.
  claim @sheet.size == sheet_size
  claim every it: Sticker { @sheet.count(cut => cut == it) == @rarities[it].on_sheet }

pub fn PrintRun.new(term: TermNumber) -> PrintRun {
  claim never panics

  var rarities = unshuffled
  var rng = random.new(term)
  rng.shuffle(edit rarities)
  PrintRun { term, sheet: print_sheet(rarities), rarities }
}

fn print_sheet(rarities: [Rarity]) -> List<Sticker> {
  proved require rarities.size == sticker_count
  claim never panics
  claim result.size == rarities.sum(it => it.on_sheet)
  claim every it: Sticker { result.count(cut => cut == it) == rarities[it].on_sheet }

  var sheet = List<Sticker>()
  for sticker, rarity in rarities {
    invariant every it: Sticker {
      sheet.count(cut => cut == it) == if it < sticker { rarities[it].on_sheet } else { 0 }
    }

    sheet.append(List.filled(rarity.on_sheet, Sticker(sticker)))
  }

  sheet
}

pub fn PrintRun.rarity(self, sticker: Sticker) -> Rarity {
  claim result.on_sheet == @sheet.count(it => it == sticker)

  @rarities[sticker]
}

pub fn PrintRun.packet(self, id: PacketId) -> List<Sticker> {
  claim result.size == packet_size
  claim never panics

  var rng = random.stream(@term, (id.seat + 1) * packets_in_a_row + id.number)
  List.filled_by(packet_size, _ => @sheet[rng.below(@sheet.size)])
}

// This is far more than a term's pocket money can buy, so two rows never share a packet.
pub const packets_in_a_row = 1000

// The packets that a collector starts with, and those that a term's pocket money buys.
const packets_a_term = 12

// Every creature turns up in a complete term, if all the collectors open their own packets.
pub fn is_complete(term: TermNumber) -> Bool {
  claim result == (every it: Sticker { PrintRun(term).turns_up(it) })

  run = PrintRun(term)
  stickers.all_stickers.all(it => run.turns_up(it))
}

fn PrintRun.turns_up(self, sticker: Sticker) -> Bool {
  claim result == (any seat in 0..6 {
    any number in 0..12 { @packet(PacketId { seat, number }).has(sticker) }
  })

  for seat in 0..collector_count {
    for number in 0..packets_a_term {
      if @packet(PacketId { seat, number }).has(sticker) { return true }
    }
  }

  false
}

// Each complete term is as likely as any other. About four draws in five find one.
pub fn suggest_term() -> TermNumber {
  claim is_complete(result)

  loop {
    term = TermNumber(Random.below(9999) + 1)
    if is_complete(term) { return term }
  }
}
