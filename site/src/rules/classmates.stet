// The five classmates, and the habits that make each of them different to swap with.
import ./stickers { Page }

// - `margin` is the least that a deal has to gain them.
// - `greed` is how much dearer a sticker gets as they come to suspect that you need it.
// - `memory` is the percentage of a suspicion that lasts overnight.
// - `piles` is how many other people's spares they look through each morning.
// - `packet` is what a sealed packet is worth to them.
pub table Classmate | label: Str | favorite: Page | margin: Int | greed: Int | memory: Int
    | piles: Int | packet: Int {
  priya | "Priya" | 4 | 40 | 8  | 100 | 5 | 300
  dex   | "Dex"   | 2 | 50 | 16 | 90  | 3 | 260
  mabel | "Mabel" | 3 | 20 | 8  | 85  | 2 | 320
  otto  | "Otto"  | 0 | 20 | 6  | 80  | 1 | 560
  wren  | "Wren"  | 1 | 10 | 4  | 50  | 1 | 340
}

pub const classmate_count = 5

pub type Collector = you | classmate(Classmate)

pub const collector_count = classmate_count + 1
pub const collectors: List<Collector> = [Collector.you] + Classmate.all.map(it => :classmate(it))

// Where this collector's things are, in a list that has an item for everyone.
pub type Seat = Int where 0 <= it < collector_count

pub fn Collector.seat(self) -> Seat {
  match self {
    :you => 0
    :classmate(who) => Int(who) + 1
  }
}

// Everyone has a seat of their own, and no seat is empty.
claim every a: Collector {
  every b: Collector { (a.seat() == b.seat()) == (a == b) }
}

claim every who: Collector { collectors[who.seat()] == who }
claim collectors.size == collector_count

pub fn Collector.label(self) -> Str {
  match self {
    :you => "You"
    :classmate(who) => who.label
  }
}

// The classmate who sits this many places further round the bench.
pub fn Classmate.neighbor(self, places: Size) -> Classmate {
  Classmate.all[(Int(self) + places) % classmate_count]
}
