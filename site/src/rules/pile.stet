// What one collector could put into a swap with another, sorted as it is in a playground: into
// "need" and "got".
import ./classmates { Classmate }
import ./playground { Playground }
import ./stickers { Hand, Sticker, all_stickers }

pub data Pile { need: List<Sticker>, got: List<Sticker> }

// A sticker that's in the owner's album is only brought up if the other needs it. Spares come
// first.
pub fn Pile.of(owner: Hand, other: Hand) -> Pile {
  need = all_stickers.filter(it => owner.loose_copies(it) > 0 and not other.has(it))
  Pile {
    need: need.sorted_by(it => owner.spares_of(it) == 0),
    got: owner.spares().filter(it => other.has(it)),
  }
}

pub fn Pile.has(self, sticker: Sticker) -> Bool { @need.has(sticker) or @got.has(sticker) }

// The classmates who could part with this sticker. Those with a spare come first.
pub fn holders(playground: Playground, sticker: Sticker) -> List<Classmate> {
  Classmate.all
    .filter(who => playground.hand(:classmate(who)).loose_copies(sticker) > 0)
    .sorted_by(who => playground.hand(:classmate(who)).spares_of(sticker) == 0)
}
