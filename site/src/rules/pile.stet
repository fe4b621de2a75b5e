// What one collector could put into a swap with another, sorted as it is in a playground: into
// "need" and "got".
import ./classmates { Classmate }
import ./playground { Playground }
import ./stickers { Bundle, Hand, Sticker, all_stickers, page_of }

pub data Pile { need: List<Sticker>, got: List<Sticker> }

// A sticker that's in the owner's album is only brought up if the other needs it. Spares come
// first.
pub fn Pile.of(owner: Hand, other: Hand) -> Pile {
  // Whatever can be picked is in the pile, so nothing goes into a swap unseen.
  claim every it: Sticker {
    (result.need.has(it) or result.got.has(it)) == (most_to_give(owner, other, it) > 0)
  }

  need = all_stickers.filter(it => owner.loose_copies(it) > 0 and not other.has(it))
  Pile {
    need: need.sorted_by(it => owner.spares_of(it) == 0),
    got: owner.spares().filter(it => other.has(it)),
  }
}

// How many copies of this sticker can be picked from the owner's pile.
pub fn most_to_give(owner: Hand, other: Hand, sticker: Sticker) -> Size {
  spec can_peel = not other.has(sticker) and not owner.has_finished(page_of(sticker))
  claim result == if can_peel { owner.copies[sticker] } else { max(owner.copies[sticker] - 1, 0) }

  if other.has(sticker) { owner.spares_of(sticker) } else { owner.loose_copies(sticker) }
}

// As much of what was picked as the owner's pile still has, in the order that it was picked.
pub fn still_there(picked: Bundle, owner: Hand, other: Hand) -> Bundle {
  claim result.packets == min(picked.packets, owner.packets)
  claim every it: Sticker {
    result.copies_of(it) == min(picked.copies_of(it), most_to_give(owner, other, it))
  }

  // It's never more than the owner has, and never takes a sticker from a finished page.
  claim owner.can_give(result)

  var kept = Bundle { packets: min(picked.packets, owner.packets) }
  for sticker in picked.stickers {
    if kept.copies_of(sticker) < most_to_give(owner, other, sticker) { kept.stickers.push(sticker) }
  }

  kept
}

// The classmates who could part with this sticker. Those with a spare come first.
pub fn holders(playground: Playground, sticker: Sticker) -> List<Classmate> {
  Classmate.all
    .filter(who => playground.hand(:classmate(who)).loose_copies(sticker) > 0)
    .sorted_by(who => playground.hand(:classmate(who)).spares_of(sticker) == 0)
}
