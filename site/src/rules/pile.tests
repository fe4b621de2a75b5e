import ./stickers { hand_of }

test "a pile leaves out glued stickers, and album stickers that the other has got" {
  owner = hand_of([0, 1, 2, 3, 4, 5, 5, 6, 7, 8, 8, 9, 9])
  expect Pile.of(owner, hand_of([7, 8])) == Pile { need: [5, 9, 6], got: [8] }
}

test "the album's copy can be picked only if the other lacks it, and its page isn't finished" {
  owner = hand_of([0, 1, 2, 3, 4, 5, 5, 5, 6, 7, 8, 8, 8, 9, 9, 9])
  expect [4, 5, 6, 7, 8, 9, 10].map(it => most_to_give(owner, hand_of([7, 8]), Sticker(it)))
    == [0, 2, 1, 0, 2, 3, 0]
}

test "picks that the pile no longer has are dropped, and the rest keep their order" {
  picked = Bundle { stickers: [8, 6, 8, 7, 8], packets: 2 }
  expect still_there(picked, hand_of([6, 8, 8, 8], packets: 1), hand_of([8]))
    == Bundle { stickers: [8, 6, 8], packets: 1 }
}
