import ./stickers { hand_of }

test "a pile leaves out glued stickers, and album stickers that the other has got" {
  owner = hand_of([0, 1, 2, 3, 4, 5, 5, 6, 7, 8, 8, 9, 9])
  expect Pile.of(owner, hand_of([7, 8])) == Pile { need: [5, 9, 6], got: [8] }
}
