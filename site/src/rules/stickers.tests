pub fn hand_of(stickers: List<Sticker>, packets: Size = 0) -> Hand {
  var hand = Hand {}
  hand.add(Bundle { stickers, packets })
  hand
}

expect page_of(5) == 0 and page_of(6) == 1
expect stickers_on(4) == [24, 25, 26, 27, 28, 29]

test "the first copy is in the album, and the rest are spares" {
  hand = hand_of([7, 7, 7, 8])
  expect hand.spares() == [7] and hand.spares_of(7) == 2
  expect hand.missing().size == 28 and hand.filled_on(1) == 2
}

test "a sticker can be peeled from a page until the page is finished" {
  expect hand_of([0, 1, 2, 3, 4]).can_give(Bundle { stickers: [0] })
  finished = hand_of([0, 1, 2, 3, 4, 5, 5])
  expect not finished.can_give(Bundle { stickers: [0] })
  expect finished.can_give(Bundle { stickers: [5] })
  expect not finished.can_give(Bundle { stickers: [5, 5] })
}

test "a swap moves stickers and sealed packets" {
  hand = hand_of([1, 1, 2], packets: 1)
  expect not hand.can_give(Bundle { packets: 2 })
  expect hand.after(Bundle { stickers: [1], packets: 1 }, Bundle { stickers: [9] })
    == hand_of([1, 2, 9])
}
