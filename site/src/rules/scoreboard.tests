import ./stickers { all_stickers, hand_of }

test "a page scores once, by the day that it was finished" {
  var board = Scoreboard()
  expect board.record(:you, hand_of([6, 7, 8, 9, 10]), 2) == []
  expect board.record(:you, hand_of([6, 7, 8, 9, 10, 11]), 3) == [1]
  expect board.record(:you, hand_of([6, 7, 8, 9, 10, 11]), 9) == []
  expect board.points(:you) == 160 and board.pages(:you) == 1
  expect board.place(:you) == 1
  expect board.place(:classmate(:dex)) == 2 and board.place(:classmate(:wren)) == 2
}

test "a full album earns a bonus" {
  var board = Scoreboard()
  _ = board.record(:you, hand_of(all_stickers), 14)
  expect board.points(:you) == 5 * 105 + 200
}
