fn suspicions(bench: Bench, sticker: Sticker) -> List<Int> {
  Classmate.all.map(who => Int(bench.mind(who).suspicion[sticker]))
}

test "a rumor moves one seat a day, and weakens as it goes" {
  var bench = Bench()
  bench.remember_request(:priya, [9])
  bench.gossip()
  expect suspicions(bench, 9) == [12, 6, 0, 0, 0]
  bench.gossip()
  expect suspicions(bench, 9) == [12, 6, 3, 0, 0]
  bench.gossip()
  expect suspicions(bench, 9) == [12, 6, 3, 0, 0]
}

test "what Mabel suspects, everyone hears" {
  var bench = Bench()
  bench.remember_request(:mabel, [9])
  bench.gossip()
  expect suspicions(bench, 9) == [6, 6, 12, 6, 6]
}
