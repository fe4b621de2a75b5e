import ./stickers { hand_of }

fn loose(stickers: List<Sticker>) -> Bundle { Bundle { stickers } }

test "a sticker that's often seen gets cheap, and the others get dearer" {
  var mind = Mind(:priya)
  expect mind.going_rate(3) == 80
  for _ in 0..9 { mind.see([3]) }

  // With the assumed sightings, it's now 12 of the 99 seen, and each other sticker is 3.
  expect mind.going_rate(3) == 30 and mind.going_rate(4) == 88
}

test "a spare goes for a missing sticker, but not for another spare" {
  mind = Mind(:priya)
  hand = hand_of([0, 0, 1])
  expect mind.gain(hand, loose([0]), loose([2])) == 200 + 30 - 80
  expect mind.accepts(hand, loose([0]), loose([2]))
  expect not mind.accepts(hand, loose([0]), loose([1]))
}

test "a sticker for the favorite page is worth more" {
  hand = hand_of([0, 0])
  expect Mind(:priya).gain(hand, loose([0]), loose([24])) == 280 - 80
  expect Mind(:priya).gain(hand, loose([0]), loose([18])) == 200 - 80
}

test "Otto will peel a sticker for a sealed packet when Dex won't" {
  hand = hand_of([6, 7, 8, 9, 10])
  expect Mind(:otto).accepts(hand, loose([6]), Bundle { packets: 1 })
  expect not Mind(:dex).accepts(hand, loose([6]), Bundle { packets: 1 })
}

test "asking for a sticker makes it dearer, and decoys soften that" {
  hand = hand_of([0, 0])
  var blunt = Mind(:dex), sly = Mind(:dex)
  blunt.remember_request([0])
  sly.remember_request([0, 1, 2])
  expect blunt.gain(hand, loose([0]), loose([6])) == 120 - 12 * 16
  expect sly.gain(hand, loose([0]), loose([6])) == 120 - 4 * 16
  expect blunt.hunch() == 0 and sly.hunch() is none
}

test "a hunch goes once you're seen with the sticker" {
  var mind = Mind(:dex)
  mind.remember_request([4])
  mind.see_you_with([4])
  expect mind.hunch() is none
}

test "Wren forgets in two nights, and Priya never does" {
  var wren = Mind(:wren), priya = Mind(:priya)
  wren.remember_request([4])
  priya.remember_request([4])
  wren.sleep()
  expect wren.hunch() == 4
  wren.sleep()
  expect wren.hunch() is none
  for _ in 0..20 { priya.sleep() }
  expect priya.suspicion[4] == 12
}
