import codec
import sha256

expect sheet_size == 150
expect Rarity.all.sum(rarity => rarity.kinds) == sticker_count

test "an average packet is worth what it costs" {
  sheet_pence = Rarity.all.sum(rarity => rarity.kinds * rarity.on_sheet * rarity.pence)
  expect sheet_pence * packet_size == packet_pence * sheet_size
}

test "every term prints each sticker as often as its rarity says" (term: TermNumber) {
  run = PrintRun(term)
  for sticker in stickers.all_stickers {
    expect run.sheet.count(it => it == sticker) == run.rarity(sticker).on_sheet
  }

  for rarity in Rarity.all {
    expect run.rarities.count(it => it == rarity) == rarity.kinds
  }
}

test "terms have different rarities, and collectors have different packets" {
  expect PrintRun(1).rarities != PrintRun(2).rarities
  run = PrintRun(1)
  first = run.packet(PacketId { seat: 0, number: 0 })
  expect first != run.packet(PacketId { seat: 1, number: 0 })
  expect first != run.packet(PacketId { seat: 0, number: 1 })
}

test "packets follow the odds that the last day reveals" {
  run = PrintRun(7)
  var pulled = [0; sticker_count]
  for seat in 0..6 {
    for number in 0..1000 {
      for sticker in run.packet(PacketId { seat, number }) { pulled[sticker] += 1 }
    }
  }

  // 30,000 stickers are 200 sheets' worth. Each count is within four standard deviations.
  for sticker in stickers.all_stickers {
    expected = 200 * run.rarity(sticker).on_sheet
    expect (pulled[sticker] - expected).pow(2) < 16 * expected
  }
}

// The digest was taken before the cover began to choose among the terms.
test "every number keeps its rarities and its packets" {
  var bytes = List<u8>()
  for term in 1..=9999 {
    run = PrintRun(term)
    bytes.extend(run.rarities.map(it => u8(Int(it))))
    for seat in 0..6 {
      for number in 0..12 {
        bytes.extend(run.packet(PacketId { seat, number }).map(it => u8(it)))
      }
    }
  }

  expect codec.hex(sha256.sha256(bytes)[..8]) == "7ed7eed7b09ad4bc"
}

test "7,866 terms are complete" {
  expect List.filled_by(9999, it => TermNumber(it + 1)).count(is_complete) == 7866
  expect [1, 11, 9999].all(it => is_complete(TermNumber(it)))
  expect not [10, 16, 9998].any(it => is_complete(TermNumber(it)))
}

test "the terms that are suggested are complete, and come from the whole range" {
  suggested = List.filled_by(1000, _ => suggest_term())
  expect suggested.all(is_complete) and Set.of(suggested).size > 900
  expect Set.of(suggested.map(it => it / 1000)).size == 10
}
