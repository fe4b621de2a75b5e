import ./classmates { Collector }
import ./packets { Rarity }
import ./playground { Deal }
import ./stickers { all_stickers }

const run = PrintRun(1)

fn bundle(rarities: [Rarity], packets: Size = 0) -> Bundle {
  stickers = rarities.filter_map(rarity => all_stickers.first_where(it => run.rarity(it) == rarity))
  Bundle { stickers, packets }
}

fn swap(gives: Bundle, gets: Bundle, asker: Collector = :you) -> Swap {
  Swap { day: 1, deal: Deal { asker, partner: :dex, gives, gets }, pages: [] }
}

test "best and worst go by true worth, and leave out other people's swaps" {
  bargain = swap(bundle([:common, :common, :uncommon]), bundle([:legendary]))
  fleecing = swap(bundle([:rare], packets: 1), bundle([:common]))
  level = swap(bundle([:rare]), bundle([:uncommon, :uncommon]))
  theirs = swap(bundle([:common]), bundle([:legendary]), asker: :classmate(:otto))
  expect [bargain, fleecing, level].map(it => profit(run, it)) == [20, -55, 0]
  expect extremes(run, [level, theirs, fleecing, bargain])
    == Extremes { best: bargain, worst: fleecing }
  expect extremes(run, [theirs]) is none
}

test "two tied swaps are both shown" {
  first = swap(bundle([:rare]), bundle([:uncommon, :uncommon]))
  second = swap(bundle([:uncommon]), bundle([:common, :common]))
  expect extremes(run, [first, second]) == Extremes { best: second, worst: first }
}
