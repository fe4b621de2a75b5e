import ../rules/players { Style, moves_of }
import ../rules/stickers { all_stickers }

test "whatever has happened, a classmate names only the sticker that they suspect you need" {
  style = each(Style.swapper, Style.pricer)
  var named = 0
  for number in 1..=20 {
    var term = Term(number)
    for move in moves_of(style, number) {
      term.play(move)
      for who in Classmate.all {
        said = line(term, who)
        for sticker in all_stickers.filter(it => said.contains(catalog.name(it))) {
          expect term.bench.mind(who).hunch() == sticker
          named += 1
        }
      }
    }
  }

  expect named > 100
}
