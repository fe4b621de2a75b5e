import ./players { Style, moves_of }

test "no offer starts out lapsed, whether it comes in the morning or as an answer" {
  style = each(Style.swapper, Style.pricer)
  for number in 1..=20 {
    var played = Term(number)
    for move in moves_of(style, number) {
      played.play(move)
      speakers: List<Classmate> = match move {
        :ring_bell if not played.is_over => Classmate.all
        :offer(offer) | :accept(offer) => [offer.partner]
        :ask_price(partner, _) => [partner]
        else => []
      }

      expect not speakers.any(who => has_lapsed(played, who))
    }
  }
}
