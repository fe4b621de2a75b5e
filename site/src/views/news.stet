// What the classmates did after yesterday's bell.
import ../game
import ../rules/fence
import ../rules/stickers { Bundle }
import ./exchange { Exchange }
import ./words

pub view FenceNews() {
  trade = game.term.fence_trades.first_where(it => it.who != :you and it.day == game.term.day - 1)
    else return
  gives = Bundle { stickers: trade.gives }

  <section class="news fence-news">
    <h2>"At the fence after the bell"</h2>
    <p>
      <span>"{trade.who.label()} gave the infants {words.contents(gives)} for their packet."</span>
      <Exchange gives={gives} gets={fence.their_packet}/>
    </p>
  </section>
}

pub view BusNews() {
  swaps = game.term.swaps.filter(swap => swap.deal.asker != :you and swap.day == game.term.day - 1)

  if swaps.is_empty() { return }
  <section class="news">
    <h2>"Swapped on the bus home"</h2>
    <ul>
      for i, swap in swaps key i {
        <li>
          <span>"{swap.deal.asker.label()} with {swap.deal.partner.label}"</span>
          <Exchange gives={swap.deal.gives} gets={swap.deal.gets}/>
        </li>
      }
    </ul>
  </section>
}
