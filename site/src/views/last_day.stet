// The end of term: how you did, your best and worst swaps, and the true rarities.
import ../art/catalog
import ../art/sticker_card { StickerCard }
import ../game
import ../rules/calendar { full_album_points }
import ../rules/classmates { collectors }
import ../rules/hindsight
import ../rules/packets { Rarity, packet_pence, sheet_size }
import ../rules/stickers { Sticker, all_stickers }
import ../rules/term { Swap }
import ./exchange { Exchange }
import ./questions
import ./tables { Standings, SwapLog }
import ./words { money }

live run = game.term.playground.run

pub view LastDay() {
  <Verdict/>
  <BestAndWorst/>
  <TrueRarities/>
  <Standings/>
  <SwapLog/>
}

pub view AlbumComplete() {
  <section class="report verdict">
    <h2>"The last sticker is in!"</h2>
    <p>"Your album is full, which earns {full_album_points} more points."</p>
    <button class="primary" on.click={game.skip_to_last_day()}>"Skip to the last day"</button>
  </section>
}

view Verdict() {
  board = game.term.scoreboard
  is_tied = collectors.count(who => board.place(who) == board.place(:you)) > 1

  <section class="report verdict" tabindex="-1" autofocus>
    <p class="kicker">"The last day of term {game.number}"</p>
    <h2>{headline(game.term.yours().missing())}</h2>
    <p class="result">
      "You came {if is_tied { "joint " } else { "" }}{words.ordinal(board.place(:you))} of {collectors.size}, "
      "with {board.pages(:you).with_noun("finished page", "finished pages")} and {board.points(:you)} points."
    </p>
    if most_wanted() is some(story) { <p class="most-wanted">{story}</p> }
    <div class="row">
      <button class="primary" on.click={questions.leave()}>"Play a new term"</button>
      <button on.click={questions.try_again()}>"Try this term again"</button>
    </div>
  </section>
}

fn headline(missing: [Sticker]) -> Text {
  match missing {
    [] => "You got the last sticker!"
    [last] => "All but {catalog.name(last)}."
    else => "{missing.size} stickers got away."
  }
}

fn most_wanted() -> Text? {
  sticker = try all_stickers.max_by(it => game.term.times_asked[it])
  times = game.term.times_asked[sticker]
  if times < 2 { return none }
  rarity = @run.rarity(sticker).label.lower_ascii()
  "You asked for {catalog.name(sticker)} {times} times. It was {rarity} all along."
}

view BestAndWorst() {
  found = hindsight.extremes(@run, game.term.swaps)

  <div class="extremes">
    if found is some(ends) {
      if hindsight.yours(game.term.swaps).size == 1 {
        <SwapCard title="Your only swap" swap={ends.best}/>
      } else {
        <SwapCard title="Your best swap" swap={ends.best}/>
        <SwapCard title="Your worst swap" swap={ends.worst}/>
      }
    } else {
      <p class="report">"You made no swaps this term, so there's no best or worst."</p>
    }
  </div>
}

view SwapCard(title: Str, swap: Swap) {
  deal = swap.deal
  profit = hindsight.profit(@run, swap)
  (given, got) = (hindsight.true_pence(@run, deal.gives), hindsight.true_pence(@run, deal.gets))

  <section class="report swap-card">
    <h3>{title}</h3>
    <b class="profit" class.loss={profit < 0}>{words.gain(profit)}</b>
    <small>"With {deal.partner.label} on {words.date(swap.day)}"</small>
    <Exchange gives={deal.gives} gets={deal.gets}/>
    <p>
      "You gave {words.contents(deal.gives)}, worth {money(given)}, for {words.contents(deal.gets)}, worth {money(got)}."
      if not swap.pages.is_empty() {
        " That finished {words.listed(swap.pages.map(page => Text(catalog.page_title(page))))}."
      }
    </p>
  </section>
}

view TrueRarities() {
  <section class="report">
    <h3>"The true rarities"</h3>
    <small>
      "Under each is how many came out of everyone's packets. True worth shares a packet's {money(packet_pence)} out by the odds."
    </small>
    for rarity in Rarity.all {
      <div class="tier tier-{rarity.name}">
        <h4>
          {rarity.label} " "
          <small>"{rarity.on_sheet} in {sheet_size} each, worth {money(rarity.pence)}"</small>
        </h4>
        <ul>
          for sticker in all_stickers if @run.rarity(sticker) == rarity {
            <Revealed sticker={sticker}/>
          }
        </ul>
      </div>
    }
  </section>
}

view Revealed(sticker: Sticker) {
  is_missed = not game.term.yours().has(sticker)

  <li class.missed={is_missed}>
    <StickerCard sticker={sticker}/>
    <span class="pulled">"×{game.term.playground.in_play(sticker)}"</span>
    if is_missed { <span class="stamp">"missed"</span> }
  </li>
}
