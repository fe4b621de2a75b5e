// The infants at the fence, and the three spares that you're choosing for them.
import ../art/catalog
import ../art/fence_art { FenceArt }
import ../art/sticker_card { StickerCard }
import ../draft
import ../game
import ../rules/calendar { minutes_a_turn }
import ../rules/fence { spares_a_packet }
import ../rules/stickers { Bundle, Sticker }
import ./presses { press_guard }
import ./warnings { EndingWarning }
import ./words

var picked: List<Sticker> = []

live page = fence.page_wanted(game.term.day)
live obstacle = game.term.obstacle_at_fence()

// While you're short you can still start choosing, since a swap or a packet may bring the rest.
live choices: List<Sticker> = if game.term.is_packet_at_fence() and game.term.turns_left > 0 {
  fence.spares_wanted(game.term.yours(), game.term.day)
} else {
  []
}

live chosen = @choices.filter(it => @picked.has(it))

task clear_on_fresh_start {
  restart on game.fresh_start

  @picked = []
}

// Lets go of a spare that has been swapped away, so that it isn't chosen again if another turns up.
task tidy {
  restart on @choices

  @picked = @chosen
}

fn toggle(sticker: Sticker) {
  @picked = if @chosen.has(sticker) {
    @chosen.filter(it => it != sticker)
  } else {
    @chosen + [sticker]
  }
}

fn trade() {
  if game.play(:trade_at_fence(@chosen)) { draft.tidy() }
}

// The focus goes too, so that Tab carries on among the spares.
fn go_to_fence() {
  Window.scroll_into_view("fence")
  Window.focus("fence")
}

pub view FenceLink() {
  if @obstacle is none {
    <a class="fence-link" href="#fence" on.click.prevent={go_to_fence()}>
      "The infants will trade"
    </a>
  }
}

pub view Fence() {
  live press = press_guard()

  <section id="fence" class="fence theme-{@page}" aria-label="The fence" tabindex="-1">
    <div class="scene"><FenceArt has_packet={game.term.is_packet_at_fence()}/></div>
    <header>
      <h2>"The infants want {catalog.page_title(@page)} today"</h2>
      <small>"They have one sealed packet a day, for one spare each of three creatures."</small>
    </header>
    <ul>
      for sticker in stickers.stickers_on(@page) { <Choice sticker={sticker}/> }
    </ul>
    <footer>
      <div role="status">
        <p>{summary()}</p>
        <EndingWarning move={:trade_at_fence(@chosen)}/>
      </div>

      // The button keeps the focus once it has been pressed.
      <button
        aria-disabled={not game.can_play(:trade_at_fence(@chosen))}
        on.click={if @press.counts() { trade() }}
      >
        "Trade " <small>"{minutes_a_turn} min"</small>
      </button>
    </footer>
  </section>
}

view Choice(sticker: Sticker) {
  spares = game.term.yours().spares_of(sticker)
  is_chosen = @chosen.has(sticker)

  <li class.has-spare={spares > 0}>
    <button
      class="plain choice"
      aria-label="Give the infants {catalog.name(sticker)}"
      aria-pressed={is_chosen}
      disabled={not is_chosen and (not @choices.has(sticker) or @chosen.size == spares_a_packet)}
      on.click={toggle(sticker)}
    >
      <StickerCard sticker={sticker}/>
    </button>
    <span class="spares">{spares.with_noun("spare", "spares")}</span>
  </li>
}

fn summary() -> Text {
  match @obstacle {
    some(:packet_gone) => "Today's packet has gone."
    some(:short(1)) => "You're one creature short."
    some(:short(creatures)) => "You're {words.spelled(creatures)} creatures short."
    some(:recess_over) => "Recess is over, so there's no time to trade."
    none if @chosen.is_empty() => "Pick three of your spares."
    none if @chosen.size < spares_a_packet =>
      "Pick {words.spelled(spares_a_packet - @chosen.size)} more."
    none => "You give {words.contents(Bundle { stickers: @chosen })} for a sealed packet."
  }
}
