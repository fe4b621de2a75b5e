// The tuck shop, and the bell that ends the day.
import ../game
import ../rules/calendar { minutes_a_turn, term_days, turns_a_recess }
import ../rules/packets { packet_pence }
import ./presses { press_guard }
import ./words { money }

pub view TuckShop() {
  live press = press_guard()

  <div class="errand shop">
    <span class="errand-art"><Coins/></span>
    <p>"{money(game.term.purse())} to spend"</p>
    <button
      disabled={not game.can_play(:buy_packet)}
      on.click={if @press.counts() { _ = game.play(:buy_packet) }}
    >
      "Buy a packet " <small>"{money(packet_pence)}, {minutes_a_turn} min"</small>
    </button>
  </div>
}

view Coins() {
  <svg
    viewBox="0 0 40 40"
    aria-hidden="true"
    stroke="#2d2440"
    stroke-width="1.8"
    stroke-linejoin="round"
  >
    <circle cx="25" cy="15" r="13" fill="#e39a5c"/>
    <path d="M15 10l11 5l3 12l-8 10H9L1 27l3-12Z" fill="#d9dde6"/>
    <circle cx="15" cy="24" r="7" fill="none" stroke-width="1.2"/>
  </svg>
}

pub view Bell() {
  live press = press_guard()
  turns = game.term.turns_left

  <div class="errand bell">
    <span class="errand-art"><RecessClock turns={turns}/></span>
    <p>
      if turns == 0 { "Recess is over" } else { "{turns * minutes_a_turn} minutes of recess" }
    </p>
    <button class.primary={turns == 0} on.click={if @press.counts() { _ = game.play(:ring_bell) }}>
      if game.term.day == term_days { "End the term" } else { "Next day" }
    </button>
  </div>
}

// The green wedge is the time that's left. It's a circle's stroke, so that it can shrink smoothly.
view RecessClock(turns: Int) {
  <svg viewBox="0 0 40 40" aria-hidden="true" fill="none">
    <circle cx="20" cy="20" r="18" fill="white"/>
    <circle
      class="time-left"
      cx="20"
      cy="20"
      r="9"
      pathLength={turns_a_recess}
      stroke="#6fd39b"
      stroke-width="18"
      stroke-dasharray="{turns} {turns_a_recess}"
      transform="rotate(-90 20 20)"
      style.transition="stroke-dasharray 0.4s"
    />
    <circle cx="20" cy="20" r="18" stroke="#2d2440" stroke-width="2"/>
    <path d="M20 2V20l15.6 9M20 20L4.4 29" stroke="#2d2440" stroke-width="1.5"/>
  </svg>
}
