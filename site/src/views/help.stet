// The rules of the game, in a dialog.
import icons { Icon }
import widgets/dialog
import ../game
import ../rules/calendar {
  full_album_points, minutes_a_turn, points_a_page, points_a_spare_day, turns_a_recess,
  weekly_pence,
}
import ../rules/haggling { max_bundle }
import ../rules/packets { packet_pence, packet_size }
import ./words { money }

pub view HelpButton() {
  var is_open = false

  <button class="ghost" aria-label="How to play" on.click={@is_open = true}>
    <Icon name={icons.circle_help}/>
    <span class="help-label">"How to play"</span>
  </button>
  if @is_open {
    <dialog.Dialog class="help" aria-label="The rules" on.close={@is_open = false}>
      <h2 tabindex="-1" autofocus>"How to play"</h2>
      <Rules/>
      <footer><button class="primary" on.click={@is_open = false}>"Got it"</button></footer>
    </dialog.Dialog>
  }
}

view Rules() {
  <dl>
    <Rule title="Finish pages" icon={icons.star}>
      "A finished page earns {points_a_page} points, and {points_a_spare_day} more for each day of term that's left. "
      "A full album earns another {full_album_points}."
    </Rule>
    <Rule title="Rip it, or swap it sealed" icon={icons.gift}>
      "You get {money(weekly_pence)} each Monday, and a packet of {packet_size} costs {money(packet_pence)}. "
      "Some creatures are secretly much rarer than others, and they're different ones each term. "
      "Packets that are still sealed when term ends are opened for you."
    </Rule>
    <Rule title="Make recess count" icon={icons.clock}>
      "It lasts {turns_a_recess * minutes_a_turn} minutes. An offer takes {minutes_a_turn}, and so does asking a price or buying a packet. "
      "Opening packets and shaking on a classmate's offer are free."
    </Rule>
    <Rule title="Offer what they need" icon={icons.handshake}>
      "Put up to {max_bundle} things on each side, and use + and − to give several of one creature. A sticker can be peeled out of an album until its page is finished, but spares come cheaper. "
      "A face on a gap in your album shows who has a spare. Click the gap to go and ask."
    </Rule>
    <Rule title="Ask their price" icon={icons.tag}>
      "Pick what you want and nothing to give, and you can ask their price. They pick up to {max_bundle} of your spares and sealed packets, and that's their offer, unless they'd gain nothing by it. "
      "Asking withdraws any earlier offer of theirs, and they remember it just as they do a refusal."
    </Rule>
    if not game.is_started or game.term.has_fence { <FenceRule/> }
    <Rule title="Don't look desperate" icon={icons.eye}>
      "Each time you're refused, the price of what you asked for goes up, and word gets round overnight. "
      "Asking for a few decoys along with it spreads the suspicion thin. Most classmates forget, if you can wait."
    </Rule>
  </dl>
}

view FenceRule() {
  <Rule title="Take spares to the fence" icon={icons.fence}>
    "Each day the infants have one sealed packet, for one spare each of three different creatures from that day's page. Your album shows each page's day. "
    "A trade takes {minutes_a_turn} minutes and no money, and they never refuse or give anything back. "
    "A classmate's sticker is marked “for fence” if it would give you another creature to trade. "
    "If the packet is still there at the bell, a classmate may take it."
  </Rule>
}

view Rule(title: Str, icon: icons.Drawing, children: view()) {
  <div>
    <dt><Icon name={icon}/>{title}</dt>
    <dd>children()</dd>
  </div>
}
