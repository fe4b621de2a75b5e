// The first screen, where a term is chosen.
import ../art/sticker_card { StickerCard }
import ../game
import ../rules/packets { TermNumber, is_complete, suggest_term }
import ../rules/stickers { Sticker }
import ../saving
import ./help { HelpButton }

const fan: List<Sticker> = [4, 6, 13, 23, 26]

pub view Cover() {
  var number = "{suggest_term()}"
  live chosen: TermNumber? = parse_number(@number)

  <main class="cover">
    <div class="fan" aria-hidden="true">
      for sticker in fan { <div><StickerCard sticker={sticker}/></div> }
      <div><span class="gap">"?"</span></div>
    </div>
    <h1>"The Last Sticker"</h1>
    <p class="tagline">
      "Thirty creatures, three weeks of term, and five classmates who are working out which one you'd give anything for."
    </p>
    if saving.is_unreadable {
      <p class="unreadable" role="alert">"Your saved term couldn't be read."</p>
    }
    <form on.submit={if @chosen is some(valid) { game.start(valid) }}>
      <button class="primary" disabled={@chosen is none}>"Start the term"</button>
      <label>"Term number" <input inputmode="numeric" value={edit @number}/></label>
    </form>
    <p class="hint" role="status">
      match @chosen {
        none => "Choose a number from 1 to 9999."
        some(term) if not is_complete(term) => <strong>
          "In this term, some creature may never turn up."
        </strong>
        else => "A friend who plays the same number gets the same packets."
      }
    </p>
    <HelpButton/>
  </main>
}

fn parse_number(text: Str) -> TermNumber? { TermNumber.of(try text.trim().to_int()) }
