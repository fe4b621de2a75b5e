// The five classmates along the wall, each with what they think you're after.
import widgets/tabs
import ../art/catalog
import ../art/portrait { Portrait }
import ../art/schoolyard { Schoolyard }
import ../art/sticker_card { CreatureArt }
import ../draft
import ../game
import ../rules/classmates { Classmate }
import ../rules/mind { Mind, suspicion_per_ask }
import ../rules/stickers { Sticker }
import ./talk

pub view Yard(children: view()) {
  <section id="playground" class="yard" aria-label="The playground">
    <div class="scene">
      <div class="backdrop"><Schoolyard/></div>
      <tabs.Tabs
        id="yard"
        aria-label="Classmates"
        items={Classmate.all}
        selected={draft.partner}
        on.select={draft.talk_to(value)}
      >
        view label(who) { <Kid who={who}/> }
      </tabs.Tabs>
    </div>
    <tabs.Panel id="yard" class="conversation">
      <Speech who={draft.partner}/>
      children()
    </tabs.Panel>
  </section>
}

view Kid(who: Classmate) {
  mind = game.term.bench.mind(who)

  <span class="kid kid-{who.name}" class.chosen={who == draft.partner}>
    <span class="portrait"><Portrait who={who} mood={talk.mood(game.term, who)}/></span>
    <span class="name-tag">
      <strong>{who.label}</strong> " "
      <small>"★ {game.term.scoreboard.points(:classmate(who))}"</small>
    </span>
    if game.term.proposal(who) is not none { <span class="psst">"Psst!"</span> }
    if mind.hunch() is some(sticker) {
      <Thought mind={mind} sticker={sticker} key={sticker}/>
    }
  </span>
}

fn is_sure_of(mind: Mind, sticker: Sticker) -> Bool { mind.suspicion[sticker] > suspicion_per_ask }

fn describe_hunch(mind: Mind, sticker: Sticker) -> Text {
  verb = if is_sure_of(mind, sticker) { "is sure" } else { "suspects" }
  "{mind.owner.label} {verb} you need {catalog.name(sticker)}"
}

view Thought(mind: Mind, sticker: Sticker) {
  is_sure = is_sure_of(mind, sticker)
  description = describe_hunch(mind, sticker)

  <span
    class="thought"
    class.sure={is_sure}
    role="img"
    aria-label={description}
    data-tip={description}
  >
    <CreatureArt sticker={sticker}/>
    <b>
      if is_sure { "!" } else { "?" }
    </b>
  </span>
}

view Speech(who: Classmate) {
  line = talk.line(game.term, who)
  mind = game.term.bench.mind(who)

  <div id="speech" class="speech">
    <p role="status"><q key="{game.term.turns_left} {line}">{line}</q></p>
    <small>"{talk.habit(who)} Loves the {catalog.page_title(who.favorite)} page."</small>
    if mind.hunch() is some(sticker) { <small>" {describe_hunch(mind, sticker)}."</small> }
  </div>
}
