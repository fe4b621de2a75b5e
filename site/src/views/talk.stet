// What the classmates say, and the faces that they make.
import ../art/catalog
import ../art/portrait { Mood }
import ../rules/classmates { Classmate }
import ../rules/haggling { Gap }
import ../rules/term { Term }

pub table habit(who: Classmate) -> Str {
  :priya => "Counts every spare, and forgets nothing."
  :dex   => "Puts the price up fast once he knows what you need."
  :mabel => "Tells everyone what you asked for."
  :otto  => "Will pay well for a sealed packet."
  :wren  => "Asks for little, and soon forgets."
}

table greeting(who: Classmate) -> Str {
  :priya => "I've been keeping a tally. What are you offering?"
  :dex   => "Looking for anything in particular?"
  :mabel => "Go on, what do you need? I won't tell a soul."
  :otto  => "Got any that aren't opened yet?"
  :wren  => "Oh, hello. Are we swapping?"
}

fn teasing(who: Classmate, name: Str) -> Text {
  match who {
    :priya => "My notes say that you need {name}."
    :dex => "Word is, someone's desperate for {name}."
    :mabel => "Everybody knows you're after {name}!"
    :otto => "Still no {name}? It could be in the next packet!"
    :wren => "Was it you who wanted {name}?"
  }
}

table refusal(who: Classmate, gap: Gap) -> Str {
  :priya | :narrow   => "Close, but I've done the sums."
  :priya | :wide     => "That doesn't add up."
  :priya | :hopeless => "That's not even nearly fair."
  :dex   | :narrow   => "Nearly. You want it, don't you?"
  :dex   | :wide     => "You'll have to do better than that."
  :dex   | :hopeless => "Ha! Not in a million years."
  :mabel | :narrow   => "Ooh, so close!"
  :mabel | :wide     => "No. But how interesting that you asked."
  :mabel | :hopeless => "Never! Wait till the others hear."
  :otto  | :narrow   => "Argh, almost!"
  :otto  | :wide     => "Nah. That's boring."
  :otto  | :hopeless => "No way! No way!"
  :wren  | :narrow   => "Hmm. Very nearly."
  :wren  | :wide     => "I don't think so, sorry."
  :wren  | :hopeless => "Oh, I couldn't possibly."
}

table price(who: Classmate) -> Str {
  :priya => "I've worked it out, and this is my price."
  :dex   => "Since you ask, it'll cost you this."
  :mabel => "Ooh, you want that? Here's my price, just between us."
  :otto  => "Easy! Give me this, and it's yours!"
  :wren  => "Would this be all right? It's all I'd want."
}

table nothing_to_pick(who: Classmate) -> Str {
  :priya => "I've checked twice, and you've nothing to tempt me."
  :dex   => "With what? You've nothing to tempt me."
  :mabel => "You've nothing to tempt me. Wait till the others hear!"
  :otto  => "Not even a packet? You've nothing to tempt me!"
  :wren  => "Sorry, but you've nothing to tempt me."
}

table not_enough(who: Classmate) -> Str {
  :priya => "I've added up your best spares, and it's not enough."
  :dex   => "For that? The best you can spare is not enough."
  :mabel => "I've had a good look at your spares, and it's not enough!"
  :otto  => "Is that all you can spare? It's not enough!"
  :wren  => "I'm sorry, but what you can spare is not enough."
}

table handshake(who: Classmate) -> Str {
  :priya => "Deal. I'll write that down."
  :dex   => "Deal. No swapsies back."
  :mabel => "Deal! I can't wait to tell everyone."
  :otto  => "Deal! Deal! Deal!"
  :wren  => "Deal. I hope it likes its new home."
}

pub fn line(term: Term, who: Classmate) -> Text {
  match term.remark(who) {
    :handshake => handshake(who)
    :refusal(gap, _) => refusal(who, gap)
    :price(_) if term.proposal(who) is not none => price(who)
    :nothing_to_pick => nothing_to_pick(who)
    :not_enough => not_enough(who)
    else =>
      term.bench.mind(who).hunch().map(it => teasing(who, catalog.name(it))) else greeting(who)
  }
}

pub fn mood(term: Term, who: Classmate) -> Mood {
  match term.remark(who) {
    :handshake => :pleased
    :refusal(:narrow, _) | :nothing_to_pick | :not_enough => :doubtful
    :refusal(_, _) => :scornful
    else => if term.bench.mind(who).hunch() is none { :calm } else { :sly }
  }
}
