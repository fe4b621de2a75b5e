// The three ways to throw a term away, each of which asks first.
import widgets/dialog
import ../game
import ../saving { Saved }

data Question { title: Text, loss: Text, accept: Text, decline: Text }

pub fn give_up() {
  replace_if_sure(
    Saved {},
    Question {
      title: "Give up this term?",
      loss: "Your album and your points will be lost.",
      accept: "Give up",
      decline: "Keep playing",
    },
  )
}

pub fn leave() {
  replace_if_sure(Saved {}, about_results("Play a new term?", "Choose a term"))
}

pub fn try_again() {
  replace_if_sure(
    saving.new_term(game.number),
    about_results("Try this term again?", "Start again"),
  )
}

fn about_results(title: Text, accept: Text) -> Question {
  Question { title, loss: "These results will be lost.", accept, decline: "Keep my results" }
}

// A yes replaces only the game that was on show when you were asked.
action replace_if_sure(next: Saved, question: Question) {
  skip if running

  seen = copy saving.shown
  is_sure = await dialog.confirm(
    question.title,
    detail: question.loss,
    accept: question.accept,
    decline: question.decline,
    is_destructive: true,
  )
  if is_sure { _ = saving.save(next, seen) }
}
