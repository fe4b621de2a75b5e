// The five minds together, and how news gets round them.
import ./classmates { Classmate, classmate_count }
import ./mind { Mind }
import ./stickers { Sticker }

// Mabel tells everyone. The others tell only whoever sits next to them.
const chatterbox = Classmate.mabel

pub type Bench { minds: [Mind; classmate_count] }
  claim every who: Classmate { @minds[Int(who)].owner == who }
  // Only asking and gossip make anyone more suspicious.
  claim every method except [remember_request, gossip] { @suspects_no_more_than(old self) }

pub spec fn Bench.suspects_no_more_than(self, earlier: Bench) -> Bool {
  every who: Classmate {
    every it: Sticker { @mind(who).suspicion[it] <= earlier.mind(who).suspicion[it] }
  }
}

pub fn Bench.new() -> Bench {
  Bench { minds: [Mind(:priya), Mind(:dex), Mind(:mabel), Mind(:otto), Mind(:wren)] }
}

pub fn Bench.mind(self, who: Classmate) -> read Mind {
  claim result.owner == who

  @minds[Int(who)]
}

pub fn Bench.show(edit self, who: Classmate, stickers: [Sticker]) { @minds[Int(who)].see(stickers) }

pub fn Bench.show_everyone(edit self, stickers: [Sticker]) {
  for who in Classmate.all { @show(who, stickers) }
}

pub fn Bench.show_yours(edit self, who: Classmate, stickers: [Sticker]) {
  @minds[Int(who)].see_you_with(stickers)
}

pub fn Bench.remember_request(edit self, who: Classmate, stickers: [Sticker]) {
  proved require @mind(who).has_room_for(stickers)

  @minds[Int(who)].remember_request(stickers)
}

// On the way home, each passes on their hunch at half its strength. A rumor takes a day for each
// step, so everyone speaks from what they believed when the bell rang.
pub fn Bench.gossip(edit self) {
  // A rumor is never stronger than what somebody already believed.
  claim every who: Classmate {
    every it: Sticker {
      any teller: Classmate {
        @mind(who).suspicion[it] <= (old self).mind(teller).suspicion[it]
      }
    }
  }

  at_the_bell = copy @minds
  for teller in at_the_bell {
    sticker = teller.hunch() else continue
    for listener in audience(teller.owner) {
      @minds[Int(listener)].hear_rumor(sticker, teller.suspicion[sticker] / 2)
    }
  }
}

fn audience(teller: Classmate) -> List<Classmate> {
  if teller == chatterbox { Classmate.all.filter(it => it != teller) } else { [teller.neighbor(1)] }
}

pub fn Bench.sleep(edit self) {
  for who in Classmate.all { @minds[Int(who)].sleep() }
}
