// Who you're talking to.
import ./rules/classmates { Classmate }

pub var partner = Classmate.priya

pub fn talk_to(who: Classmate) { @partner = who }
