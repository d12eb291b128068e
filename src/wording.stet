// Puts what happens on stage into words. They use names, and never he, she or it.
import ./prose
import ./stage { Complaint, Consequence, Offense, Protest }

pub fn protest(objection: Protest) -> Text {
  "{objection.singer.title} protests: \"{complaint(objection.complaint)}\""
}

fn complaint(grievance: Complaint) -> Text {
  match grievance {
    :is_dead => "I am dead! Has nobody been listening?"
    :already_holds(prop) => "I am already holding {prop.title}!"
    :does_not_hold(prop) => "But I don't have {prop.title}!"
    :is_not_a_weapon(prop) => "Stab someone? With {prop.title}?"
    :is_not_a_potion(prop) => "Nobody could swallow {prop.title}!"
    :does_not_love(singer) => "But I am not in love with {singer.title}!"
    :has_nothing_to_forgive(singer) => "Forgive {singer.title}? Whatever for?"
    :is_married => "I am married already!"
  }
}

pub fn consequence(event: Consequence) -> Text {
  match event {
    :robbed(victim, prop) => "{victim.title} has been robbed of {prop.title}!"
    :forsakes(lover, former) => "{lover.title} forgets all about {former.title}."
    :loves_again(lover) => "For {lover.title}, this is nothing new."
    :dies(victim) => "{victim.title} dies, eventually."
    :revives(drinker) => "{drinker.title} returns to life, in excellent voice."
    :enchanted(drinker, beloved) => "{drinker.title}, enchanted, now loves only {beloved.title}."
    :pardoned(offenses) => "No more is said about {prose.series(offenses.map(o => offense(o)))}."
  }
}

pub fn offense(wrong: Offense) -> Text {
  match wrong {
    :theft(prop) => "the theft of {prop.title}"
    :spurning => "the spurning"
    :stabbing => "the stabbing"
  }
}
