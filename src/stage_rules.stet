// The terms in which the stage's claims are stated. None of this runs.
part of stage

// Every prop is on the grass, and nobody has loved, wronged, married or died.
pub spec fn is_bare(stage: Stage) -> Bool {
  stage.holders.size == 0
    and stage.beloved.size == 0
    and stage.spouses.size == 0
    and stage.dead.size == 0
    and stage.wrongs.size == 0
}

// What `Stage.act` claims of a deed, for the claims about a whole performance.
pub spec fn is_outcome_of(outcome: Outcome, before: Stage, deed: Deed, after: Stage) -> Bool {
  match outcome {
    :done(remark) => is_possible(before, deed)
      and has_effect(before, deed, after)
      and is_true_remark(remark, before, deed, after)
    :protested(protest) => not is_possible(before, deed)
      and is_grounded(protest, before, deed)
      and identical(after, before)
  }
}

// This is an opera, so the dead may still sing, and be loved, dosed or forgiven.
spec fn is_possible(stage: Stage, deed: Deed) -> Bool {
  deed is :sings(_)
    or (not stage.dead.has(deed.actor()) and match deed {
      :sings(_) | :loves(_, _) => true
      :takes(taker, prop) => stage.holders.get(prop) != taker
      :gives(giver, receiver, prop) =>
        stage.holders.get(prop) == giver and not stage.dead.has(receiver)
      :spurns(spurner, suitor) =>
        stage.beloved.get(suitor) == spurner and not stage.dead.has(suitor)
      :stabs(killer, victim, prop) =>
        prop == :dagger and stage.holders.get(prop) == killer and not stage.dead.has(victim)
      :doses(doser, _, prop) => prop == :elixir and stage.holders.get(prop) == doser
      :forgives(victim, culprit) => any wrong in stage.wrongs {
        wrong.victim == victim and wrong.culprit == culprit and not wrong.is_forgiven
      }
      :marries(first, second) => not stage.dead.has(second)
        and not stage.spouses.has(first)
        and not stage.spouses.has(second)
        and stage.beloved.get(first) == second
        and stage.beloved.get(second) == first
    })
}

// The complaint is true of the singer who makes it, and is a reason that this deed can't be done.
spec fn is_grounded(protest: Protest, stage: Stage, deed: Deed) -> Bool {
  singer = protest.singer
  is_actor = singer == deed.actor()
  match protest.complaint {
    :is_dead => stage.dead.has(singer) and match deed {
      :sings(_) => false
      :gives(_, other, _) | :stabs(_, other, _) => is_actor or singer == other
      :spurns(_, other) | :marries(_, other) => is_actor or singer == other
      else => is_actor
    }
    :already_holds(prop) => deed == :takes(singer, prop) and stage.holders.get(prop) == singer
    :does_not_hold(prop) => is_actor
      and deed is :gives(_, _, used) | :stabs(_, _, used) | :doses(_, _, used)
      and used == prop
      and stage.holders.get(prop) != singer
    :is_not_a_weapon(prop) =>
      is_actor and deed is :stabs(_, _, used) and used == prop and prop != :dagger
    :is_not_a_potion(prop) =>
      is_actor and deed is :doses(_, _, used) and used == prop and prop != :elixir
    :does_not_love(other) => stage.beloved.get(singer) != other
      and (deed == :spurns(other, singer)
        or deed == :marries(singer, other)
        or deed == :marries(other, singer))
    :has_nothing_to_forgive(culprit) =>
      deed == :forgives(singer, culprit) and grudges(stage.wrongs, singer, culprit).size == 0
    :is_married => stage.spouses.has(singer)
      and deed is :marries(first, second)
      and (singer == first or singer == second)
  }
}

// There's no remark only if nobody was robbed, killed, revived, dosed or forgiven, and no love
// ended or was declared again.
spec fn is_true_remark(remark: Consequence?, before: Stage, deed: Deed, after: Stage) -> Bool {
  match remark {
    some(:robbed(victim, prop)) => deed == :takes(deed.actor(), prop)
      and before.holders.get(prop) == victim
      and after.holders.get(prop) != victim
    some(:forsakes(lover, former)) => deed is :loves(_, _) | :spurns(_, _)
      and before.beloved.get(lover) == former
      and after.beloved.get(lover) != former
    some(:loves_again(lover)) =>
      deed is :loves(actor, other) and actor == lover and before.beloved.get(lover) == other
    some(:dies(victim)) => not before.dead.has(victim) and after.dead.has(victim)
    some(:revives(drinker)) => before.dead.has(drinker) and not after.dead.has(drinker)
    some(:enchanted(drinker, doser)) =>
      deed == :doses(doser, drinker, :elixir) and not before.dead.has(drinker)
    some(:pardoned(offenses)) =>
      deed is :forgives(victim, culprit) and offenses == grudges(before.wrongs, victim, culprit)
    none => match deed {
      :sings(_) | :gives(_, _, _) | :marries(_, _) => true
      :takes(_, prop) => not before.holders.has(prop)
      :loves(lover, _) => not before.beloved.has(lover)
      :spurns(spurner, _) => after.beloved.get(spurner) == before.beloved.get(spurner)
      :stabs(_, _, _) | :doses(_, _, _) | :forgives(_, _) => false
    }
  }
}

// What the victim has yet to forgive the culprit for, oldest first.
spec fn grudges(wrongs: [Wrong], victim: Singer, culprit: Singer) -> [Offense] {
  wrongs
    .filter(wrong => wrong.victim == victim and wrong.culprit == culprit and not wrong.is_forgiven)
    .map(wrong => wrong.offense)
}

// All of the stage after a deed that was possible.
spec fn has_effect(before: Stage, deed: Deed, after: Stage) -> Bool {
  (every prop: Prop { after.holders.get(prop) == holder_after(before, deed, prop) })
    and (every singer: Singer {
      after.beloved.get(singer) == beloved_after(before, deed, singer)
    })
    and (every singer: Singer {
      after.spouses.get(singer) == spouse_after(before, deed, singer)
    })
    and (every singer: Singer {
      after.dead.has(singer) == is_dead_after(before, deed, singer)
    })
    and after.wrongs == wrongs_after(before, deed)
}

spec fn holder_after(stage: Stage, deed: Deed, prop: Prop) -> Singer? {
  match deed {
    :takes(taker, taken) if taken == prop => taker
    :gives(_, receiver, gift) if gift == prop => receiver
    else => stage.holders.get(prop)
  }
}

spec fn beloved_after(stage: Stage, deed: Deed, singer: Singer) -> Singer? {
  match deed {
    :loves(lover, other) if lover == singer => other
    :doses(doser, drinker, _) if drinker == singer and not stage.dead.has(singer) => doser
    :spurns(spurner, suitor) if spurner == singer and stage.beloved.get(singer) == suitor => none
    else => stage.beloved.get(singer)
  }
}

spec fn spouse_after(stage: Stage, deed: Deed, singer: Singer) -> Singer? {
  match deed {
    :marries(first, second) if first == singer => second
    :marries(first, second) if second == singer => first
    else => stage.spouses.get(singer)
  }
}

spec fn is_dead_after(stage: Stage, deed: Deed, singer: Singer) -> Bool {
  match deed {
    :stabs(_, victim, _) if victim == singer => true
    :doses(_, drinker, _) if drinker == singer => false
    else => stage.dead.has(singer)
  }
}

spec fn wrongs_after(stage: Stage, deed: Deed) -> [Wrong] {
  match deed {
    :takes(culprit, prop) if stage.holders.get(prop) is some(victim) =>
      stage.wrongs + [Wrong { culprit, victim, offense: :theft(prop) }]
    :spurns(culprit, victim) => stage.wrongs + [Wrong { culprit, victim, offense: :spurning }]
    :stabs(culprit, victim, _) => stage.wrongs + [Wrong { culprit, victim, offense: :stabbing }]
    :forgives(victim, culprit) => after_pardon(stage.wrongs, victim, culprit)
    else => stage.wrongs
  }
}

spec fn after_pardon(wrongs: [Wrong], victim: Singer, culprit: Singer) -> [Wrong] {
  wrongs.map(wrong => {
    is_covered = wrong.victim == victim and wrong.culprit == culprit
    Wrong { ..wrong, is_forgiven: wrong.is_forgiven or is_covered }
  })
}
