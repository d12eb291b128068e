// Follows who holds, loves and has forgiven what, and decides what the singers refuse to do.
part stage_rules

import ./cast { Prop, Singer }

// The first singer is the one who acts.
pub type Deed =
  | sings(Singer)
  | takes(Singer, Prop)
  | gives(Singer, Singer, Prop)
  | loves(Singer, Singer)
  | spurns(Singer, Singer)
  | stabs(Singer, Singer, Prop)
  | doses(Singer, Singer, Prop)
  | forgives(Singer, Singer)
  | marries(Singer, Singer)

pub fn Deed.actor(self) -> Singer {
  match self {
    :sings(actor) | :takes(actor, _) => actor
    :gives(actor, _, _) | :stabs(actor, _, _) | :doses(actor, _, _) => actor
    :loves(actor, _) | :spurns(actor, _) | :forgives(actor, _) | :marries(actor, _) => actor
  }
}

pub type Offense = theft(Prop) | spurning | stabbing
pub data Wrong { culprit: Singer, victim: Singer, offense: Offense, is_forgiven: Bool = false }

pub type Complaint =
  | is_dead
  | already_holds(Prop)
  | does_not_hold(Prop)
  | is_not_a_weapon(Prop)
  | is_not_a_potion(Prop)
  | does_not_love(Singer)
  | has_nothing_to_forgive(Singer)
  | is_married

pub data Protest { singer: Singer, complaint: Complaint }

// What follows from a deed, beyond what its line says.
pub type Consequence =
  | robbed(victim: Singer, Prop)
  | forsakes(lover: Singer, former: Singer)
  | loves_again(Singer)
  | dies(Singer)
  | revives(Singer)
  | enchanted(drinker: Singer, beloved: Singer)
  | pardoned(List<Offense>)

pub type Outcome = done(Consequence?) | protested(Protest)

pub type Stage {
  pub readonly holders: Map<Prop, Singer> = Map(),
  pub readonly beloved: Map<Singer, Singer> = Map(),  // A heart has room for one at a time.
  pub readonly spouses: Map<Singer, Singer> = Map(),
  pub readonly dead: Set<Singer> = Set(),
  pub readonly wrongs: List<Wrong> = [],
}
  // Marriage goes both ways, so nobody is married to two people.
  claim every singer, spouse in @spouses { @spouses.get(spouse) == singer }

pub fn Stage.new() -> Stage { Stage {} }

pub fn Stage.holds(self, singer: Singer, prop: Prop) -> Bool { @holders.get(prop) == singer }

pub fn Stage.loves(self, lover: Singer, other: Singer) -> Bool { @beloved.get(lover) == other }

pub fn Stage.act(edit self, deed: Deed) -> Outcome {
  claim (result is :done(_)) == is_possible(old self, deed)
  claim if result is :protested(_) { identical(self, old self) }

  // A deed that's done has its effect, and no other.
  claim if result is :done(_) { has_effect(old self, deed, self) }

  // A protest is a true objection to this deed, and a remark says what really followed from it.
  claim if result is :protested(protest) { is_grounded(protest, old self, deed) }
  claim if result is :done(remark) { is_true_remark(remark, old self, deed, self) }

  // The dead change nothing.
  claim if (old @dead).has(deed.actor()) { identical(self, old self) }

  // Nobody dies, unless the singer who holds the dagger stabs them with it.
  claim every singer: Singer {
    if @dead.has(singer) and not (old @dead).has(singer) {
      deed is :stabs(killer, victim, :dagger)
        and victim == singer
        and (old @holders).get(:dagger) == killer
    }
  }

  // No wrong is forgotten, a pardon is never taken back, and only the victim can give one.
  claim @wrongs.size >= (old @wrongs).size and every at, wrong in old @wrongs {
    @wrongs[at] == wrong
      or (deed == :forgives(wrong.victim, wrong.culprit)
        and @wrongs[at] == Wrong { ..wrong, is_forgiven: true })
  }

  // Nothing ends a marriage.
  claim every singer, spouse in old @spouses { @spouses.get(singer) == spouse }

  // A prop moves only to someone who takes it, or who is given it by its holder.
  claim every prop: Prop {
    @holders.get(prop) == (old @holders).get(prop) or match deed {
      :takes(taker, taken) => taken == prop and @holders.get(prop) == taker
      :gives(giver, receiver, gift) =>
        gift == prop and (old @holders).get(prop) == giver and @holders.get(prop) == receiver
      else => false
    }
  }

  // Nobody is married off unless both are alive and in love with each other.
  claim every singer, spouse in @spouses {
    (old @spouses).get(singer) == spouse
      or (@beloved.get(singer) == spouse and not @dead.has(singer))
  }

  if @protest(deed) is some(protest) { return :protested(protest) }
  :done(@carry_out(deed))
}

fn Stage.protest(self, deed: Deed) -> Protest? {
  if deed is not :sings(_) and @unless_alive(deed.actor()) is some(protest) { return protest }

  match deed {
    :sings(_) | :loves(_, _) => none
    :takes(taker, prop) => protest_if(@holds(taker, prop), taker, :already_holds(prop))
    :gives(giver, receiver, prop) => @unless_holding(giver, prop) else @unless_alive(receiver)
    :spurns(spurner, suitor) => @unless_alive(suitor) else @unless_loving(suitor, spurner)
    :stabs(killer, victim, prop) => protest_if(prop != :dagger, killer, :is_not_a_weapon(prop))
      else @unless_holding(killer, prop)
      else @unless_alive(victim)
    :doses(doser, _, prop) =>
      protest_if(prop != :elixir, doser, :is_not_a_potion(prop)) else @unless_holding(doser, prop)
    :forgives(victim, culprit) => {
      has_grudge = @wrongs.any(wrong => wrong.is_grudge(victim, culprit))
      protest_if(not has_grudge, victim, :has_nothing_to_forgive(culprit))
    }
    :marries(first, second) =>
      @unless_alive(second) else @unless_willing(first, second) else @unless_willing(second, first)
  }
}

fn protest_if(is_wrong: Bool, singer: Singer, complaint: Complaint) -> Protest? {
  if is_wrong { Protest { singer, complaint } } else { none }
}

fn Stage.unless_alive(self, singer: Singer) -> Protest? {
  protest_if(@dead.has(singer), singer, :is_dead)
}

fn Stage.unless_holding(self, singer: Singer, prop: Prop) -> Protest? {
  protest_if(not @holds(singer, prop), singer, :does_not_hold(prop))
}

fn Stage.unless_loving(self, lover: Singer, other: Singer) -> Protest? {
  protest_if(not @loves(lover, other), lover, :does_not_love(other))
}

fn Stage.unless_willing(self, singer: Singer, partner: Singer) -> Protest? {
  protest_if(@spouses.has(singer), singer, :is_married) else @unless_loving(singer, partner)
}

fn Wrong.is_grudge(self, victim: Singer, culprit: Singer) -> Bool {
  @victim == victim and @culprit == culprit and not @is_forgiven
}

fn Stage.carry_out(edit self, deed: Deed) -> Consequence? {
  proved require is_possible(self, deed)

  match deed {
    :sings(_) => none
    :takes(taker, prop) => {
      holder = @holders.get(prop)
      @holders[prop] = taker
      victim = try holder
      @wrongs.push(Wrong { culprit: taker, victim, offense: :theft(prop) })
      :robbed(victim, prop)
    }
    :gives(_, receiver, prop) => {
      @holders[prop] = receiver
      none
    }
    :loves(lover, other) => {
      before = @beloved.get(lover)
      @beloved[lover] = other
      former = try before
      if former == other { :loves_again(lover) } else { :forsakes(lover, former) }
    }
    :spurns(spurner, suitor) => {
      @wrongs.push(Wrong { culprit: spurner, victim: suitor, offense: :spurning })
      if not @loves(spurner, suitor) { return none }
      _ = @beloved.swap_remove(spurner)
      :forsakes(spurner, suitor)
    }
    :stabs(killer, victim, _) => {
      @dead.add(victim)
      @wrongs.push(Wrong { culprit: killer, victim, offense: :stabbing })
      :dies(victim)
    }
    :doses(_, drinker, _) if @dead.has(drinker) => {
      _ = @dead.swap_remove(drinker)
      :revives(drinker)
    }
    :doses(doser, drinker, _) => {
      @beloved[drinker] = doser
      :enchanted(drinker, doser)
    }
    :forgives(victim, culprit) => :pardoned(forgive(edit @wrongs, victim, culprit))
    :marries(first, second) => {
      @spouses[first] = second
      @spouses[second] = first
      none
    }
  }
}

// Returns what was forgiven.
fn forgive(edit wrongs: [Wrong], victim: Singer, culprit: Singer) -> List<Offense> {
  claim wrongs == after_pardon(old wrongs, victim, culprit)
  claim result == grudges(old wrongs, victim, culprit)

  var offenses = List<Offense>()
  for edit wrong in wrongs {
    if wrong.is_grudge(victim, culprit) {
      wrong.is_forgiven = true
      offenses.push(wrong.offense)
    }
  }

  offenses
}
