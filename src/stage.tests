fn after(deeds: [Deed]) -> Stage {
  var stage = Stage.new()
  for deed in deeds { expect stage.act(deed) is :done(_) }
  stage
}

fn outcome(before: [Deed], deed: Deed) -> Outcome {
  var stage = after(before)
  stage.act(deed)
}

fn protested(singer: Singer, complaint: Complaint) -> Outcome {
  :protested(Protest { singer, complaint })
}

const murder: List<Deed> = [:takes(:orlando, :dagger), :stabs(:orlando, :tonio, :dagger)]

test "a prop goes from hand to hand" {
  expect after([:takes(:tonio, :ring), :gives(:tonio, :lucinda, :ring)]).holds(:lucinda, :ring)
  expect outcome([], :gives(:tonio, :lucinda, :ring)) == protested(:tonio, :does_not_hold(:ring))
  expect outcome(murder, :takes(:orlando, :dagger)) == protested(:orlando, :already_holds(:dagger))
  expect outcome(murder, :takes(:lucinda, :dagger)) == :done(:robbed(:orlando, :dagger))
}

test "a new love replaces the old one" {
  smitten = [Deed.loves(:tonio, :lucinda)]
  expect outcome(smitten, :loves(:tonio, :marietta)) == :done(:forsakes(:tonio, :lucinda))
  expect outcome(smitten, :loves(:tonio, :lucinda)) == :done(:loves_again(:tonio))
}

test "only a suitor can be spurned, and the suitor goes on loving" {
  expect outcome([], :spurns(:lucinda, :tonio)) == protested(:tonio, :does_not_love(:lucinda))
  var stage = after([:loves(:tonio, :lucinda), :loves(:lucinda, :tonio)])
  expect stage.act(:spurns(:lucinda, :tonio)) == :done(:forsakes(:lucinda, :tonio))
  expect stage.beloved == Map.of_pairs([(Singer.tonio, Singer.lucinda)])
}

test "the dead can only sing" {
  expect outcome(murder, :sings(:tonio)) == :done(none)
  expect outcome(murder, :forgives(:tonio, :orlando)) == protested(:tonio, :is_dead)
  expect outcome(murder, :stabs(:orlando, :tonio, :dagger)) == protested(:tonio, :is_dead)
}

test "each prop has its own use" {
  expect outcome([], :stabs(:tonio, :orlando, :ring)) == protested(:tonio, :is_not_a_weapon(:ring))
  expect outcome([], :doses(:tonio, :orlando, :ring)) == protested(:tonio, :is_not_a_potion(:ring))
}

test "the elixir revives the dead, and enchants the living" {
  before = murder + [:takes(:marietta, :elixir)]
  expect outcome(before, :doses(:marietta, :tonio, :elixir)) == :done(:revives(:tonio))
  expect after(before + [:doses(:marietta, :tonio, :elixir)]).dead.size == 0
  expect after(before + [:doses(:marietta, :orlando, :elixir)]).loves(:orlando, :marietta)
}

test "forgiveness covers all that one singer has done to another so far, and nothing else" {
  var stage = after([
    :takes(:tonio, :ring),
    :takes(:lucinda, :ring),
    :takes(:orlando, :ring),
    :loves(:tonio, :lucinda),
    :spurns(:lucinda, :tonio),
  ])
  expect stage.act(:forgives(:lucinda, :tonio))
    == protested(:lucinda, :has_nothing_to_forgive(:tonio))
  expect stage.act(:forgives(:tonio, :lucinda)) == :done(:pardoned([:theft(:ring), :spurning]))
  expect stage.wrongs.map(wrong => wrong.is_forgiven) == [true, false, true]
  expect stage.act(:forgives(:tonio, :lucinda)) is :protested(_)
}

test "a wedding takes two who are free and in love" {
  wedding = Deed.marries(:tonio, :lucinda)
  courtship = [Deed.loves(:tonio, :lucinda), :loves(:lucinda, :tonio)]
  expect outcome(courtship[..1], wedding) == protested(:lucinda, :does_not_love(:tonio))
  expect after(courtship + [wedding]).spouses.get(:lucinda) == :tonio
  expect outcome(courtship + [wedding], wedding) == protested(:tonio, :is_married)
}
