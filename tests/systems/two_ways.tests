// A random system gives the same answers if it's worked out in two different ways.

import random
import series { Series, Workspace }
import series/fields { Field, Floats, Residue, Residues }
import ./building { ask, build, take_step }
import ./drawing { Mix, random_stages, random_system, rounding_system, shuffled_requests }
import ./model { Formula, length }

const systems_per_seed = 10

test "earlier requests change neither an error nor a float's last bit" (seed: u32) {
  mix = each(Mix.all)
  var rng = random.new(seed)
  for _ in 0..systems_per_seed {
    var space = Workspace.new(Floats {})
    built = build(edit space, rounding_system(edit rng, mix))
    untouched = copy space
    for (at, index) in shuffled_requests(edit rng) {
      var fresh = copy untouched
      expect ask(edit space, built, at, index) == ask(edit fresh, built, at, index)
    }
  }
}

// The model allows any true fault, and no index is zero in the floats.
test "earlier requests don't change which fault is reported where indexes can be zero" (seed: u32) {
  mix = each(Mix.calculus, Mix.division)
  var rng = random.new(seed)
  for _ in 0..systems_per_seed {
    var space = Workspace.new(Residues.new(u32(2 + rng.below(2))))
    built = build(edit space, random_system(edit rng, mix))
    untouched = copy space
    for (at, index) in shuffled_requests(edit rng) {
      var fresh = copy untouched
      expect ask(edit space, built, at, index) == ask(edit fresh, built, at, index)
    }
  }
}

// A prime field whose powers are all multiplied out, as the whole powers of floats are. It doesn't
// round, so its answers can be compared exactly with those of Residues.
data Multiplying { inner: Residues }

Multiplying is Field {
  Value = Residue

  fn zero(self) -> Residue { @inner.zero() }
  fn one(self) -> Residue { @inner.one() }
  fn is_zero(self, a: Residue) -> Bool { @inner.is_zero(a) }
  fn add(self, a: Residue, b: Residue) -> Residue { @inner.add(a, b) }
  fn negate(self, a: Residue) -> Residue { @inner.negate(a) }
  fn multiply(self, a: Residue, b: Residue) -> Residue { @inner.multiply(a, b) }
  fn invert(self, a: Residue) -> Residue { @inner.invert(a) }
  fn exponent_as_count(self, exponent: Residue) -> Size? { exponent.value }
}

test "multiplying powers out changes no value, error or demand" (seed: u32) {
  field = Residues.new(each(3, 11))
  var rng = random.new(seed)
  for _ in 0..systems_per_seed {
    formulas = random_system(edit rng, :calculus)
    var usual = Workspace.new(field), space = Workspace.new(Multiplying { inner: field })
    (usual_built, built) = (build(edit usual, formulas), build(edit space, formulas))
    for (at, index) in shuffled_requests(edit rng) {
      expect ask(edit space, built, at, index) == ask(edit usual, usual_built, at, index)
      expect built.map(series => space.known_count(series))
        == usual_built.map(series => usual.known_count(series))
    }
  }
}

test "requests that came before a definition leave no trace in later answers" (seed: u32) {
  mix = each(Mix.all)
  var rng = random.new(seed)
  for _ in 0..systems_per_seed {
    var space = Workspace.new(Floats {}), built = List<Series>(), before = List<Formula>()
    for stage in random_stages(edit rng, rounding_system(edit rng, mix)) {
      take_step(edit space, edit built, before, stage)
      for _ in 0..rng.below(stage.size + 1) {
        (at, index) = (rng.below(stage.size), rng.below(length))
        var fresh = Workspace.new(Floats {})
        rebuilt = build(edit fresh, stage)
        expect rebuilt == built
        expect ask(edit space, built, at, index) == ask(edit fresh, rebuilt, at, index)
      }

      before = stage
    }
  }
}
