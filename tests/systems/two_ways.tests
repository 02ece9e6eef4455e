// A random system gives the same answers if it's worked out in two different ways.

import random
import series { Series, Workspace }
import series/fields { Floats, Residues }
import ../metered { Counter, Meter, Metered }
import ./building { ask, build, take_step }
import ./drawing { Mix, random_stages, random_system, rounding_system, shuffled_requests }
import ./model { Formula, length }

const systems_per_seed = 10

with Meter = Counter {}

test "earlier requests change neither an error nor a float's last bit" (seed: u32) {
  mix = each(Mix.all)
  var rng = random.new(seed)
  for _ in 0..systems_per_seed {
    var space = Workspace.new(Floats {})
    built = build(edit space, rounding_system(edit rng, mix))
    untouched = copy space
    for (at, index) in shuffled_requests(edit rng) {
      var fresh = copy untouched
      expect ask(edit space, built, at, index) == ask(edit fresh, built, at, index)
    }
  }
}

// The model allows any true fault, and no index is zero in the floats.
test "earlier requests don't change which fault is reported where indexes can be zero" (seed: u32) {
  mix = each(Mix.calculus, Mix.division)
  var rng = random.new(seed)
  for _ in 0..systems_per_seed {
    var space = Workspace.new(Residues.new(u32(2 + rng.below(2))))
    built = build(edit space, random_system(edit rng, mix))
    untouched = copy space
    for (at, index) in shuffled_requests(edit rng) {
      var fresh = copy untouched
      expect ask(edit space, built, at, index) == ask(edit fresh, built, at, index)
    }
  }
}

fn compare_multiplied_out(prime: u32, seed: u32) {
  field = Residues.new(prime)
  var rng = random.new(seed)
  for _ in 0..systems_per_seed {
    formulas = random_system(edit rng, :calculus)
    var usual = Workspace.new(field)
    var space = Workspace.new(Metered { inner: field, multiplies_out: true })
    (usual_built, built) = (build(edit usual, formulas), build(edit space, formulas))
    for (at, index) in shuffled_requests(edit rng) {
      expect ask(edit space, built, at, index) == ask(edit usual, usual_built, at, index)
      expect built.map(series => space.known_count(series))
        == usual_built.map(series => usual.known_count(series))
    }
  }
}

// A test gets only so many steps, and the meter takes some, so each prime has a test of its own.
test "multiplying powers out changes no value, error or demand modulo 3" (seed: u32) {
  compare_multiplied_out(3, seed)
}

test "multiplying powers out changes no value, error or demand modulo 11" (seed: u32) {
  compare_multiplied_out(11, seed)
}

test "requests that came before a definition leave no trace in later answers" (seed: u32) {
  mix = each(Mix.all)
  var rng = random.new(seed)
  for _ in 0..systems_per_seed {
    var space = Workspace.new(Floats {}), built = List<Series>(), before = List<Formula>()
    for stage in random_stages(edit rng, rounding_system(edit rng, mix)) {
      take_step(edit space, edit built, before, stage)
      for _ in 0..rng.below(stage.size + 1) {
        (at, index) = (rng.below(stage.size), rng.below(length))
        var fresh = Workspace.new(Floats {})
        rebuilt = build(edit fresh, stage)
        expect rebuilt == built
        expect ask(edit space, built, at, index) == ask(edit fresh, rebuilt, at, index)
      }

      before = stage
    }
  }
}
