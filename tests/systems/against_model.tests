// Random systems give the model's values, and fail where it says that they may.

import random
import series { Series, Workspace }
import series/fields { Residue, Residues }
import ./blame { Flaw, Verdict }
import ./building { add_series, ask, build, define_names, take_step }
import ./drawing { Mix, random_stages, random_system, shuffled_requests }
import ./model { Formula, length, prime }

const systems_per_seed = 10
const staged_systems_per_seed = 3

// Makes a request, and expects the model's value, or else a problem that the model agrees with.
fn check_request(
  edit space: Workspace<Residues>,
  built: [Series],
  verdict: Verdict,
  at: Int,
  index: Size,
) {
  match ask(edit space, built, at, index) {
    :value(found) => expect verdict.known[at].get(index) == Int(found)
    :fault(fault) => {
      flaw = Flaw.from_name(fault.reason.name) else panic("the model has every reason")
      expect verdict.known[at].size <= index and verdict.may_blame(at, fault.blamed, flaw)
      expect fault.name == if flaw is :circular | :undefined { "S{fault.blamed}" } else { none }
    }
  }
}

test "requests in any order get the model's values, and fail just where it has none" (seed: u32) {
  mix = each(Mix.all)
  var rng = random.new(seed)
  for _ in 0..systems_per_seed {
    formulas = random_system(edit rng, mix)
    verdict = Verdict.of(formulas)
    var space = Workspace.new(Residues.new(prime))
    built = build(edit space, formulas)
    for (at, index) in shuffled_requests(edit rng) {
      check_request(edit space, built, verdict, at, index)
    }
  }
}

test "requests between definitions get what the model makes of the system so far" (seed: u32) {
  mix = each(Mix.all)
  var rng = random.new(seed)
  for _ in 0..staged_systems_per_seed {
    var space = Workspace.new(Residues.new(prime)), built = List<Series>(), before = List<Formula>()
    for stage in random_stages(edit rng, random_system(edit rng, mix)) {
      take_step(edit space, edit built, before, stage)
      verdict = Verdict.of(stage)
      for _ in 0..rng.below(stage.size + 1) {
        check_request(edit space, built, verdict, rng.below(stage.size), rng.below(length))
      }

      before = stage
    }

    verdict = Verdict.of(before)
    for (at, index) in shuffled_requests(edit rng) {
      check_request(edit space, built, verdict, at, index)
    }
  }
}

// Returns a residue that a far larger prime made, and that stands for n modulo the model's prime.
fn disguised(edit rng: random.Rng, n: Int) -> Residue {
  Residues.new(1_000_003).from_int(n + prime * rng.between(1, 1000))
}

test "values that another prime made give the model's answers, in reduced form" (seed: u32) {
  mix = each(Mix.all)
  var rng = random.new(seed)
  formulas = random_system(edit rng, mix)
  var space = Workspace.new(Residues.new(prime)), built = List<Series>()
  for formula in formulas {
    match formula {
      :polynomial(given) => built.push(space.polynomial(given.map(n => disguised(edit rng, n))))
      :power(a, exponent) => built.push(space.power(built[a], disguised(edit rng, exponent)))
      else => add_series(edit space, edit built, formula)
    }
  }

  define_names(edit space, built, formulas)
  verdict = Verdict.of(formulas)
  for (at, index) in shuffled_requests(edit rng) {
    check_request(edit space, built, verdict, at, index)
  }
}
