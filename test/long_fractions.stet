// Works out long runs of simple series with exact fractions, in a built program.

import big { Nat }
import series { Series, Workspace }
import tasks
import series/rationals { Rational, Rationals }

// Each run takes under a second. The rest is to spare, for a slow machine.
const time_limit = 10s

type Job = queue | square_root | harmonic

data Mismatch { job: Job }

fn build(edit space: Workspace<Rationals>, job: Job) -> Series {
  match job {
    :queue => space.reciprocal(space.int_polynomial([1000, -999]))
    :square_root =>
      space.power(space.int_polynomial([1, 1]), space.field.invert(space.field.from_int(2)))
    :harmonic => {
      less = space.int_polynomial([1, -1])
      space.quotient(space.negation(space.logarithm(less)), less)
    }
  }
}

fn coefficient(job: Job, index: Size) -> Rational {
  tasks.isolated(limits: tasks.Limits { cpu: :total(time_limit) }, () => {
    var space = Workspace.new(Rationals {})
    space.coefficient(build(edit space, job), index)
  })
}

fn has_digits(n: Nat, count: Int, ending: Str) -> Bool {
  digits = n.decimal()
  digits.size == count and digits.ends_with(ending)
}

fn main() {
  queue = coefficient(:queue, 10_000)
  if queue.numerator != Nat.from_u64(999).pow(10_000).to_integer()
      or queue.denominator != Nat.from_u64(1000).pow(10_001) {
    fail Mismatch { job: :queue }
  }

  root = coefficient(:square_root, 20_000)
  if not root.numerator.negative
      or not has_digits(root.numerator.magnitude, 12_033, "131930913")
      or root.denominator != Nat.from_u64(2).pow(39_995) {
    fail Mismatch { job: :square_root }
  }

  harmonic = coefficient(:harmonic, 30_000)
  if harmonic.numerator.negative
      or not has_digits(harmonic.numerator.magnitude, 13_014, "497963103")
      or not has_digits(harmonic.denominator, 13_013, "352000000") {
    fail Mismatch { job: :harmonic }
  }
}
