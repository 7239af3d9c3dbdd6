// The proofs are about routes that fit. They'd say little if the definition of those left out some
// of the ways through real code, so this compares it with a branch that takes random choices.
import random
import ./samples { Point, Sample }

data Trial {
  sample: Sample,
  takes_other: List<Bool>,
  settings: List<Setting>,
  penalty: Int,
  fits: Bool = false,
}

spec fn Trial.is_version(self, penalty: Int) -> Bool {
  Route { takes_other: @takes_other, settings: @settings }.is_version(
    @sample.code, @sample.grids, penalty,
  )
}

fn random_trial(seed: u64) -> Trial {
  tested claim succeeds and result.is_version(result.penalty) == result.fits
  tested claim succeeds and not result.is_version(result.penalty - 1)

  var rng = random.new(seed)
  sample = Sample.random(seed, choices: 1 + rng.below(6))
  size = sample.code.ops.size
  takes_other = List.filled_by(size, _ => rng.below(2) == 0)
  var trial = Trial {
    sample,
    takes_other,
    settings: List.filled(size, 0),
    penalty: sample.code.start.penalty,
  }

  var point = Point { at: sample.code.start.to, settings: [0] }, line_count: u32 = 0
  while point.after_words(sample, edit line_count) is some(after) {
    (at, op) = (point.at, sample.code.ops[point.at])
    if op.action is :accept { return Trial { ..trial, fits: true } }

    edge = if op.action is :fork and takes_other[at] { op.other } else { op.next }
    point = after.by_edge(op, edge)
    trial.settings[at] = point.setting()
    trial.penalty += edge.penalty
  }

  trial
}

test "every way through compiled code that fits is a route that fits, at the same penalty" {
  trials = List.filled_by(300, seed => random_trial(u64(seed)).fits)
  expect trials.has(true) and trials.has(false)
}
