// Tries a test after all the others. This finds a victim that sits between the tests that break it.
import parallel
import ./machine { Machine }
import ./pairs { Survey }
import ./suite { TestId }
import ./sweep { Sweep }
import ./timeline { Timeline }
import ./verdict { Verdict, are_true_from, dependency_among }

// A timeline takes as long as dozens of whole runs, and keeps each word that each test touches. So
// up to this many tests are tried last without one. The reports are the same either way.
const max_whole_runs = 32

// Histories are shrunk on all cores, but in batches, since each can be as long as the suite.
const max_histories_held = 64

// Whether the later verdicts are true, and no victim has lost its reports.
spec fn adds_true_reports(
  machine: Machine,
  first: TestId,
  earlier: [Verdict],
  later: [Verdict],
) -> Bool {
  later.size == earlier.size
    and are_true_from(machine, first, later)
    and every at, verdict in later {
      earlier[at].dependencies.is_empty() or not verdict.dependencies.is_empty()
    }
}

// The verdicts are on the tests from `first` on. Each of those that has no report gets one, if its
// result changes after all the sweep's other tests.
pub fn try_each_last(
  machine: Machine,
  survey: Survey,
  sweep: Sweep,
  first: TestId,
  edit verdicts: [Verdict],
) {
  proved require survey.has_outcomes_of(machine)
  proved require are_true_from(machine, first, verdicts)
  claim adds_true_reports(machine, first, old verdicts, verdicts)

  // The timeline's gap moves most cheaply between tests that make the same common changes.
  candidates = parallel.filter(survey.tests_by_crowd(), test => {
    verdicts.get(test - first) is some(verdict)
      and verdict.dependencies.is_empty()
      and is_worth_trying_last(machine, survey, sweep, test)
  })

  order = sweep.steps.keys()
  var timeline: Timeline? = if candidates.size > max_whole_runs {
    Timeline.new(machine, order)
  } else {
    none
  }

  for batch in candidates.chunks(max_histories_held) {
    histories = if edit timeline is some(run) {
      batch.map(victim => {
        run.move_gap(sweep.steps[victim].position)
        run.history_if_changed(survey.passes_alone(victim))
      })
    } else {
      parallel.map(batch, victim => sweep.try_last(machine, victim, survey.passes_alone(victim)))
    }

    add_reports(machine, survey, batch, histories, first, edit verdicts)
  }
}

// Reports each of the tests that has a history, which is one that changes its result.
fn add_reports(
  machine: Machine,
  survey: Survey,
  tests: [TestId],
  histories: [List<TestId>?],
  first: TestId,
  edit verdicts: [Verdict],
) {
  proved require survey.has_outcomes_of(machine)
  proved require are_true_from(machine, first, verdicts)
  claim adds_true_reports(machine, first, old verdicts, verdicts)

  found = parallel.filled_by(tests.size, at => {
    (victim, history) = (tests[at], try histories[at])
    some(dependency_among(machine, history, victim, survey.passes_alone(victim)).dependency)
  })

  for at, victim in tests {
    invariant adds_true_reports(machine, first, old verdicts, verdicts)

    dependency = found[at] else continue
    verdicts[victim - first].dependencies.push(dependency)
    verdicts[victim - first].unconfirmed = none
  }
}

// A test is passed over if it changes its own result, or keeps it when run again after the sweep.
fn is_worth_trying_last(machine: Machine, survey: Survey, sweep: Sweep, test: TestId) -> Bool {
  passes_alone = survey.passes_alone(test)
  machine.passes(sweep.end, test) != passes_alone
    and machine.passes(survey.solos[test].shadow, test) == passes_alone
}
