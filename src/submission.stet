// A submission's old and new verdicts, and why they differ.

import ./answer { Answer }
import ./blame
import ./document { Document }
import ./explain
import ./verdict

// What the two checkers make of one test. A change holds the token behind it, in words.
pub type Outcome = unsaved | passes_both | fails_both | now_fails(Text) | now_passes(Text)

pub fn Outcome.of(answer: Answer, output: Document) -> Outcome {
  // The outcome is what the two checkers said of these files, under the answer's rules.
  claim result is not :unsaved
  claim result.passes_now() == verdict.meets_rules(answer, output)
  claim any verdict.by_old_checker(expected, got) returned rejected {
    expected == answer
      and got == output
      and result.passed_before() == (rejected is none)
      and if result is :now_passes(cause) {
        rejected is some(at) and cause == explain.old_rejection(answer, output, at)
      }
  }

  // As above, a change is explained from what the rejecting checker found.
  claim if result is :now_fails(cause) {
    any blame.lost_verdict(expected, got, found) returned blamed {
      expected == answer
        and got == output
        and verdict.by_new_checker(answer, output) == some(found)
        and cause == explain.difference(answer, output, blamed)
    }
  }

  if verdict.by_old_checker(answer, output) is some(at) {
    if not verdict.accepts(answer, output) { return :fails_both }
    return :now_passes(explain.old_rejection(answer, output, at))
  }

  difference = verdict.by_new_checker(answer, output) else return :passes_both
  :now_fails(explain.difference(answer, output, blame.lost_verdict(answer, output, difference)))
}

pub fn Outcome.passed_before(self) -> Bool { self is :passes_both | :now_fails(_) }

pub fn Outcome.passes_now(self) -> Bool { self is :passes_both | :now_passes(_) }

pub data Trial { test_name: Text, outcome: Outcome }

pub data Submission { member: Text, problem: Text, name: Text, trials: List<Trial> }

pub fn Submission.was_accepted(self) -> Bool {
  claim result
    == not any trial in @trials { trial.outcome is :unsaved | :fails_both | :now_passes(_) }

  @trials.all(trial => trial.outcome.passed_before())
}

pub fn Submission.is_accepted(self) -> Bool {
  claim result
    == not any trial in @trials { trial.outcome is :unsaved | :fails_both | :now_fails(_) }

  @trials.all(trial => trial.outcome.passes_now())
}

// The tests that change the submission's verdict. A test that changes while another fails either
// way isn't one of them.
pub fn Submission.causes(self) -> List<Trial> {
  // A changed verdict always has a cause to show, and an unchanged one has none.
  claim (result.size > 0) == (@was_accepted() != @is_accepted())

  // Each cause is one of its tests, and points the same way as the change.
  claim every trial in result {
    @trials.has(trial)
      and if @is_accepted() {
        trial.outcome is :now_passes(_)
      } else {
        trial.outcome is :now_fails(_)
      }
  }

  // No test behind a change is left out.
  claim if @was_accepted() != @is_accepted() {
    every trial in @trials {
      if trial.outcome is :now_fails(_) | :now_passes(_) { result.has(trial) }
    }
  }

  if @was_accepted() == @is_accepted() { return [] }
  @trials.filter(trial => trial.outcome.passed_before() != trial.outcome.passes_now())
}

// The tests with no saved output, if nothing else keeps the submission from being accepted. A judge
// that stops at the first failure never ran them, so only a rerun can settle the verdict.
pub fn Submission.tests_to_rerun(self) -> List<Text> {
  // A rerun is asked for exactly if the submission is rejected, though each saved output passes.
  claim (result.size > 0)
    == (not @is_accepted()
      and every trial in @trials { trial.outcome is :unsaved or trial.outcome.passes_now() })

  // It's then asked for each test that has no output, and for no other.
  claim every name in result {
    any trial in @trials { trial.test_name == name and trial.outcome is :unsaved }
  }

  claim if result.size > 0 {
    every trial in @trials { trial.outcome.passes_now() or result.has(trial.test_name) }
  }

  if @trials.any(trial => trial.outcome is :fails_both | :now_fails(_)) { return [] }
  @trials.filter(trial => trial.outcome is :unsaved).map(trial => trial.test_name)
}
