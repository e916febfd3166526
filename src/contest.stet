// Rejudges every submission that a contest has saved.

import io
import ./answer { Answer }
import ./archive { Archive, Attempt, Problem }
import ./inputs
import ./submission { Outcome, Submission, Trial }

pub data Results { problems: List<Problem>, members: List<Text>, submissions: List<Submission> }

// An attempt in the queue, with the tests that it has been tried on so far.
type Pending { attempt: read Attempt, trials: List<Trial> }

spec fn tests_tried(trials: [Trial]) -> [Text] { trials.map(trial => trial.test_name) }

spec fn is_result_of(entry: Submission, attempt: Attempt) -> Bool {
  entry.member == attempt.member and entry.problem == attempt.problem and entry.name == attempt.name
}

pub fn rejudge(folder: Path) -> Results {
  claim never uses files except [files.read]

  // A submission has one trial for each test of its problem. With none, it would be accepted.
  claim if succeeds {
    every entry in result.submissions {
      entry.trials.size > 0 and any problem in result.problems {
        problem.name == entry.problem and tests_tried(entry.trials) == problem.tests
      }
    }
  }

  // Each problem is judged as it's reported, and so by its own rules.
  claim if succeeds {
    every judge_problem(problem, at, _) returned _ {
      identical(result.problems.get(at), some(problem))
    }
  }

  claim if succeeds { archive.has_each_name_once(result.problems, result.members) }

  // Each attempt in the archive is in the results.
  claim if succeeds {
    any archive.read returned found {
      every attempt in found.attempts {
        any entry in result.submissions { is_result_of(entry, attempt) }
      }
    }
  }

  Archive { problems, members, attempts } = archive.read(folder)
  var queue = attempts.map(attempt => Pending { attempt, trials: [] })
  for at, problem in problems {
    invariant every pending in queue {
      tests_tried(pending.trials)
        == if pending.attempt.problem_at < at {
          problems[pending.attempt.problem_at].tests
        } else {
          []
        }
    }

    judge_problem(problem, at, edit queue)
  }

  Results { problems, members, submissions: queue.map(pending => pending.submission()) }
}

// Going test by test reads each answer once, and holds only one answer and one output at a time.
fn judge_problem(problem: Problem, problem_at: Size, edit queue: [Pending]) {
  claim if succeeds {
    every at, pending in queue {
      pending.follows(
        (old queue)[at],
        if pending.attempt.problem_at == problem_at { problem.tests } else { [] },
      )
    }
  }

  // A submission is judged by its own problem's rules, against the answer to the test in hand.
  claim before Pending.judge(pending, test_name, answer) {
    pending.attempt.problem_at == problem_at
      and answer.rules == problem.rules
      and any io.read(path, _) returned bytes {
        identical(path, problem.answer_file(test_name)) and bytes == answer.document.bytes
      }
  }

  for test_name in problem.tests {
    answer = inputs.read_answer(problem.answer_file(test_name), problem.rules)
    spec before = queue
    for index in 0..queue.size {
      // This problem's submissions so far have one more trial, and the rest are as they were.
      invariant every at, pending in queue {
        pending.follows(
          before[at],
          if pending.attempt.problem_at == problem_at and at < index { [test_name] } else { [] },
        )
      }

      if queue[index].attempt.problem_at == problem_at { queue[index].judge(test_name, answer) }
    }
  }
}

// It's the same attempt as `earlier`, after being tried on these tests. Its earlier trials are as
// they were.
spec fn Pending.follows(self, earlier: Pending, tests: [Text]) -> Bool {
  identical(@attempt, earlier.attempt)
    and earlier.trials.is_prefix_of(@trials)
    and tests_tried(@trials) == tests_tried(earlier.trials) + tests
}

fn Pending.judge(edit self, test_name: Str, answer: Answer) {
  claim if succeeds { @follows(old self, [test_name]) }

  // The trial is the outcome for the output that was saved, if there is one.
  claim if succeeds {
    @trials.last() is some(trial)
      and if @attempt.saved.has(test_name) {
        any inputs.read_output(path, against) returned saved {
          any Outcome.of(expected, output) returned outcome {
            identical(path, some(@attempt.output_file(test_name)))
              and against == answer
              and output == saved
              and expected == answer
              and trial.outcome == outcome
          }
        }
      } else {
        trial.outcome is :unsaved
      }
  }

  outcome: Outcome = if @attempt.saved.has(test_name) {
    Outcome.of(answer, inputs.read_output(@attempt.output_file(test_name), answer))
  } else {
    :unsaved
  }

  @trials.push(Trial { test_name, outcome })
}

fn Pending.submission(self) -> Submission {
  Submission {
    member: @attempt.member,
    problem: @attempt.problem,
    name: @attempt.name,
    trials: @trials,
  }
}
