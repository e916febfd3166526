import ./submission { Outcome, Trial }

fn attempt(member: Str, problem: Str, outcome: Outcome) -> Submission {
  Submission { member, problem, name: "1", trials: [Trial { test_name: "1", outcome }] }
}

test "a problem counts once, and stays solved while any submission is accepted" {
  submissions = [
    attempt("민수", "A", :passes_both),
    attempt("민수", "A", :now_fails("")),
    attempt("민수", "A", :passes_both),
    attempt("민수", "B", :now_fails("")),
    attempt("지우", "A", :now_passes("")),
    attempt("지우", "B", :fails_both),
  ]

  before = Standings(submissions, :old_floats)
  after = Standings(submissions, :exact_decimals)
  expect (before.solved_by("민수"), before.solved_by("지우")) == (2, 0)
  expect (after.solved_by("민수"), after.solved_by("지우")) == (1, 1)
  expect (before.solvers_of("A"), before.solvers_of("B")) == (1, 1)
  expect (after.solvers_of("A"), after.solvers_of("B")) == (2, 0)
}

test "members are ranked by their new count, and one who has solved nothing is still listed" {
  submissions = [
    attempt("민수", "A", :now_fails("")),
    attempt("민수", "B", :now_fails("")),
    attempt("지우", "A", :now_passes("")),
  ]

  expect by_member(submissions, ["민수", "서연", "지우"]) == [
    Tally { name: "지우", before: 0, after: 1 },
    Tally { name: "민수", before: 2, after: 0 },
    Tally { name: "서연", before: 0, after: 0 },
  ]
}
