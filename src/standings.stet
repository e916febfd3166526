// Who has solved what, under one checker's verdicts.

import ./submission { Submission }

pub type Checker = old_floats | exact_decimals

pub fn Checker.accepts(self, submission: Submission) -> Bool {
  // The claims below call this too, so they wouldn't notice if the two checkers were swapped.
  claim result == every trial in submission.trials {
    trial.outcome is :passes_both
      or if self is :old_floats {
        trial.outcome is :now_fails(_)
      } else {
        trial.outcome is :now_passes(_)
      }
  }

  match self {
    :old_floats => submission.was_accepted()
    :exact_decimals => submission.is_accepted()
  }
}

// A set, so that a problem counts once for a member however many times they solved it.
pub type Standings { pub readonly solves: Set<Solve> }

pub data Solve { member: Text, problem: Text }

spec fn has_solved(submissions: [Submission], checker: Checker, member: Str, problem: Str) -> Bool {
  any entry in submissions {
    entry.member == member and entry.problem == problem and checker.accepts(entry)
  }
}

// How many different names there are.
spec fn distinct_count(names: [Text]) -> Int {
  last = names.last() else return 0
  earlier = names[..names.size - 1]
  distinct_count(earlier) + if earlier.has(last) { 0 } else { 1 }
}

pub spec fn problems_solved(submissions: [Submission], checker: Checker, member: Str) -> Int {
  opaque
  distinct_count(
    submissions
      .filter(entry => entry.member == member and checker.accepts(entry))
      .map(entry => entry.problem)
  )
}

pub spec fn solver_count(submissions: [Submission], checker: Checker, problem: Str) -> Int {
  opaque
  distinct_count(
    submissions
      .filter(entry => entry.problem == problem and checker.accepts(entry))
      .map(entry => entry.member)
  )
}

pub fn Standings.new(submissions: [Submission], checker: Checker) -> Standings {
  // A member has solved a problem exactly if one of their submissions to it is accepted.
  claim every solve: Solve {
    result.solves.has(solve) == has_solved(submissions, checker, solve.member, solve.problem)
  }

  // Each count is of different problems or members, so solving a problem again adds nothing.
  claim every member: Text {
    result.solved_by(member) == problems_solved(submissions, checker, member)
  }

  claim every problem: Text {
    result.solvers_of(problem) == solver_count(submissions, checker, problem)
  }

  var solves = Set<Solve>()
  for at, entry in submissions {
    invariant every solve: Solve {
      solves.has(solve) == has_solved(submissions[..at], checker, solve.member, solve.problem)
    }

    invariant every member: Text {
      solves.count(solve => solve.member == member)
        == problems_solved(submissions[..at], checker, member)
    }

    invariant every problem: Text {
      solves.count(solve => solve.problem == problem)
        == solver_count(submissions[..at], checker, problem)
    }

    // These steps keep the search for the proof short.
    spec done = submissions[..at]
    prove submissions[..at + 1] == done + [entry]
    proof counts_after(done, entry, checker)

    if checker.accepts(entry) {
      solves.add(Solve { member: entry.member, problem: entry.problem })
    }
  }

  Standings { solves }
}

pub fn Standings.solved_by(self, member: Str) -> Int {
  @solves.count(solve => solve.member == member)
}

pub fn Standings.solvers_of(self, problem: Str) -> Int {
  @solves.count(solve => solve.problem == problem)
}

// A row of the report: a member's or a problem's count under the old checker, and under the new.
pub data Tally { name: Text, before: Int, after: Int }

// Lists the members by their new count, highest first.
pub fn by_member(submissions: [Submission], members: [Text]) -> List<Tally> {
  claim is_permutation(result.map(tally => tally.name), members)
  claim every at in 1..result.size { result[at - 1].after >= result[at].after }
  claim every tally in result {
    tally.before == problems_solved(submissions, :old_floats, tally.name)
      and tally.after == problems_solved(submissions, :exact_decimals, tally.name)
  }

  before = Standings(submissions, :old_floats)
  after = Standings(submissions, :exact_decimals)
  members
    .sorted_by(name => -after.solved_by(name))
    .map(name => Tally { name, before: before.solved_by(name), after: after.solved_by(name) })
}

pub fn by_problem(submissions: [Submission], problems: [Text]) -> List<Tally> {
  claim result.map(tally => tally.name) == problems
  claim every tally in result {
    tally.before == solver_count(submissions, :old_floats, tally.name)
      and tally.after == solver_count(submissions, :exact_decimals, tally.name)
  }

  before = Standings(submissions, :old_floats)
  after = Standings(submissions, :exact_decimals)
  problems.map(name => Tally {
    name,
    before: before.solvers_of(name),
    after: after.solvers_of(name),
  })
}

// A submission adds to a count only if it's the member's first accepted one for its problem.
proof fn counts_after(done: [Submission], entry: Submission, checker: Checker) {
  spec is_first =
    checker.accepts(entry) and not has_solved(done, checker, entry.member, entry.problem)
  claim every member: Text {
    problems_solved(done + [entry], checker, member)
      == problems_solved(done, checker, member) + Int(is_first and entry.member == member)
  } by {
    spec names =
      done.filter(each => each.member == member and checker.accepts(each)).map(each => each.problem)
    prove names.has(entry.problem) == has_solved(done, checker, member, entry.problem)
    one_more_name(names, entry.problem)
  }

  claim every problem: Text {
    solver_count(done + [entry], checker, problem)
      == solver_count(done, checker, problem) + Int(is_first and entry.problem == problem)
  } by {
    spec names = done
      .filter(each => each.problem == problem and checker.accepts(each))
      .map(each => each.member)
    prove names.has(entry.member) == has_solved(done, checker, entry.member, problem)
    one_more_name(names, entry.member)
  }
}

proof fn one_more_name(names: [Text], name: Text) {
  claim distinct_count(names + [name]) == distinct_count(names) + Int(not names.has(name))
}
