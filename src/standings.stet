// Who has solved what, under one checker's verdicts.

import ./submission { Submission }

pub type Checker = old_floats | exact_decimals

pub fn Checker.accepts(self, submission: Submission) -> Bool {
  match self {
    :old_floats => submission.was_accepted()
    :exact_decimals => submission.is_accepted()
  }
}

// A set, so that a problem counts once for a member however many times they solved it.
pub type Standings { pub readonly solves: Set<Solve> }

pub data Solve { member: Text, problem: Text }

pub fn Standings.new(submissions: [Submission], checker: Checker) -> Standings {
  // A member has solved a problem exactly if one of their submissions to it is accepted.
  claim every solve: Solve {
    result.solves.has(solve) == any entry in submissions {
      entry.member == solve.member and entry.problem == solve.problem and checker.accepts(entry)
    }
  }

  var solves = Set<Solve>()
  for entry in submissions {
    if checker.accepts(entry) {
      solves.add(Solve { member: entry.member, problem: entry.problem })
    }
  }

  Standings { solves }
}

pub fn Standings.solved_by(self, member: Str) -> Int {
  @solves.count(solve => solve.member == member)
}

pub fn Standings.solvers_of(self, problem: Str) -> Int {
  @solves.count(solve => solve.problem == problem)
}
