// Reads a contest's folder, and rejudges what's saved there:
//
//     problems/PROBLEM/rules.txt
//     problems/PROBLEM/TEST.ans
//     submissions/MEMBER/PROBLEM/ATTEMPT/TEST.out

import io
import system
import ./document { Document }
import ./rules { Rules }
import ./submission { Outcome, Submission, Trial }

pub data Problem { name: Text, rules: Rules, tests: List<Text> }

pub data Results { problems: List<Problem>, members: List<Text>, submissions: List<Submission> }

// A file or folder that would be judged wrongly, or not at all, if the run went on.
pub data LayoutError { path: Text, message: Text }

pub LayoutError is Shown {
  fn text(self) -> LogLine { "{@path}: {system.unquoted_line(@message)}" }
}

// A submission that's waiting to be judged, and the tests that it has outputs for.
type Pending { folder: Path, saved: Set<Text>, submission: Submission }

pub fn rejudge(folder: Path) -> Results {
  claim never uses files except [files.read]

  problems =
    folders_in("{folder}/problems").map(name => read_problem("{folder}/problems/{name}", name))
  members = folders_in("{folder}/submissions")
  var queue = List<Pending>()
  for member in members {
    queue.append(find_submissions("{folder}/submissions/{member}", member, problems))
  }

  // Going test by test reads each answer once, and holds only one answer and one output at a time.
  for problem in problems {
    for test_name in problem.tests {
      answer = Document(io.read("{folder}/problems/{problem.name}/{test_name}.ans"))
      for edit pending in queue {
        if pending.submission.problem == problem.name {
          pending.judge(test_name, problem.rules, answer)
        }
      }
    }
  }

  Results { problems, members, submissions: queue.map(pending => pending.submission) }
}

fn Pending.judge(edit self, test_name: Str, rules: Rules, answer: Document) {
  outcome: Outcome = if @saved.has(test_name) {
    Outcome.of(rules, answer, Document(io.read("{@folder}/{test_name}.out")))
  } else {
    :unsaved
  }

  @submission.trials.push(Trial { test_name, outcome })
}

fn read_problem(folder: Path, name: Str) -> Problem {
  tests = names_ending(folder, ".ans")

  // With no tests, every submission would be accepted.
  if tests.is_empty() { fail misplaced(folder, "this problem has no .ans files") }

  rules_file: Path = "{folder}/rules.txt"
  problem_rules = rules.parse(io.read(rules_file)) catch rules.BadRule(bad) {
    fail misplaced(rules_file, "line {bad.line_number}: {bad.mistake.message}")
  }

  Problem { name, rules: problem_rules, tests }
}

fn find_submissions(member_folder: Path, member: Str, problems: [Problem]) -> List<Pending> {
  var found = List<Pending>()
  for problem_name in folders_in(member_folder) {
    problem_folder: Path = "{member_folder}/{problem_name}"
    problem = problems.first_where(known => known.name == problem_name)
      else fail misplaced(problem_folder, "there's no problem of this name")

    for name in folders_in(problem_folder) {
      folder: Path = "{problem_folder}/{name}"
      saved = names_ending(folder, ".out")
      if saved.first_where(test_name => not problem.tests.has(test_name)) is some(stray) {
        fail misplaced("{folder}/{stray}.out", "the problem has no test of this name")
      }

      attempt = Submission { member, problem: problem_name, name, trials: [] }
      found.push(Pending { folder, saved: Set.of(saved), submission: attempt })
    }
  }

  found
}

// Files such as a README are passed over, but an answer or an output here is at the wrong depth.
fn folders_in(folder: Path) -> List<Text> {
  var folders = List<Text>()
  for name in visible_names(folder) {
    path: Path = "{folder}/{name}"
    stat = io.stat(path) else fail io.error(path, :missing)
    if stat.kind is :folder {
      folders.push(name)
    } else if name.ends_with(".ans") or name.ends_with(".out") {
      fail misplaced(path, "expected a folder here, with this file inside it")
    }
  }

  folders
}

// The names that have this ending, without it.
fn names_ending(folder: Path, ending: Str) -> List<Text> {
  visible_names(folder).filter_map(name => name.strip_suffix(ending).map(stem => copy stem))
}

// Shorter numbers sort first, so that test 2 comes before test 10.
fn visible_names(folder: Path) -> List<Text> {
  io.list_names(folder)
    .filter(name => not name.starts_with("."))
    .sorted_by(name => digit_count(name))
}

fn digit_count(name: Str) -> Int { name.bytes.count(byte => byte.is_digit()) }

fn misplaced(path: Path, message: Str) -> LayoutError {
  LayoutError { path: path.display(), message }
}
