// Reads a contest's folder, and rejudges what's saved there:
//
//     problems/PROBLEM/rules.txt
//     problems/PROBLEM/TEST.ans
//     submissions/MEMBER/PROBLEM/ATTEMPT/TEST.out

import file_details
import io
import system
import unicode
import ./answer { Answer }
import ./inputs
import ./rules { Rules }
import ./submission { Outcome, Submission, Trial }

pub data Problem { name: Text, rules: Rules, tests: List<Text> } where tests.size > 0

pub data Results { problems: List<Problem>, members: List<Text>, submissions: List<Submission> }

// A file or folder that would be judged wrongly, or not at all, if the run went on.
pub data LayoutError { path: Text, message: Text }

pub LayoutError is Shown {
  fn text(self) -> LogLine { "{@path}: {system.unquoted_line(@message)}" }
}

// A submission that's waiting to be judged, the index of its problem, and the tests that it has
// outputs for.
type Pending { folder: Path, problem_at: Size, saved: Set<Text>, submission: Submission }

spec fn Pending.is_for(self, problems: [Problem]) -> Bool {
  @problem_at < problems.size and problems[@problem_at].name == @submission.problem
}

spec fn Pending.is_waiting(self, problems: [Problem]) -> Bool {
  @is_for(problems) and @submission.trials.is_empty()
}

spec fn is_same_attempt(a: Submission, b: Submission) -> Bool {
  a.member == b.member and a.problem == b.problem and a.name == b.name
}

spec fn tests_tried(entry: Submission) -> [Text] { entry.trials.map(trial => trial.test_name) }

// A Mac spells 민수 in five characters (NFD), and Windows in two (NFC).
spec fn is_same_name(a: Str, b: Str) -> Bool {
  is_utf8(a) and is_utf8(b) and unicode.nfc(a) == unicode.nfc(b)
}

spec fn are_different_names(names: [Text]) -> Bool {
  every at, name in names {
    every earlier in names[..at] { not is_same_name(earlier, name) }
  }
}

fn is_utf8(name: Str) -> Bool { system.raw_name_bytes(name).utf8() is not none }

pub fn rejudge(folder: Path) -> Results {
  claim never uses files except [files.read]

  // A submission has one trial for each test of its problem. With none, it would be accepted.
  claim if succeeds {
    every entry in result.submissions {
      entry.trials.size > 0 and any problem in result.problems {
        problem.name == entry.problem and tests_tried(entry) == problem.tests
      }
    }
  }

  // Each problem is judged as it's reported, and so by its own rules.
  claim if succeeds {
    every judge_problem(_, problem, at, _) returned _ { result.problems.get(at) == some(problem) }
  }

  // Nobody is listed as two members, no problem as two problems, and no test as two tests.
  claim if succeeds { are_different_names(result.members) }
  claim if succeeds {
    are_different_names(result.problems.map(problem => problem.name))
  }

  claim if succeeds {
    every problem in result.problems { are_different_names(problem.tests) }
  }

  // Each submission that's found is in the results.
  claim if succeeds {
    every find_submissions returned found {
      every pending in found {
        any entry in result.submissions { is_same_attempt(entry, pending.submission) }
      }
    }
  }

  problems = read_problems(folder)
  members = distinct_folders_in("{folder}/submissions", "member")
  var queue = List<Pending>()
  for member in members {
    invariant every find_submissions returned found {
      every pending in found {
        any queued in queue { is_same_attempt(queued.submission, pending.submission) }
      }
    }

    queue.append(find_submissions("{folder}/submissions/{member}", member, problems))
  }

  spec waiting = queue
  for at, problem in problems {
    invariant queue.size == waiting.size and every index, pending in queue {
      is_same_attempt(pending.submission, waiting[index].submission)
    }

    invariant every pending in queue {
      pending.is_for(problems)
        and tests_tried(pending.submission)
          == if pending.problem_at < at { problems[pending.problem_at].tests } else { [] }
    }

    judge_problem("{folder}/problems/{problem.name}", problem, at, edit queue)
  }

  Results { problems, members, submissions: queue.map(pending => pending.submission) }
}

// Going test by test reads each answer once, and holds only one answer and one output at a time.
fn judge_problem(folder: Path, problem: Problem, problem_at: Size, edit queue: [Pending]) {
  claim if succeeds {
    every at, pending in queue {
      pending.follows(
        (old queue)[at],
        if pending.problem_at == problem_at { problem.tests } else { [] },
      )
    }
  }

  // A submission is judged by its own problem's rules, against the answer to the test in hand.
  claim before Pending.judge(pending, test_name, answer) {
    pending.problem_at == problem_at
      and answer.rules == problem.rules
      and any io.read(path, _) returned bytes {
        identical(path, answer_file(folder, test_name)) and bytes == answer.document.bytes
      }
  }

  for test_name in problem.tests {
    answer = inputs.read_answer(answer_file(folder, test_name), problem.rules)
    spec before = queue
    for index in 0..queue.size {
      // This problem's submissions so far have one more trial, and the rest are as they were.
      invariant every at, pending in queue {
        pending.follows(
          before[at],
          if pending.problem_at == problem_at and at < index { [test_name] } else { [] },
        )
      }

      if queue[index].problem_at == problem_at { queue[index].judge(test_name, answer) }
    }
  }
}

fn answer_file(folder: Path, test_name: Str) -> Path { "{folder}/{test_name}.ans" }

// It's the same submission as `earlier`, after being tried on these tests. Its earlier trials and
// its saved outputs are as they were.
spec fn Pending.follows(self, earlier: Pending, tests: [Text]) -> Bool {
  @problem_at == earlier.problem_at
    and identical(@folder, earlier.folder)
    and identical(@saved, earlier.saved)
    and is_same_attempt(@submission, earlier.submission)
    and earlier.submission.trials.is_prefix_of(@submission.trials)
    and tests_tried(@submission) == tests_tried(earlier.submission) + tests
}

fn Pending.judge(edit self, test_name: Str, answer: Answer) {
  claim if succeeds { @follows(old self, [test_name]) }

  // The trial is the outcome for the output that was saved, if there is one.
  claim if succeeds {
    @submission.trials.last() is some(trial)
      and if @saved.has(test_name) {
        any inputs.read_output(path, against) returned saved {
          any Outcome.of(expected, output) returned outcome {
            identical(path, some(@output_file(test_name)))
              and against == answer
              and output == saved
              and expected == answer
              and trial.outcome == outcome
          }
        }
      } else {
        trial.outcome is :unsaved
      }
  }

  outcome: Outcome = if @saved.has(test_name) {
    Outcome.of(answer, inputs.read_output(@output_file(test_name), answer))
  } else {
    :unsaved
  }

  @submission.trials.push(Trial { test_name, outcome })
}

fn Pending.output_file(self, test_name: Str) -> Path { "{@folder}/{test_name}.out" }

fn read_problems(contest: Path) -> List<Problem> {
  claim if succeeds { are_different_names(result.map(problem => problem.name)) }
  claim if succeeds {
    every problem in result { are_different_names(problem.tests) }
  }

  folder: Path = "{contest}/problems"
  names = distinct_folders_in(folder, "problem")
  var problems = List<Problem>()
  for at, name in names {
    invariant problems.map(problem => problem.name) == names[..at]

    refuse_stray_links(contest, name)
    problems.push(read_problem("{folder}/{name}", name))
  }

  problems
}

fn read_problem(folder: Path, name: Str) -> Problem {
  claim if succeeds { result.name == name and are_different_names(result.tests) }

  tests = names_ending(folder, ".ans", _ => false)

  // With no tests, every submission would be accepted.
  if tests.is_empty() { fail misplaced(folder, "this problem has no .ans files") }

  if name_spelled_twice(tests) is some(test_name) {
    fail misplaced(answer_file(folder, test_name), "this test's name is spelled in two ways")
  }

  rules_file: Path = "{folder}/rules.txt"
  problem_rules = rules.parse(io.read(rules_file)) catch rules.BadRule(bad) {
    fail misplaced(rules_file, "line {bad.line_number}: {bad.mistake.message}")
  }

  Problem { name, rules: problem_rules, tests }
}

// Links aren't followed in the search for tests, so any tests behind one would go unjudged.
fn refuse_stray_links(contest: Path, problem: Str) {
  folder: Path = "{contest}/problems/{problem}"
  for entry in visible_entries(folder) {
    if entry.stat.kind is :link
        and not leads_to_file_in(folder, contest, "problems/{problem}/{entry.name}") {
      fail misplaced(entry.path, "this link doesn't lead to a file in its problem's folder")
    }
  }
}

// The link is followed from the contest's top, since it may leave the folder and come back.
fn leads_to_file_in(folder: Path, contest: Path, link: Str) -> Bool {
  target = file_details.resolve_inside(contest, link, :follow) catch e {
    // It leads out of the contest, to the contest itself, to nothing or round in a loop.
    if e.reason is :denied | :is_folder | :missing | :not_folder | :invalid { return false }
    fail e
  }

  io.is_within(target, folder) and io.stat(target) is some(stat) and stat.kind is not :folder
}

// The noun says what each folder stands for.
fn distinct_folders_in(folder: Path, noun: Str) -> List<Text> {
  claim if succeeds { are_different_names(result) }

  names = folders_in(folder)
  if name_spelled_twice(names) is some(name) {
    fail misplaced("{folder}/{name}", "this {noun}'s name is spelled in two ways")
  }

  names
}

// Returns the name in NFC.
fn name_spelled_twice(spellings: [Text]) -> Text? {
  claim if result is none { are_different_names(spellings) }

  var seen = Set<Text>()
  for at, spelling in spellings {
    invariant every done in spellings[..at] { not is_utf8(done) or seen.has(unicode.nfc(done)) }

    if not is_utf8(spelling) { continue }
    name = unicode.nfc(spelling)
    if seen.has(name) { return name }
    seen.add(name)
  }

  none
}

fn find_submissions(member_folder: Path, member: Str, problems: [Problem]) -> List<Pending> {
  claim if succeeds {
    every pending in result { pending.is_waiting(problems) }
  }

  var found = List<Pending>()
  for problem_name in folders_in(member_folder) {
    problem_folder: Path = "{member_folder}/{problem_name}"
    problem_at = problems.find_where(known => known.name == problem_name)
      else fail misplaced(problem_folder, "there's no problem of this name")
    problem = problems[problem_at]

    for name in folders_in(problem_folder) {
      folder: Path = "{problem_folder}/{name}"
      saved = names_ending(folder, ".out", entry => is_compiled_program(entry, problem))
      if saved.first_where(test_name => not problem.tests.has(test_name)) is some(stray) {
        fail misplaced("{folder}/{stray}.out", "the problem has no test of this name")
      }

      attempt = Submission { member, problem: problem_name, name, trials: [] }
      found.push(Pending { folder, problem_at, saved: Set.of(saved), submission: attempt })
    }
  }

  found
}

// A compiler calls its program a.out, which would otherwise be taken for an output.
fn is_compiled_program(entry: io.WalkEntry, problem: Problem) -> Bool {
  entry.name.split('/').last() == "a.out"
    and entry.stat.kind is not :folder
    and not problem.tests.has("a")
}

// Files such as a README are passed over, but an answer or an output here is at the wrong depth.
fn folders_in(folder: Path) -> List<Text> {
  var folders = List<Text>()
  for name in visible_names(folder) {
    path: Path = "{folder}/{name}"
    stat = io.stat(path) else fail io.error(path, :missing)
    if stat.kind is :folder {
      folders.push(name)
    } else if name.ends_with(".ans") or name.ends_with(".out") {
      fail misplaced(path, "expected a folder here, with this file inside it")
    }
  }

  folders
}

// The names that have this ending, without it. Such a file in a folder below would go unjudged.
fn names_ending(folder: Path, ending: Str, is_passed_over: fn(io.WalkEntry) -> Bool) -> List<Text> {
  var stems = List<Text>()
  for entry in visible_entries(folder) {
    stem = entry.name.strip_suffix(ending) else continue
    if is_passed_over(entry) { continue }
    if stem.has('/') {
      fail misplaced(entry.path, "this file is too deep to be judged")
    }

    stems.push(stem)
  }

  in_number_order(stems)
}

// All that's in the folder or below it, and isn't hidden.
fn visible_entries(folder: Path) -> List<io.WalkEntry> {
  io.walk(folder, enter: below => not is_hidden(below)).filter(entry => not is_hidden(entry.name))
}

fn visible_names(folder: Path) -> List<Text> {
  in_number_order(io.list_names(folder).filter(name => not is_hidden(name)))
}

// Shorter numbers sort first, so that test 2 comes before test 10.
fn in_number_order(names: [Text]) -> List<Text> { names.sorted_by(name => digit_count(name)) }

fn is_hidden(path: Str) -> Bool { path.split('/').any(name => name.starts_with(".")) }

fn digit_count(name: Str) -> Int { name.bytes.count(byte => byte.is_digit()) }

fn misplaced(path: Path, message: Str) -> LayoutError {
  LayoutError { path: path.display(), message }
}
