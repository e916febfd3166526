// Finds what a contest's folder holds, and refuses whatever would be judged wrongly or not at all:
//
//     problems/PROBLEM/rules.txt
//     problems/PROBLEM/TEST.ans
//     submissions/MEMBER/PROBLEM/ATTEMPT/TEST.out

import file_details
import io
import system
import ./rules { Rules }
import ./spelling { are_different_names }

pub data Archive { problems: List<Problem>, members: List<Text>, attempts: List<Attempt> }

pub data Problem { name: Text, folder: Path, rules: Rules, tests: List<Text> } where tests.size > 0

pub fn Problem.answer_file(self, test_name: Str) -> Path { "{@folder}/{test_name}.ans" }

// A submission as it's saved.
pub data Attempt {
  member: Text,
  problem: Text,
  name: Text,
  problem_at: Size,  // its problem's index in the archive
  folder: Path,
  saved: Set<Text>,  // the tests that it has outputs for
}

pub spec fn Attempt.is_for(self, problems: [Problem]) -> Bool {
  @problem_at < problems.size and problems[@problem_at].name == @problem
}

pub fn Attempt.output_file(self, test_name: Str) -> Path { "{@folder}/{test_name}.out" }

pub data LayoutError { path: Text, message: Text }

pub LayoutError is Shown {
  fn text(self) -> LogLine { "{@path}: {system.unquoted_line(@message)}" }
}

// Nobody is listed as two members, no problem as two problems, and no test as two tests.
pub spec fn has_each_name_once(problems: [Problem], members: [Text]) -> Bool {
  are_different_names(members)
    and are_different_names(problems.map(problem => problem.name))
    and every problem in problems { are_different_names(problem.tests) }
}

pub fn read(contest: Path) -> Archive {
  claim if succeeds { has_each_name_once(result.problems, result.members) }
  claim if succeeds {
    every attempt in result.attempts { attempt.is_for(result.problems) }
  }

  // Each attempt that's found is kept.
  claim if succeeds {
    every find_attempts returned found {
      every attempt in found {
        any kept in result.attempts { identical(kept, attempt) }
      }
    }
  }

  problems = read_problems(contest)
  folder: Path = "{contest}/submissions"
  members = folders_in(folder)
  refuse_two_spellings(folder, members, "member")
  var attempts = List<Attempt>()
  for member in members {
    attempts.append(find_attempts("{folder}/{member}", member, problems))
  }

  Archive { problems, members, attempts }
}

fn read_problems(contest: Path) -> List<Problem> {
  claim if succeeds { has_each_name_once(result, []) }

  folder: Path = "{contest}/problems"
  names = folders_in(folder)
  refuse_two_spellings(folder, names, "problem")
  var problems = List<Problem>()
  for at, name in names {
    invariant problems.map(problem => problem.name) == names[..at]

    problems.push(read_problem(contest, name))
  }

  problems
}

fn read_problem(contest: Path, name: Str) -> Problem {
  claim if succeeds { result.name == name and are_different_names(result.tests) }

  folder: Path = "{contest}/problems/{name}"
  entries = visible_entries(folder)

  // Links aren't followed in the search for tests, so any tests behind one would go unjudged.
  for entry in entries {
    if entry.stat.kind is :link
        and not leads_to_file_in(folder, contest, "problems/{name}/{entry.name}") {
      fail misplaced(entry.path, "this link doesn't lead to a file in its problem's folder")
    }
  }

  // With no tests, every submission would be accepted.
  tests = names_ending(entries, ".ans")
  if tests.is_empty() { fail misplaced(folder, "this problem has no .ans files") }
  refuse_two_spellings(folder, tests, "test", ending: ".ans")

  Problem { name, folder, rules: read_rules("{folder}/rules.txt"), tests }
}

// The link is followed from the contest's top, since it may leave the folder and come back.
fn leads_to_file_in(folder: Path, contest: Path, link: Str) -> Bool {
  target = file_details.resolve_inside(contest, link, :follow) catch e {
    // It leads out of the contest, to the contest itself, to nothing or round in a loop.
    if e.reason is :denied | :is_folder | :missing | :not_folder | :invalid { return false }
    fail e
  }

  io.is_within(target, folder) and io.stat(target) is some(stat) and stat.kind is not :folder
}

fn read_rules(file: Path) -> Rules {
  rules.parse(io.read(file)) catch rules.BadRule(bad) {
    fail misplaced(file, "line {bad.line_number}: {bad.mistake.message}")
  }
}

fn find_attempts(member_folder: Path, member: Str, problems: [Problem]) -> List<Attempt> {
  claim if succeeds {
    every attempt in result { attempt.is_for(problems) }
  }

  var found = List<Attempt>()
  for problem in folders_in(member_folder) {
    problem_folder: Path = "{member_folder}/{problem}"
    problem_at = problems.find_where(known => known.name == problem)
      else fail misplaced(problem_folder, "there's no problem of this name")

    for name in folders_in(problem_folder) {
      folder: Path = "{problem_folder}/{name}"
      saved = saved_tests(folder, problems[problem_at])
      found.push(Attempt { member, problem, name, problem_at, folder, saved })
    }
  }

  found
}

// The tests that an attempt's folder has outputs for.
fn saved_tests(folder: Path, problem: Problem) -> Set<Text> {
  var entries = visible_entries(folder)
  entries.retain(entry => not is_compiled_program(entry, problem))
  saved = names_ending(entries, ".out")
  if saved.first_where(test_name => not problem.tests.has(test_name)) is some(stray) {
    fail misplaced("{folder}/{stray}.out", "the problem has no test of this name")
  }

  Set.of(saved)
}

// A compiler calls its program a.out, which would otherwise be taken for an output.
fn is_compiled_program(entry: io.WalkEntry, problem: Problem) -> Bool {
  entry.name.split('/').last() == "a.out"
    and entry.stat.kind is not :folder
    and not problem.tests.has("a")
}

// The noun says what the names stand for. Each is in the folder, with this ending.
fn refuse_two_spellings(folder: Path, names: [Text], noun: Str, ending: Str = "") {
  claim if succeeds { are_different_names(names) }

  if spelling.name_spelled_twice(names) is some(name) {
    fail misplaced("{folder}/{name}{ending}", "this {noun}'s name is spelled in two ways")
  }
}

// Files such as a README are passed over, but an answer or an output here is at the wrong depth.
fn folders_in(folder: Path) -> List<Text> {
  var folders = List<Text>()
  for name in visible_names(folder) {
    path: Path = "{folder}/{name}"
    stat = io.stat(path) else fail io.error(path, :missing)
    if stat.kind is :folder {
      folders.push(name)
    } else if name.ends_with(".ans") or name.ends_with(".out") {
      fail misplaced(path, "expected a folder here, with this file inside it")
    }
  }

  folders
}

// The names that have this ending, without it. Such a file in a folder below would go unjudged.
fn names_ending(entries: [io.WalkEntry], ending: Str) -> List<Text> {
  var stems = List<Text>()
  for entry in entries {
    stem = entry.name.strip_suffix(ending) else continue
    if stem.has('/') {
      fail misplaced(entry.path, "this file is too deep to be judged")
    }

    stems.push(stem)
  }

  in_number_order(stems)
}

// All that's in the folder or below it, and isn't hidden.
fn visible_entries(folder: Path) -> List<io.WalkEntry> {
  io.walk(folder, enter: below => not is_hidden(below)).filter(entry => not is_hidden(entry.name))
}

fn visible_names(folder: Path) -> List<Text> {
  in_number_order(io.list_names(folder).filter(name => not is_hidden(name)))
}

// Shorter numbers sort first, so that test 2 comes before test 10.
fn in_number_order(names: [Text]) -> List<Text> { names.sorted_by(name => digit_count(name)) }

fn is_hidden(path: Str) -> Bool { path.split('/').any(name => name.starts_with(".")) }

fn digit_count(name: Str) -> Int { name.bytes.count(byte => byte.is_digit()) }

fn misplaced(path: Path, message: Str) -> LayoutError {
  LayoutError { path: path.display(), message }
}
