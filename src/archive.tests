// These tests rejudge the whole contest, to show that what's found is judged too.

import ./contest { rejudge, small_contest, summary }

with Fs, Disk, FileInfo, FileControl = small_contest()

test "other files are passed over" {
  before = summary()
  stray = each(
    "problems/A/2.in",
    "submissions/README",
    "submissions/민수/A/1/a.c",
    "problems/A/._2.ans",
    "submissions/.git/x/y",
    "problems/A/inputs/2.in",
    "problems/A/inputs/._2.ans",
    "problems/A/.old/2.ans",
    "submissions/민수/A/1/src/.build/a.out",
  )
  Fs.files["c/{stray}"] = []
  expect summary() == before
}

fn refusal() -> Text {
  _ = rejudge("c") catch LayoutError(e) { return "{e.path}: {e.message}" }
  "nothing"
}

fn refusal_with(path: Str, text: Str = "") -> Text {
  Fs.files["c/{path}"] = copy text.bytes
  refusal()
}

test "an output for an unknown problem is refused" {
  expect refusal_with("submissions/민수/a/1/2.out")
    == "c/submissions/민수/a: there's no problem of this name"
}

test "an output for an unknown test is refused" {
  expect refusal_with("submissions/민수/A/1/02.out")
    == "c/submissions/민수/A/1/02.out: the problem has no test of this name"
}

test "an output at the wrong depth is refused" {
  expect refusal_with("submissions/민수/A/2.out")
    == "c/submissions/민수/A/2.out: expected a folder here, with this file inside it"
}

test "an answer or an output in a folder of its own is refused" {
  path = each("problems/A/secret/3.ans", "submissions/민수/A/2/outputs/2.out")
  expect refusal_with(path) == "c/{path}: this file is too deep to be judged"
}

type Depth = Int where 0 <= it <= 6

test "wherever an answer or an output is put, it's judged or refused" (
  is_answer: Bool,
  depth: Depth,
) {
  before = summary()
  folders: List<Text> = if is_answer {
    ["problems", "A", "p", "q", "r", "s", "t"]
  } else {
    ["submissions", "민수", "A", "2", "r", "s", "t"]
  }

  path = "{folders[..depth + 1].join("/")}/{if is_answer { "3.ans" } else { "2.out" }}"
  expect refusal_with(path).starts_with("c/{path}: ") or summary() != before
}

fn add_test_named_a(problem: Str) { Fs.files["c/problems/{problem}/a.ans"] = copy "5".bytes }

test "in or below an attempt, a.out is passed over, and no other stray output is" {
  add_test_named_a("B")
  before = summary()
  folder = "submissions/민수/A/1/{each("", "build/", "a.out.dSYM/Contents/DWARF/", "a/")}"
  expect refusal_with("{folder}a.out") == "nothing" and summary() == before

  stray = "{folder}{each("b.out", "A.out", "aa.out", "a.out.out", "1.a.out")}"
  expect refusal_with(stray).starts_with("c/{stray}: ")
}

test "a.out is an output if the problem has a test named a" {
  add_test_named_a("A")
  expect refusal_with("submissions/민수/A/2/a.out", "5") == "nothing"
  expect summary()[1] == "민수 A 2: a=passes 2=unsaved 10=passes"
  expect refusal_with("submissions/민수/A/1/build/a.out")
    == "c/submissions/민수/A/1/build/a.out: this file is too deep to be judged"
}

test "a.out is refused above an attempt" {
  path = "submissions/{each("", "민수/", "민수/A/")}a.out"
  expect refusal_with(path) == "c/{path}: expected a folder here, with this file inside it"
}

test "a folder named a.out isn't a compiled program" {
  expect refusal_with("submissions/민수/A/1/a.out/notes")
    == "c/submissions/민수/A/1/a.out: the problem has no test of this name"
}

test "a problem with no tests is refused" {
  expect refusal_with("problems/C/rules.txt") == "c/problems/C: this problem has no .ans files"
}

test "a problem's rules can't be wrong" {
  expect refusal_with("problems/B/rules.txt", "any-order\nany-order")
    == "c/problems/B/rules.txt: line 2: this rule was already given"
}

test "a problem's rules can't be missing" {
  Fs.files["c/problems/C/1.ans"] = []
  expect rejudge("c") fails io.Error { reason: :missing, .. }
}

// The spellings of one person have the same `in_nfc`. A name that isn't UTF-8 has none.
table Spelling     | folder: Str                                | in_nfc: Str? {
  composed         | "서연"                                     | "서연"
  decomposed       | "\u{1109}\u{1165}\u{110b}\u{1167}\u{11ab}" | "서연"
  half_composed    | "서여\u{11ab}"                             | "서연"
  shorter          | "서여"                                     | "서여"
  accent           | "Ren\u{e9}"                                | "Ren\u{e9}"
  combining_accent | "Rene\u{301}"                              | "Ren\u{e9}"
  no_accent        | "Rene"                                     | "Rene"
  lower_case       | "rene"                                     | "rene"
  full_width       | "Ｒene"                                    | "Ｒene"
  cp949            | "\u{10feb9}\u{10fece}"                     | none
  other_cp949      | "\u{10febc}\u{10fef6}"                     | none
  cut_composed     | "서\u{10feec}"                             | none
  cut_decomposed   | "\u{1109}\u{1165}\u{10feec}"               | none
}

// What may be spelled in two ways, and the path that's refused for it.
table Named | folder: Str   | ending: Str {
  member    | "submissions" | ""
  problem   | "problems"    | ""
  test      | "problems/A"  | ".ans"
}

fn Named.add(self, name: Str) {
  paths: List<Text> = match self {
    :member => ["submissions/{name}/A/1/2.out", "submissions/{name}/B/1/2.out"]
    :problem => ["problems/{name}/1.ans", "problems/{name}/rules.txt"]
    :test => ["problems/A/{name}.ans"]
  }

  for path in paths { Fs.files["c/{path}"] = [] }
}

test "two members, problems or tests are refused exactly if they're spellings of one name" {
  named = each(Named.all)
  first = each(Spelling.all)
  second = each(Spelling.all)
  named.add(first.folder)
  named.add(second.folder)
  expected = if first != second and first.in_nfc is some(name) and second.in_nfc == name {
    "c/{named.folder}/{name}{named.ending}: this {named.name}'s name is spelled in two ways"
  } else {
    "nothing"
  }

  expect refusal() == expected
}

// Where a link at the top of problem A leads, and whether that's to a file of the same problem.
table Target     | path: Str              | is_own_file: Bool {
  answer         | "2.ans"                | true
  file_below     | "inputs/2.in"          | true
  hidden_file    | ".old/3.ans"           | true
  out_and_back   | "../A/2.ans"           | true
  link_to_file   | ".answer"              | true
  folder_below   | "inputs"               | false
  hidden_folder  | ".old"                 | false
  own_folder     | "../A"                 | false
  other_problem  | "../B"                 | false
  other_answer   | "../B/2.ans"           | false
  longer_name    | "../AB/2.ans"          | false
  contest        | "../.."                | false
  outside_folder | "../../../extra"       | false
  outside_file   | "../../../extra/3.ans" | false
  link_to_folder | ".extra"               | false
  through_link   | ".extra/3.ans"         | false
  nothing        | "gone"                 | false
  below_a_file   | "2.ans/3.ans"          | false
  endless        | ".loop"                | false
}

fn add_link(path: Str, target: Str) {
  file_details.make_symlink(system.any_path(target), system.any_path("c/{path}"))
}

fn add_link_targets() {
  for path in ["A/inputs/2.in", "A/inputs/more/3.in", "A/.old/3.ans", "AB/2.ans", "AB/rules.txt"] {
    Fs.files["c/problems/{path}"] = []
  }

  Fs.files["extra/3.ans"] = []
  add_link("problems/A/.answer", "2.ans")
  add_link("problems/A/.extra", "../../../extra")
  add_link("problems/A/.loop", ".loop")
}

test "at any depth, a link that isn't hidden is refused unless it leads to a file of its problem" {
  add_link_targets()
  before = summary()
  target = each(Target.all)
  name = each("link", "\u{10feb9}", "inputs/link", "inputs/more/link", ".link", ".old/link")
  add_link("problems/A/{name}", "../".repeat(name.count("/")) + target.path)
  if target.is_own_file or name.starts_with(".") {
    expect summary() == before
  } else {
    link = system.any_path("c/problems/A/{name}").display()
    expect rejudge("c") fails LayoutError { path, .. } and path == link
  }
}

test "a test that's a link is judged or refused, wherever it leads" {
  add_link_targets()
  target = each(Target.all)
  add_link("problems/A/3.ans", target.path)
  results = rejudge("c") catch e {
    expect "{e}".contains("c/problems/A/3.ans")

    // No file is read by a path that leaves its folder, even to come back.
    expect not target.is_own_file or target is :out_and_back
    return
  }

  expect target.is_own_file and results.problems[0].tests == ["2", "3", "10"]
}

test "a link is named even if all the tests are behind it" {
  Fs.files["extra/1.ans"] = []
  Fs.files["c/problems/C/rules.txt"] = []
  add_link("problems/C/tests", "../../../extra")
  expect rejudge("c") fails LayoutError { path: "c/problems/C/tests", .. }
}

test "a problem that's a link to another may use that one's links" {
  add_link("problems/A/3.ans", "2.ans")
  add_link("problems/C", "A")
  expect rejudge("c").problems.map(problem => problem.tests.size) == [3, 1, 3]
}

test "among the submissions, a link that's no output is passed over" {
  add_link_targets()
  before = summary()
  add_link("submissions/민수/A/1/link", "../../../../problems/A/{each(Target.all).path}")
  expect summary() == before
}
