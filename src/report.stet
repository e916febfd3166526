// What `rejudge` and `borderline` print.

import system
import unicode
import ./answer { Answer }
import ./borderline { Sample }
import ./contest { Results }
import ./document { Document }
import ./quoting
import ./standings { Tally }
import ./submission { Submission }
import ./verdict

pub fn rejudging(results: Results) -> Text {
  sections = [
    changed_verdicts(results.submissions),
    reruns(results.submissions),
    member_table(results),
    problem_table(results),
  ]

  sections.filter(section => not section.is_empty()).join("\n")
}

fn changed_verdicts(submissions: [Submission]) -> Text {
  // Each verdict that changes is counted and shown, and no other is.
  spec changed = submissions.filter(entry => entry.was_accepted() != entry.is_accepted())
  claim result
    == heading(changed.size, submissions.size).bytes
      + changed.flat_map(entry => describe(entry).bytes)

  var entries = "", count = 0
  for at, entry in submissions {
    invariant count
      == submissions[..at].filter(each => each.was_accepted() != each.is_accepted()).size
    invariant entries
      == submissions[..at]
        .filter(each => each.was_accepted() != each.is_accepted())
        .flat_map(each => describe(each).bytes)

    if entry.was_accepted() == entry.is_accepted() { continue }
    count += 1
    entries.add(describe(entry))
  }

  heading(count, submissions.size) + entries
}

fn heading(changed: Int, total: Int) -> Text {
  "Verdicts that would change: {changed} of {total}\n"
}

fn describe(entry: Submission) -> Text {
  var lines =
    "{title(entry)}: {verdict_name(entry.was_accepted())} -> {verdict_name(entry.is_accepted())}\n"
  for trial in entry.causes() {
    (:now_fails(cause) | :now_passes(cause)) = trial.outcome else panic("a cause is a change")
    lines.add("  test {shown(trial.test_name)}: {cause}\n")
  }

  lines
}

fn reruns(submissions: [Submission]) -> Text {
  var entries = ""
  for entry in submissions {
    tests = entry.tests_to_rerun().map(name => shown(name))
    if not tests.is_empty() {
      entries.add("{title(entry)}: no output for test {tests.join(", ")}\n")
    }
  }

  if entries.is_empty() { "" } else { "Rejected only for outputs that weren't saved:\n{entries}" }
}

fn member_table(results: Results) -> Text {
  var rows: List<List<Text>> = [["Member", "Solved", "Would be", "Change"]]
  for tally in standings.by_member(results.submissions, results.members) { rows.push(cells(tally)) }

  unicode.format_table(rows, [:left, :right, :right, :right])
}

fn problem_table(results: Results) -> Text {
  var rows: List<List<Text>> = [["Problem", "Solvers", "Would be", "Change", "Rules"]]
  names = results.problems.map(problem => problem.name)
  for at, tally in standings.by_problem(results.submissions, names) {
    rows.push(cells(tally) + ["{results.problems[at].rules}"])
  }

  unicode.format_table(rows, [:left, :right, :right, :right, :left])
}

fn cells(tally: Tally) -> List<Text> {
  Tally { name, before, after } = tally
  change = if after > before {
    "+{after - before}"
  } else if after < before {
    "{after - before}"
  } else {
    ""
  }

  [shown(name), "{before}", "{after}", change]
}

// Each sample is really judged. If lines may come in any order, one that's past its own limit can
// still pass, by taking another line's place.
pub fn sample_table(answer: Answer, samples: [Sample]) -> Text {
  var rows: List<List<Text>> = [["File", "Old", "New", "What's changed"]]
  for sample in samples {
    output = Document(sample.output(answer))
    rows.push([
      sample.file_name(),
      verdict_name(verdict.by_old_checker(answer, output) is none),
      verdict_name(verdict.by_new_checker(answer, output) is none),
      sample.change(answer),
    ])
  }

  unicode.format_table(rows, [])
}

fn title(entry: Submission) -> Text { shown("{entry.member}/{entry.problem}/{entry.name}") }

fn verdict_name(is_accepted: Bool) -> Str {
  if is_accepted { "accepted" } else { "rejected" }
}

// A folder's name could hold a line break or an escape, or be in an older Korean encoding.
fn shown(name: Str) -> Text { quoting.escaped(system.raw_name_bytes(name)) }
