import system { FakeDisk }

pub fn small_contest() -> FakeDisk {
  var disk = FakeDisk.new()
  for (path, text) in [
    ("problems/A/rules.txt", "absolute 0.1"),
    ("problems/A/2.ans", "1.0"),
    ("problems/A/10.ans", "2.0"),
    ("problems/B/rules.txt", ""),
    ("problems/B/2.ans", "1.0"),
    ("submissions/민수/A/1/2.out", "1.05"),
    ("submissions/민수/A/1/10.out", "nan"),
    ("submissions/민수/A/2/10.out", "2"),
    ("submissions/지우/B/1/2.out", "1.05"),
  ] {
    disk.files["c/{path}"] = copy text.bytes
  }

  disk
}

with Fs, Disk, FileInfo, FileControl = small_contest()

// Each submission in the folder c/, with its outcome on each test.
pub fn summary() -> List<Text> {
  rejudge("c").submissions.map(entry => {
    trials = entry.trials.map(trial => "{trial.test_name}={kind(trial.outcome)}")
    "{entry.member} {entry.problem} {entry.name}: {trials.join(" ")}"
  })
}

fn kind(outcome: Outcome) -> Str {
  match outcome {
    :unsaved => "unsaved"
    :passes_both => "passes"
    :fails_both => "fails"
    :now_fails(_) => "now_fails"
    :now_passes(_) => "now_passes"
  }
}

test "each submission is judged on every test of its problem, by that problem's rules" {
  expect summary()
    == ["민수 A 1: 2=passes 10=now_fails", "민수 A 2: 2=unsaved 10=passes", "지우 B 1: 2=fails"]
}

test "problems whose names start alike don't share tests or outputs" {
  for (path, text) in [
    ("problems/A2/rules.txt", ""),
    ("problems/A2/2.ans", "7"),
    ("submissions/지우/A2/1/2.out", "7"),
    ("submissions/지우/A2/2/main.c", ""),
  ] {
    Fs.files["c/{path}"] = copy text.bytes
  }

  expect summary()[2..] == ["지우 B 1: 2=fails", "지우 A2 1: 2=passes", "지우 A2 2: 2=unsaved"]
}
