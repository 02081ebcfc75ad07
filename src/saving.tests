// Runs the command to see where its pages end up, and what it leaves when they can't be saved.

import system { FakeDisk }
import server/scenarios { CommandResult, main_host, read_file, run_command, write_file }
import ./reading { answer_on, saved }

type Trouble = one_call_fails | syncs_fail | disk_fills

// A later step lets a run get further before it meets the trouble.
fn cause(edit disk: FakeDisk, trouble: Trouble, step: Int) {
  match trouble {
    :one_call_fails => disk.failing_calls = [step]
    :syncs_fail => disk.syncs_before_failure = step
    :disk_fills => disk.free_bytes = step * 4096
  }
}

fn mend(edit disk: FakeDisk) {
  disk.failing_calls = []
  disk.syncs_before_failure = none
  disk.free_bytes = 1_000_000
}

// This leaves out std's hidden drafts, since a failing call may be the one that would remove them.
// It also leaves out files that no longer have a name, which the fake lists under a zero byte.
fn all_files() -> Map<Text, List<u8>> {
  var files = main_host().edit_disk(disk => copy disk.files)
  files.retain((name, _) => not name.ends_with(".saving~") and name[0] != 0)
  files
}

// Makes a puzzle on a disk that's as `prepare` leaves it. Returns whether it met the trouble.
fn expect_both_or_neither(trouble: Trouble, step: Int, prepare: fn()) -> Bool {
  command = "--seed 2 --bounces 1 --aims 2 --width 8 --height 8 --out p.svg --key k.svg"
  var has_met_trouble = true
  with_tool(() => {
    prepare()
    before = all_files()
    main_host().edit_disk(disk => cause(edit disk, trouble, step))
    run = run_command(command)
    after = all_files()
    if run.exit_code != 0 {
      expect run.exit_code == 3 and run.stderr.contains("can't write")
      expect after == before
      return
    }

    // A run may get past a call that fails.
    has_met_trouble =
      trouble == :one_call_fails and main_host().edit_disk(disk => disk.failing_calls.is_empty())
    main_host().edit_disk(disk => mend(edit disk))
    expect run_command(command) == CommandResult {} and all_files() == after
  })

  has_met_trouble
}

test "it saves the puzzle and its key, and asking for a key doesn't change the puzzle"
    with scenarios {
  with_tool(() => {
    page = run_command("--seed 7").stdout
    expect run_command("--seed 7 --out p.svg --key k.svg") == CommandResult {}
    expect read_file("p.svg") == page
    expect answer_on(saved("k.svg")) == "A"
    expect run_command("--seed 7 --key again.svg") == CommandResult { stdout: page }
    expect read_file("again.svg") == read_file("k.svg")
  })
}

test "the key never takes the puzzle's place" with scenarios {
  with_tool(() => {
    expect run_command("--seed 7 --out p.svg --key ./p.svg") == CommandResult {
      exit_code: 2,
      stderr: "bank-shot: the puzzle and its key can't go to the same file\n",
    }

    expect read_file("p.svg") is none
    expect run_command("--set 2 --dir p.svg --bounces 4 --up-to 5 --seed 7")
      == CommandResult { stdout: "Sheet 1: 4 bounces\nSheet 2: 5 bounces\n" }
  })
}

test "naming an old file for both pages leaves it as it was" with scenarios {
  with_tool(() => {
    write_file("k.svg", "last week's key")
    expect run_command("--out k.svg --key k.svg").exit_code == 2
    expect read_file("k.svg") == "last week's key"
  })
}

test "a page that can't be saved is reported" with scenarios {
  with_tool(() => {
    lost_puzzle = run_command("--out nowhere/p.svg --key k.svg")
    expect lost_puzzle.exit_code == 3 and lost_puzzle.stderr.contains("can't write the puzzle")
    expect read_file("k.svg") is none

    lost_key = run_command("--out p.svg --key nowhere/k.svg")
    expect lost_key.exit_code == 3 and lost_key.stderr.contains("can't write the key")
  })
}

test "if neither page can be saved, the puzzle is the one that's reported" with scenarios {
  with_tool(() => {
    write_file("class/.hidden", "last week's\n")
    before = all_files()
    run = run_command("--seed 1 --out missing/p.svg --key class")
    expect run.exit_code == 3 and run.stdout == "" and run.stderr.contains("can't write the puzzle")
    expect all_files() == before
  })
}

test "a key that's too large to save leaves the old puzzle beside the old key" with scenarios {
  with_tool(() => {
    expect run_command("--seed 1 --out p.svg --key k.svg") == CommandResult {}
    (page, key_page) = (saved("p.svg"), saved("k.svg"))

    main_host().edit_disk(disk => { disk.max_file_size = 32 * 1024 })
    run = run_command("--seed 2 --out p.svg --key k.svg")
    expect run.exit_code == 3 and run.stderr.contains("can't write the key")
    expect saved("p.svg") == page and saved("k.svg") == key_page
  })
}

test "a key whose folder is missing leaves no puzzle" with scenarios {
  with_tool(() => {
    run = run_command("--seed 2 --out p.svg --key missing/k.svg")
    expect run.exit_code == 3 and run.stdout == "" and run.stderr.contains("key")
    expect run_command("--set 2 --dir p.svg --seed 1")
      == CommandResult { stdout: "Sheets 1 to 2: 2 bounces\n" }
  })
}

test "a folder in the key's place leaves the old files" with scenarios {
  with_tool(() => {
    write_file("p.svg", "last week's puzzle\n")
    write_file("keys/k.svg", "last week's key\n")
    run = run_command("--seed 2 --out p.svg --key keys")
    expect run.exit_code == 3 and run.stdout == "" and run.stderr.contains("keys")
    expect saved("p.svg") == "last week's puzzle\n" and saved("keys/k.svg") == "last week's key\n"
  })
}

test "wherever the disk fails, a run saves both pages or changes no file" with scenarios {
  set_time_limit(120s)
  trouble = each(Trouble.all)
  old_files = each("", "p.svg", "k.svg", "p.svg k.svg")
  is_linked = each(false, true)
  var step = 0
  while expect_both_or_neither(trouble, step, () => {
    if is_linked {
      file_details.make_symlink("real-p.svg", "p.svg")
      file_details.make_symlink("real-k.svg", "k.svg")
    }

    for name in old_files.words() {
      write_file(if is_linked { "real-{name}" } else { name }, "last week's {name}")
    }
  }) {
    step += 1
  }
}

test "a set isn't saved over a file, or beside one" with scenarios {
  with_tool(() => {
    old_file = each("class", "class/key-09.svg", "class/.hidden")
    write_file(old_file, "last week's")
    run = run_command("--set 2 --dir class")
    expect run.exit_code == 2 and run.stdout == "" and run.stderr.contains("must be empty")
    expect read_file(old_file) == "last week's" and read_file("class/sheet-01.svg") is none
  })
}

test "a set that can't be saved is reported as incomplete" with scenarios {
  with_tool(() => {
    scenarios.set_disk_fault(each(:full, :error_after(12)), checks_next_run: false)
    run = run_command("--set 3 --dir class")
    expect run.exit_code == 3 and run.stdout == "" and run.stderr.contains("the set is incomplete")
    expect read_file("class/answers.svg") is none
  })
}

test "of two runs for one folder, the loser is refused as if it had come second" with scenarios {
  set_time_limit(120s)
  with_tool(() => {
    if each(false, true) {
      main_host().edit_disk(disk => { disk.folders["class"] = true })
    }

    options = "--dir class --bounces 1 --aims 2 --width 8 --height 8"
    scenarios.check_concurrent("--set 2 --seed 1 {options}", "--set 3 --seed 2 {options}")
  })
}
