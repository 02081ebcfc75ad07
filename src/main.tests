import file_details
import system { FakeDisk }
import server/scenarios { CommandResult, main_host, read_file, run_command, write_file }
import ./reading { answer_on, footer_options, saved, without_lines_that_have }

fn with_tool(scene: fn()) { scenarios.run(main, autostart: false, scene) }

test "it prints a puzzle that follows the options" with scenarios {
  with_tool(() => {
    run = run_command("--seed 7 --bounces 3 --aims 6 --width 9")
    expect run.exit_code == 0 and run.stderr == ""
    expect run.stdout.starts_with("<svg ") and run.stdout.ends_with("</svg>\n")
    expect run.stdout.contains("after exactly 3 bounces?")
    expect run.stdout.contains(">F<") and not run.stdout.contains(">G<")
    expect run_command("--bounces 1").stdout.contains("after exactly 1 bounce?")
  })
}

test "the sheet says that a shot keeps going down after a side wall" with scenarios {
  with_tool(() => {
    expect run_command("--seed 7").stdout
      .contains(">At the right wall, 3 right for 4 down becomes 3 left for 4 down.<")
  })
}

test "the usual puzzle has 2 bounces and 5 aims, in a yard of 12 by 10" with scenarios {
  with_tool(() => {
    expect run_command("--seed 7")
      == run_command("--seed 7 --bounces 2 --aims 5 --width 12 --height 10")
  })
}

test "a new puzzle's footer makes it again" with scenarios {
  with_tool(() => {
    options = each("--aims 4 --height 13", "--on-grid", "--hint")
    page = run_command(options).stdout
    expect run_command(footer_options(page)).stdout == page
    expect run_command(options).stdout != page
  })
}

// Returns a sheet without its yard and its seed.
fn surroundings(seed: Int) -> Text {
  page = run_command("--seed {seed} --key k.svg").stdout.replace("--seed {seed} ", "")
  (above, some(rest)) = page.cut_text("<g class='yard'>") else panic("the page has no yard")
  (_, some(below)) = rest.cut_text("<g class='legend'>") else panic("the page has no legend")
  "{above}{below}"
}

test "around its yard, a sheet is the same whichever letter is the answer" with scenarios {
  with_tool(() => {
    first = surroundings(0)
    var answers = Set<Text>()
    for seed in 1..=30 {
      expect surroundings(seed) == first
      answers.add(answer_on(saved("k.svg")))
    }

    expect answers.size == 5
  })
}

test "a number that's out of range is refused" with scenarios {
  with_tool(() => {
    for option in [
      "--bounces 0", "--bounces 6", "--aims 1", "--aims 9", "--width 7", "--height 17", "--seed -1",
    ] {
      run = run_command(option)
      expect run.exit_code == 2 and run.stdout == "" and run.stderr.contains(option.cut(' ').0)
    }
  })
}

test "it saves the puzzle and its key, and asking for a key doesn't change the puzzle"
    with scenarios {
  with_tool(() => {
    page = run_command("--seed 7").stdout
    expect run_command("--seed 7 --out p.svg --key k.svg") == CommandResult {}
    expect read_file("p.svg") == page
    expect answer_on(saved("k.svg")) == "A"
    expect run_command("--seed 7 --key again.svg") == CommandResult { stdout: page }
    expect read_file("again.svg") == read_file("k.svg")
  })
}

test "the key never takes the puzzle's place" with scenarios {
  with_tool(() => {
    expect run_command("--seed 7 --out p.svg --key ./p.svg") == CommandResult {
      exit_code: 2,
      stderr: "bank-shot: the puzzle and its key can't go to the same file\n",
    }

    expect read_file("p.svg") is none
  })
}

test "naming an old file for both pages leaves it as it was" with scenarios {
  with_tool(() => {
    write_file("k.svg", "last week's key")
    expect run_command("--out k.svg --key k.svg").exit_code == 2
    expect read_file("k.svg") == "last week's key"
  })
}

test "a page that can't be saved is reported" with scenarios {
  with_tool(() => {
    lost_puzzle = run_command("--out nowhere/p.svg --key k.svg")
    expect lost_puzzle.exit_code == 3 and lost_puzzle.stderr.contains("can't write the puzzle")
    expect read_file("k.svg") is none

    lost_key = run_command("--out p.svg --key nowhere/k.svg")
    expect lost_key.exit_code == 3 and lost_key.stderr.contains("can't write the key")
  })
}

test "a key that's too large to save leaves the old puzzle beside the old key" with scenarios {
  with_tool(() => {
    expect run_command("--seed 1 --out p.svg --key k.svg") == CommandResult {}
    (page, key_page) = (saved("p.svg"), saved("k.svg"))

    main_host().edit_disk(disk => { disk.max_file_size = 32 * 1024 })
    run = run_command("--seed 2 --out p.svg --key k.svg")
    expect run.exit_code == 3 and run.stderr.contains("can't write the key")
    expect saved("p.svg") == page and saved("k.svg") == key_page
  })
}

test "a key whose folder is missing leaves no puzzle" with scenarios {
  with_tool(() => {
    run = run_command("--seed 2 --out p.svg --key missing/k.svg")
    expect run.exit_code == 3 and run.stdout == "" and run.stderr.contains("key")
    expect run_command("--set 2 --dir p.svg --seed 1")
      == CommandResult { stdout: "Sheets 1 to 2: 2 bounces\n" }
  })
}

test "a folder in the key's place leaves the old files" with scenarios {
  with_tool(() => {
    write_file("p.svg", "last week's puzzle\n")
    write_file("keys/k.svg", "last week's key\n")
    run = run_command("--seed 2 --out p.svg --key keys")
    expect run.exit_code == 3 and run.stdout == "" and run.stderr.contains("keys")
    expect saved("p.svg") == "last week's puzzle\n" and saved("keys/k.svg") == "last week's key\n"
  })
}

type Trouble = one_call_fails | syncs_fail | disk_fills

// A later step lets a run get further before it meets the trouble.
fn cause(edit disk: FakeDisk, trouble: Trouble, step: Int) {
  match trouble {
    :one_call_fails => disk.failing_calls = [step]
    :syncs_fail => disk.syncs_before_failure = step
    :disk_fills => disk.free_bytes = step * 4096
  }
}

fn mend(edit disk: FakeDisk) {
  disk.failing_calls = []
  disk.syncs_before_failure = none
  disk.free_bytes = 1_000_000
}

// This leaves out std's hidden drafts, since a failing call may be the one that would remove them.
// It also leaves out files that no longer have a name, which the fake lists under a zero byte.
fn all_files() -> Map<Text, List<u8>> {
  var files = main_host().edit_disk(disk => copy disk.files)
  files.retain((name, _) => not name.ends_with(".saving~") and name[0] != 0)
  files
}

// Makes a puzzle on a disk that's as `prepare` leaves it. Returns whether it met the trouble.
fn expect_both_or_neither(trouble: Trouble, step: Int, prepare: fn()) -> Bool {
  command = "--seed 2 --bounces 1 --aims 2 --width 8 --height 8 --out p.svg --key k.svg"
  var has_met_trouble = true
  with_tool(() => {
    prepare()
    before = all_files()
    main_host().edit_disk(disk => cause(edit disk, trouble, step))
    run = run_command(command)
    after = all_files()
    if run.exit_code != 0 {
      expect run.exit_code == 3 and run.stderr.contains("can't write")
      expect after == before
      return
    }

    // A run may get past a call that fails.
    has_met_trouble =
      trouble == :one_call_fails and main_host().edit_disk(disk => disk.failing_calls.is_empty())
    main_host().edit_disk(disk => mend(edit disk))
    expect run_command(command) == CommandResult {} and all_files() == after
  })

  has_met_trouble
}

test "wherever the disk fails, a run saves both pages or changes no file" with scenarios {
  set_time_limit(120s)
  trouble = each(Trouble.all)
  old_files = each("", "p.svg", "k.svg", "p.svg k.svg")
  is_linked = each(false, true)
  var step = 0
  while expect_both_or_neither(trouble, step, () => {
    if is_linked {
      file_details.make_symlink("real-p.svg", "p.svg")
      file_details.make_symlink("real-k.svg", "k.svg")
    }

    for name in old_files.words() {
      write_file(if is_linked { "real-{name}" } else { name }, "last week's {name}")
    }
  }) {
    step += 1
  }
}

test "a yard with no layout on the grid is reported, with the options to ease" with scenarios {
  set_time_limit(120s)
  with_tool(() => {
    options = "--on-grid --bounces 5 --width 11 --height 13 --seed 1"
    run = run_command(each("{options} --out p.svg", "--hint {options}"))
    expect run == CommandResult {
      exit_code: 1,
      stderr: "bank-shot: seed 1 found no fair layout, so try fewer --bounces or --aims, or another --width or --height, or leave out --on-grid\n",
    }

    expect read_file("p.svg") is none
  })
}

// Off the grid, no options are known that use up the usual attempts, so this allows only one.
fn impatient_main() -> u8 { make_puzzle_or_set(max_attempts: 1) }

test "a search that gives up names its seed, and leaves the files as they were" with scenarios {
  files: [(Str, [u8])] = [("p.svg", "last week's puzzle"), ("k.svg", "last week's key")]
  scenarios.run(impatient_main, autostart: false, files: files, () => {
    crowded = "--seed 7 --bounces 5 --aims 8 --width 8 --height 8"
    for outputs in ["", "--out p.svg --key k.svg"] {
      expect run_command("{crowded} {outputs}") == CommandResult {
        exit_code: 1,
        stderr: "bank-shot: seed 7 found no fair layout, so try fewer --bounces or --aims, or another --width or --height\n",
      }
    }

    expect read_file("p.svg") == "last week's puzzle" and read_file("k.svg") == "last week's key"
  })
}

test "a set's pages are numbered, and are otherwise what their footers make" with scenarios {
  with_tool(() => {
    expect run_command(
      "--set 4 --dir year/club --up-to 4 --seed 1 {each("", "--on-grid", "--hint")}"
    )
      == CommandResult {
        stdout: "Sheets 1 to 2: 2 bounces\nSheet 3: 3 bounces\nSheet 4: 4 bounces\n",
      }

    for number in 1..=4 {
      page = saved("year/club/sheet-0{number}.svg")
      key_page = saved("year/club/key-0{number}.svg")
      label = ">Sheet {number}<"
      expect page.count(label) == 1 and key_page.count(label) == 1
      expect run_command("{footer_options(page)} --key k.svg").stdout
        == without_lines_that_have(page, label)
      expect saved("k.svg") == without_lines_that_have(key_page, label)
    }

    expect read_file("year/club/sheet-05.svg") is none
  })
}

test "the list of answers agrees with the keys, and its footer makes the set again" with scenarios {
  with_tool(() => {
    options = each("", "--up-to 3 --on-grid --width 9", "--hint")
    run = run_command("--set 3 --dir class --aims 4 {options}")
    list = saved("class/answers.svg")
    expect run_command(footer_options(list)) == run
    expect saved("FOLDER/answers.svg") == list

    rows = list.split_text("<g class='answer'>").list()
    expect rows.size == 1 + 3
    for number in 1..=3 {
      answer = answer_on(saved("class/key-0{number}.svg"))
      expect rows[number].contains(">Sheet {number}<") and rows[number].contains(">{answer}<")
      expect saved("FOLDER/sheet-0{number}.svg") == saved("class/sheet-0{number}.svg")
    }
  })
}

test "the list of answers gives each sheet's seed, and says to match them" with scenarios {
  with_tool(() => {
    expect run_command("--set 30 --seed 1 --dir class")
      == CommandResult { stdout: "Sheets 1 to 30: 2 bounces\n" }
    list = saved("class/answers.svg")
    rows = list.split_text("<g class='answer'>").list()
    for (number, seed, answer) in [(1, 83777, "B"), (2, 527089, "C"), (3, 235827, "B")] {
      expect rows[number].contains(">seed {seed}<") and rows[number].contains(">{answer}<")
    }

    expect list.contains(
      ">Before marking a sheet, match the seed in its footer with the seed in its row.<"
    )
  })
}

test "sheets.html has the sheets in order, and is otherwise the same for every set" with scenarios {
  with_tool(() => {
    frames = [1, 2].map(seed => {
      expect run_command("--set 3 --dir {seed} --seed {seed}").exit_code == 0
      var frame = saved("{seed}/sheets.html")
      for number in 1..=3 {
        frame = frame.replace(saved("{seed}/sheet-0{number}.svg"), "{number}")
      }

      frame
    })

    expect frames[0] == frames[1]
    expect frames[0].contains(
      "<body>\n<section>\n1</section>\n<section>\n2</section>\n<section>\n3</section>\n</body>"
    )
  })
}

test "options that don't make a set are refused" with scenarios {
  with_tool(() => {
    for (options, reason) in [
      ("--set 4", "go together"),
      ("--dir class", "go together"),
      ("--up-to 3", "--up-to needs --set"),
      ("--set 4 --dir class --out p.svg", "with --out or --key"),
      ("--set 4 --dir class --key p.svg", "with --out or --key"),
      ("--set 1 --dir class", "--set"),
      ("--set 41 --dir class", "--set"),
      ("--set 9 --dir class --up-to 6", "--up-to"),
      ("--set 9 --dir class --up-to 1", "below --bounces"),
      ("--set 3 --dir class --up-to 5 --seed 1", "for each level"),
    ] {
      run = run_command(options)
      expect run.exit_code == 2 and run.stdout == "" and run.stderr.contains(reason)
      expect read_file("class/sheet-01.svg") is none and read_file("p.svg") is none
    }
  })
}

test "a set isn't saved over a file, or beside one" with scenarios {
  with_tool(() => {
    old_file = each("class", "class/key-09.svg", "class/.hidden")
    write_file(old_file, "last week's")
    run = run_command("--set 2 --dir class")
    expect run.exit_code == 2 and run.stdout == "" and run.stderr.contains("must be empty")
    expect read_file(old_file) == "last week's" and read_file("class/sheet-01.svg") is none
  })
}

test "a set that can't be saved is reported as incomplete" with scenarios {
  with_tool(() => {
    scenarios.set_disk_fault(each(:full, :error_after(12)), checks_next_run: false)
    run = run_command("--set 3 --dir class")
    expect run.exit_code == 3 and run.stdout == "" and run.stderr.contains("the set is incomplete")
    expect read_file("class/answers.svg") is none
  })
}

test "of two runs for one folder, the loser is refused as if it had come second" with scenarios {
  set_time_limit(120s)
  with_tool(() => {
    if each(false, true) {
      main_host().edit_disk(disk => { disk.folders["class"] = true })
    }

    options = "--dir class --bounces 1 --aims 2 --width 8 --height 8"
    scenarios.check_concurrent("--set 2 --seed 1 {options}", "--set 3 --seed 2 {options}")
  })
}

fn expect_hint(page: Str, walls: Str) {
  expect page.count("Hint") == 1
    and page.contains(">Hint: the first bounce is on the {walls} wall.<")
}

// This leaves the pages in p.svg and k.svg.
fn expect_hinted_puzzle(options: Str, walls: Str, answer: Str) {
  expect run_command("--hint {options} --out p.svg --key k.svg") == CommandResult {}
  expect_hint(saved("p.svg"), walls)
  expect answer_on(saved("k.svg")) == answer
}

fn without_hint_option(page: Str) -> Text {
  expect footer_options(page).count(" --hint") == 1
  page.replace(" --hint", "")
}

test "a hint adds a line to the sheet and a word to the footers, and nothing else" with scenarios {
  with_tool(() => {
    (options, walls, answer) = each(
      ("--seed 3", "left", "E"),
      ("--seed 18", "right", "C"),
      ("--on-grid --bounces 1 --seed 16", "bottom", "D"),
      ("--bounces 5 --aims 8 --width 16 --height 16 --seed 2", "top", "B"),
    )

    expect_hinted_puzzle(options, walls, answer)
    expect without_lines_that_have(without_hint_option(saved("p.svg")), ">Hint: ")
      == run_command("{options} --key plain.svg").stdout
    expect without_hint_option(saved("k.svg")) == saved("plain.svg")
  })
}

test "a hinted set is the plain one with a hint on each sheet" with scenarios {
  with_tool(() => {
    options = "--set 3 --up-to 3 --aims 8 --seed 3"
    levels = CommandResult { stdout: "Sheets 1 to 2: 2 bounces\nSheet 3: 3 bounces\n" }
    expect run_command("{options} --dir helped --hint") == levels
    expect run_command("{options} --dir plain") == levels

    for (number, walls, answer) in [(1, "bottom", "F"), (2, "top", "C"), (3, "left", "G")] {
      page = saved("helped/sheet-0{number}.svg")
      key_page = saved("helped/key-0{number}.svg")
      expect_hint(page, walls)
      expect answer_on(key_page) == answer and saved("helped/sheets.html").contains(page)
      expect without_lines_that_have(without_hint_option(page), ">Hint: ")
        == saved("plain/sheet-0{number}.svg")
      expect without_hint_option(key_page) == saved("plain/key-0{number}.svg")
    }

    expect without_hint_option(saved("helped/answers.svg")) == saved("plain/answers.svg")

    again = run_command("{options} --dir helped --hint")
    expect again.exit_code == 2 and again.stdout == "" and again.stderr.contains("empty")
  })
}

test "--hint takes no value, and may come last" with scenarios {
  with_tool(() => {
    run = run_command("{each("--hint top", "--hint=top")} --seed 4 --out p.svg")
    expect run.exit_code == 2 and run.stdout == "" and read_file("p.svg") is none

    expect run_command("--seed 18 --out p.svg --hint") == CommandResult {}
    expect_hint(saved("p.svg"), "right")
  })
}

test "a hint doesn't single out an aim that's alone on its wall" with scenarios {
  with_tool(() => {
    // The answers are the lone aims on the bottom wall and the right.
    expect_hint(run_command("--hint --seed 5").stdout, "top or bottom")
    expect_hint(run_command("--hint --seed 6").stdout, "top or right")

    // Here the answer shares the right wall, and the only lone aim is at the top.
    expect_hinted_puzzle("--seed 9", "top or right", "B")
  })
}

test "with one aim on each wall, a hint names two of the walls" with scenarios {
  with_tool(() => {
    expect_hinted_puzzle("--aims 4 --seed 8", "bottom or left", "C")
    expect_hinted_puzzle("--aims 4 --seed 40", "top or right", "A")
  })
}
