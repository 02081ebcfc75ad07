// Runs the command with --hint. hint.tests has the rule that chooses a hint's walls.

import server/scenarios { CommandResult, read_file, run_command }
import ./main { with_tool }
import ./reading { answer_on, footer_options, saved, without_lines_that_have }

fn expect_hint(page: Str, walls: Str) {
  expect page.count("Hint") == 1
    and page.contains(">Hint: the first bounce is on the {walls} wall.<")
}

// This leaves the pages in p.svg and k.svg.
fn expect_hinted_puzzle(options: Str, walls: Str, answer: Str) {
  expect run_command("--hint {options} --out p.svg --key k.svg") == CommandResult {}
  expect_hint(saved("p.svg"), walls)
  expect answer_on(saved("k.svg")) == answer
}

fn without_hint_option(page: Str) -> Text {
  expect footer_options(page).count(" --hint") == 1
  page.replace(" --hint", "")
}

test "--hint takes no value, and may come last" with scenarios {
  with_tool(() => {
    run = run_command("{each("--hint top", "--hint=top")} --seed 4 --out p.svg")
    expect run.exit_code == 2 and run.stdout == "" and read_file("p.svg") is none

    expect run_command("--seed 18 --out p.svg --hint") == CommandResult {}
    expect_hint(saved("p.svg"), "right")
  })
}

test "a hint adds a line to the sheet and a word to the footers, and nothing else" with scenarios {
  with_tool(() => {
    (options, walls, answer) = each(
      ("--seed 3", "left", "E"),
      ("--seed 18", "right", "C"),
      ("--on-grid --bounces 1 --seed 16", "bottom", "D"),
      ("--bounces 5 --aims 8 --width 16 --height 16 --seed 2", "top", "B"),
    )

    expect_hinted_puzzle(options, walls, answer)
    expect without_lines_that_have(without_hint_option(saved("p.svg")), ">Hint: ")
      == run_command("{options} --key plain.svg").stdout
    expect without_hint_option(saved("k.svg")) == saved("plain.svg")
  })
}

test "a hinted set is the plain one with a hint on each sheet" with scenarios {
  with_tool(() => {
    options = "--set 3 --up-to 3 --aims 8 --seed 3"
    levels = CommandResult { stdout: "Sheets 1 to 2: 2 bounces\nSheet 3: 3 bounces\n" }
    expect run_command("{options} --dir helped --hint") == levels
    expect run_command("{options} --dir plain") == levels

    for (number, walls, answer) in [(1, "bottom", "F"), (2, "top", "C"), (3, "left", "G")] {
      page = saved("helped/sheet-0{number}.svg")
      key_page = saved("helped/key-0{number}.svg")
      expect_hint(page, walls)
      expect answer_on(key_page) == answer and saved("helped/sheets.html").contains(page)
      expect without_lines_that_have(without_hint_option(page), ">Hint: ")
        == saved("plain/sheet-0{number}.svg")
      expect without_hint_option(key_page) == saved("plain/key-0{number}.svg")
    }

    expect without_hint_option(saved("helped/answers.svg")) == saved("plain/answers.svg")

    again = run_command("{options} --dir helped --hint")
    expect again.exit_code == 2 and again.stdout == "" and again.stderr.contains("empty")
  })
}

test "a hint doesn't single out an aim that's alone on its wall" with scenarios {
  with_tool(() => {
    // The answers are the lone aims on the bottom wall and the right.
    expect_hint(run_command("--hint --seed 5").stdout, "top or bottom")
    expect_hint(run_command("--hint --seed 6").stdout, "top or right")

    // Here the answer shares the right wall, and the only lone aim is at the top.
    expect_hinted_puzzle("--seed 9", "top or right", "B")
  })
}

test "with one aim on each wall, a hint names two of the walls" with scenarios {
  with_tool(() => {
    expect_hinted_puzzle("--aims 4 --seed 8", "bottom or left", "C")
    expect_hinted_puzzle("--aims 4 --seed 40", "top or right", "A")
  })
}
