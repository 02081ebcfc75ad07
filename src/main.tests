// Runs the command for a single puzzle. Its other tests are in main_sets.tests, main_hints.tests
// and saving.tests.

import server/scenarios { CommandResult, read_file, run_command }
import ./reading { answer_on, footer_options, saved }

const smallest_sheet: [u8] = embed "golden/smallest-sheet.svg"

pub fn with_tool(scene: fn()) { scenarios.run(main, autostart: false, scene) }

// Off the grid, no options are known that use up the usual attempts, so this allows only one.
fn impatient_main() -> u8 { make_puzzle_or_set(max_attempts: 1) }

// Returns a sheet without its yard and its seed.
fn surroundings(seed: Int) -> Text {
  page = run_command("--seed {seed} --key k.svg").stdout.replace("--seed {seed} ", "")
  (above, some(rest)) = page.cut_text("<g class='yard'>") else panic("the page has no yard")
  (_, some(below)) = rest.cut_text("<g class='legend'>") else panic("the page has no legend")
  "{above}{below}"
}

test "it prints a puzzle that follows the options" with scenarios {
  with_tool(() => {
    run = run_command("--seed 7 --bounces 3 --aims 6 --width 9")
    expect run.exit_code == 0 and run.stderr == ""
    expect run.stdout.starts_with("<svg ") and run.stdout.ends_with("</svg>\n")
    expect run.stdout.contains("after exactly 3 bounces?")
    expect run.stdout.contains(">F<") and not run.stdout.contains(">G<")
    expect run_command("--bounces 1").stdout.contains("after exactly 1 bounce?")
  })
}

test "the smallest puzzle's sheet is drawn just as it was, and its answer is A" with scenarios {
  with_tool(() => {
    options = "--seed 1 --bounces 1 --aims 2 --width 8 --height 8"
    run = run_command(options)
    expect run.exit_code == 0 and run.stdout.bytes == smallest_sheet
    expect run_command("{options} --key k.svg") == run and answer_on(saved("k.svg")) == "A"
  })
}

test "the usual puzzle has 2 bounces and 5 aims, in a yard of 12 by 10" with scenarios {
  with_tool(() => {
    expect run_command("--seed 7")
      == run_command("--seed 7 --bounces 2 --aims 5 --width 12 --height 10")
  })
}

test "a number that's out of range is refused" with scenarios {
  with_tool(() => {
    for option in [
      "--bounces 0", "--bounces 6", "--aims 1", "--aims 9", "--width 7", "--height 17", "--seed -1",
    ] {
      run = run_command(option)
      expect run.exit_code == 2 and run.stdout == "" and run.stderr.contains(option.cut(' ').0)
    }
  })
}

test "a new puzzle's footer makes it again" with scenarios {
  with_tool(() => {
    options = each("--aims 4 --height 13", "--on-grid", "--hint")
    page = run_command(options).stdout
    expect run_command(footer_options(page)).stdout == page
    expect run_command(options).stdout != page
  })
}

test "the sheet says that a shot keeps going down after a side wall" with scenarios {
  with_tool(() => {
    expect run_command("--seed 7").stdout
      .contains(">At the right wall, 3 right for 4 down becomes 3 left for 4 down.<")
  })
}

test "around its yard, a sheet is the same whichever letter is the answer" with scenarios {
  with_tool(() => {
    first = surroundings(0)
    var answers = Set<Text>()
    for seed in 1..=30 {
      expect surroundings(seed) == first
      answers.add(answer_on(saved("k.svg")))
    }

    expect answers.size == 5
  })
}

test "a yard with no layout on the grid is reported, with the options to ease" with scenarios {
  set_time_limit(120s)
  with_tool(() => {
    options = "--on-grid --bounces 5 --width 11 --height 13 --seed 1"
    run = run_command(each("{options} --out p.svg", "--hint {options}"))
    expect run == CommandResult {
      exit_code: 1,
      stderr: "bank-shot: seed 1 found no fair layout, so try fewer --bounces or --aims, or another --width or --height, or leave out --on-grid\n",
    }

    expect read_file("p.svg") is none
  })
}

test "a search that gives up names its seed, and leaves the files as they were" with scenarios {
  files: [(Str, [u8])] = [("p.svg", "last week's puzzle"), ("k.svg", "last week's key")]
  scenarios.run(impatient_main, autostart: false, files: files, () => {
    crowded = "--seed 7 --bounces 5 --aims 8 --width 8 --height 8"
    for outputs in ["", "--out p.svg --key k.svg"] {
      expect run_command("{crowded} {outputs}") == CommandResult {
        exit_code: 1,
        stderr: "bank-shot: seed 7 found no fair layout, so try fewer --bounces or --aims, or another --width or --height\n",
      }
    }

    expect read_file("p.svg") == "last week's puzzle" and read_file("k.svg") == "last week's key"
  })
}
