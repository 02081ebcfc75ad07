// Runs the command for a class set, and reads its pages. saving.tests has the ways that a save
// fails.

import server/scenarios { CommandResult, read_file, run_command }
import ./main { with_tool }
import ./reading { answer_on, footer_options, saved, without_lines_that_have }

test "options that don't make a set are refused" with scenarios {
  with_tool(() => {
    for (options, reason) in [
      ("--set 4", "go together"),
      ("--dir class", "go together"),
      ("--up-to 3", "--up-to needs --set"),
      ("--set 4 --dir class --out p.svg", "with --out or --key"),
      ("--set 4 --dir class --key p.svg", "with --out or --key"),
      ("--set 1 --dir class", "--set"),
      ("--set 41 --dir class", "--set"),
      ("--set 9 --dir class --up-to 6", "--up-to"),
      ("--set 9 --dir class --up-to 1", "below --bounces"),
      ("--set 3 --dir class --up-to 5 --seed 1", "for each level"),
    ] {
      run = run_command(options)
      expect run.exit_code == 2 and run.stdout == "" and run.stderr.contains(reason)
      expect read_file("class/sheet-01.svg") is none and read_file("p.svg") is none
    }
  })
}

test "a set's pages are numbered, and are otherwise what their footers make" with scenarios {
  with_tool(() => {
    expect run_command(
      "--set 4 --dir year/club --up-to 4 --seed 1 {each("", "--on-grid", "--hint")}"
    )
      == CommandResult {
        stdout: "Sheets 1 to 2: 2 bounces\nSheet 3: 3 bounces\nSheet 4: 4 bounces\n",
      }

    for number in 1..=4 {
      page = saved("year/club/sheet-0{number}.svg")
      key_page = saved("year/club/key-0{number}.svg")
      label = ">Sheet {number}<"
      expect page.count(label) == 1 and key_page.count(label) == 1
      expect run_command("{footer_options(page)} --key k.svg").stdout
        == without_lines_that_have(page, label)
      expect saved("k.svg") == without_lines_that_have(key_page, label)
    }

    expect read_file("year/club/sheet-05.svg") is none
  })
}

test "sheets.html has the sheets in order, and is otherwise the same for every set" with scenarios {
  with_tool(() => {
    frames = [1, 2].map(seed => {
      expect run_command("--set 3 --dir {seed} --seed {seed}").exit_code == 0
      var frame = saved("{seed}/sheets.html")
      for number in 1..=3 {
        frame = frame.replace(saved("{seed}/sheet-0{number}.svg"), "{number}")
      }

      frame
    })

    expect frames[0] == frames[1]
    expect frames[0].contains(
      "<body>\n<section>\n1</section>\n<section>\n2</section>\n<section>\n3</section>\n</body>"
    )
  })
}

test "the list of answers agrees with the keys, and its footer makes the set again" with scenarios {
  with_tool(() => {
    options = each("", "--up-to 3 --on-grid --width 9", "--hint")
    run = run_command("--set 3 --dir class --aims 4 {options}")
    list = saved("class/answers.svg")
    expect run_command(footer_options(list)) == run
    expect saved("FOLDER/answers.svg") == list

    rows = list.split_text("<g class='answer'>").list()
    expect rows.size == 1 + 3
    for number in 1..=3 {
      answer = answer_on(saved("class/key-0{number}.svg"))
      expect rows[number].contains(">Sheet {number}<") and rows[number].contains(">{answer}<")
      expect saved("FOLDER/sheet-0{number}.svg") == saved("class/sheet-0{number}.svg")
    }
  })
}

test "the list of answers gives each sheet's seed, and says to match them" with scenarios {
  with_tool(() => {
    expect run_command("--set 30 --seed 1 --dir class")
      == CommandResult { stdout: "Sheets 1 to 30: 2 bounces\n" }
    list = saved("class/answers.svg")
    rows = list.split_text("<g class='answer'>").list()
    for (number, seed, answer) in [(1, 83777, "B"), (2, 527089, "C"), (3, 235827, "B")] {
      expect rows[number].contains(">seed {seed}<") and rows[number].contains(">{answer}<")
    }

    expect list.contains(
      ">Before marking a sheet, match the seed in its footer with the seed in its row.<"
    )
  })
}
