import server/scenarios { run_command }

fn with_tool(scene: fn()) { scenarios.run(main, autostart: false, scene) }

test "it prints a puzzle that follows the options" with scenarios {
  with_tool(() => {
    run = run_command("--seed 7 --bounces 3 --aims 6 --width 9")
    expect run.exit_code == 0 and run.stderr == ""
    expect run.stdout.starts_with("<svg ") and run.stdout.ends_with("</svg>\n")
    expect run.stdout.contains("after exactly 3 bounces?")
    expect run.stdout.contains(">F<") and not run.stdout.contains(">G<")
    expect run_command("--bounces 1").stdout.contains("after exactly 1 bounce?")
  })
}

test "a new puzzle's footer makes it again" with scenarios {
  with_tool(() => {
    page = run_command("--aims 4 --height 13").stdout
    (_, some(footer)) = page.cut_text(">bank-shot ") else panic("the page has no footer")
    expect run_command(footer.cut('<').0).stdout == page
    expect run_command("--aims 4 --height 13").stdout != page
  })
}

test "a number that's out of range is refused" with scenarios {
  with_tool(() => {
    for option in [
      "--bounces 0", "--bounces 6", "--aims 1", "--aims 9", "--width 7", "--height 17", "--seed -1",
    ] {
      run = run_command(option)
      expect run.exit_code == 2 and run.stdout == "" and run.stderr.contains(option.cut(' ').0)
    }
  })
}
