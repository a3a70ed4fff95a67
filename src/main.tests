// These tests run the real main on a simulated machine.
import server/scenarios { becomes_true, run_command, start_command }

test "a script is echoed, and nothing is read after quit" with scenarios {
  scenarios.run(main, autostart: false, () => {
    run = run_command("", input: "w\nn\nquit\ne\n")
    expect run.exit_code == 0 and run.stderr == ""
    expect run.stdout.contains("> w\n\nYou can't: no path goes that way.\n")
    expect run.stdout.ends_with("at the lodge]\n> quit\n\nThe park goes on without you.\n")
  })
}

test "q only says how to leave, however often it's typed" with scenarios {
  scenarios.run(main, autostart: false, () => {
    run = run_command("", input: "n\ne\nq\nQ.\nw\nquit\ne\n")
    hint = "To leave the story, type QUIT. It isn't saved.\n\n[Day 1, 8:37 am, at the pond]\n"
    expect run.exit_code == 0
    expect run.stdout.contains("at the pond]\n> q\n\n{hint}> Q.\n\n{hint}> w\n")
    expect run.stdout.ends_with("8:43 am, at the lodge]\n> quit\n\nThe park goes on without you.\n")
  })
}

test "bytes that aren't text are neither obeyed nor echoed" with scenarios {
  scenarios.run(main, autostart: false, () => {
    run = run_command("", input: [0x1b, 0xff, 'n'])
    expect run.exit_code == 0 and not run.stdout.has(0x1b)
    expect run.stdout.ends_with("at home]\n")
  })
}

test "a line is echoed with the spaces and accents that it was typed with" with scenarios {
  scenarios.run(main, autostart: false, () => {
    line = "break\u{a0}CAFE\u{301}"
    expect run_command("", input: "{line}\n").stdout
      .contains("> {line}\n\nYou have no habit called \"caf\u{e9}\".\n")
  })
}

test "a person at a terminal is answered a line at a time" with scenarios {
  scenarios.run(main, autostart: false, () => {
    story = start_command("", has_terminal: true)
    expect becomes_true(1s, () => story.terminal_output().ends_with("> "))
    story.type_text("north\n")
    expect becomes_true(1s, () => story.terminal_output().contains("at the lodge]"))
    story.type_text("quit\n")
    expect story.wait_for_exit(1s) == 0
  })
}
