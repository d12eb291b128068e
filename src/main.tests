// These tests run the real main on a simulated machine.
import server/scenarios { becomes_true, run_command, start_command }

test "each line is answered as it arrives, and quit ends the game" with scenarios {
  scenarios.run(main, autostart: false, () => {
    game = start_command("")
    expect becomes_true(1s, () => game.stdout().contains("Page I: The Pardon"))
    game.type_text("f\n")
    expect becomes_true(1s, () => game.stdout().contains("Performed: F."))
    game.type_text("quit\n")
    expect game.wait_for_exit(1s) == 0
  })
}

test "the end of the input ends the game" with scenarios {
  scenarios.run(main, autostart: false, () => {
    played = run_command("", input: "f\r\nb")
    expect played.exit_code == 0
    expect played.stdout.ends_with("Rain stops the opera, with 7 pages unread.\n\n")
    expect run_command("--loud").exit_code == 2
  })
}

test "the program prints the game's replies whole, and nothing else" with scenarios {
  scenarios.run(main, autostart: false, () => {
    typed = ["f g b", "why", "b", "undo", "bhacied", "note", "quit"]
    var game = Game.new(), expected = game.welcome().join("\n") + "\n\n"
    for line in typed { expected.add(game.respond(line).join("\n") + "\n\n") }
    played = run_command("", input: typed.join("\n"))
    expect (played.exit_code, played.stdout, played.stderr) == (0, expected, "")
  })
}
