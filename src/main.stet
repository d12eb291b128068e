// Plays Pages in the Wind, a line at a time.
import cli
import io
import ./game { Game }

// Reorder the windblown pages of an outdoor opera. Once it starts, type help for the commands.
data Options {}

Options is cli.Cli

fn show(rows: [Text]) {
  for row in rows { Console.print(row) }
  Console.print("")
}

fn main() -> u8 {
  _ = cli.read<Options>("pages") catch e { return cli.report(e) }
  var game = Game.new(), input = io.stdin()
  show(game.welcome())
  while not game.is_over {
    line = input.read_line() catch e { return io.report(1, "pages: {e}") }
    show(game.respond(if line is some(typed) { typed.utf8_lossy() } else { "quit" }))
  }

  0
}
