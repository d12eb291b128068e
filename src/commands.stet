// Reads what the player types.
import ./script { Page }

pub type Command = hand_back(List<Page>) | pages | undo | again | help | quit

// Returns none if the line isn't a command.
pub fn parse(line: Str) -> Command? {
  typed = line.lower_ascii().replace(",", " ")
  words = typed.words().list()
  match words[..] {
    ["pages"] => :pages
    ["undo"] => :undo
    ["again"] => :again
    [] | ["help" | "?"] => :help
    ["quit"] => :quit
    else => :hand_back(try parse_pages(words.join("")))
  }
}

fn parse_pages(letters: Str) -> List<Page>? {
  var pages = List<Page>()
  for letter in letters.chars { pages.push(try Page.from_name("{letter}")) }
  pages
}
