// Reads what the player types.
import ./performance { Label }
import ./requests { Request }
import ./script { Page }

// What the player asks about.
pub type Passage = last_page | page(Page) | line(Label)

// What follows the word "aim".
pub type Aim = at(Request) | off | unknown

pub type Command =
  | hand_back(List<Page>)
  | why(Passage)
  | pages
  | stage
  | note
  | requests
  | outlooks
  | aim(Aim)
  | hint
  | rewind
  | undo
  | again
  | bookmark
  | back
  | help
  | quit

// Returns none if the line isn't a command.
pub fn parse(line: Str) -> Command? {
  typed = line.lower_ascii().replace(",", " ")
  words = typed.words().list()
  match words[..] {
    ["why"] => :why(:last_page)
    ["why", word] => :why(try parse_passage(word))
    ["pages"] => :pages
    ["stage"] => :stage
    ["note"] => :note
    ["requests"] => :requests
    ["aim"] => :outlooks
    ["aim", ..] => :aim(parse_aim(words[1..]))
    ["hint"] => :hint
    ["rewind"] => :rewind
    ["undo"] => :undo
    ["again"] => :again
    ["bookmark"] => :bookmark
    ["back"] => :back
    [] | ["help" | "?"] => :help
    ["quit"] => :quit
    else => :hand_back(try parse_pages(words.join("")))
  }
}

// Reads a page's letter, or a line's label such as "b2".
fn parse_passage(word: Str) -> Passage? {
  page = try Page.from_name(word.first_bytes(1))
  if word.size == 1 { return :page(page) }
  :line(Label { page, line_number: try word[1..].to_int() })
}

fn parse_aim(words: [Str]) -> Aim {
  match words {
    ["off"] => :off
    [name] if Request.from_name(name) is some(request) => :at(request)
    else => :unknown
  }
}

fn parse_pages(letters: Str) -> List<Page>? {
  var pages = List<Page>()
  for letter in letters.chars { pages.push(try Page.from_name("{letter}")) }
  pages
}
