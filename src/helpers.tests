import random
import ./performance { Performance, perform }
import ./running_order { RunningOrder }
import ./script { Page }

// The letters are in lower case, as in "fbh".
pub fn order_of(letters: Str) -> RunningOrder {
  var order = RunningOrder.new()
  order.hand_back(letters.char_list().map(c => Page.from_name("{c}") else panic("not a page")))
  order
}

// The letters of up to nine pages, in a shuffled order.
pub fn drawn_letters(seed: u64, page_count: u8) -> Text {
  var rng = random.new(seed), letters = Page.all.map(page => page.name)
  rng.shuffle(edit letters)
  letters.first_items(page_count % 10).join("")
}

pub fn performed(letters: Str) -> Performance { perform(order_of(letters)) }

// Undoes the wrapping, and the capital letters that begin sentences.
pub fn flat(text: Str) -> Text { text.lower_ascii().words().list().join(" ") }

// Expects each piece after the one before.
pub fn expect_in_order(text: Str, pieces: [Text]) {
  var rest = flat(text)
  for piece in pieces {
    expect rest.contains(flat(piece))
    rest = "{rest.cut_text(flat(piece)).1 else panic("it contains the piece")}"
  }
}
