import ./performance { Performance, perform }
import ./running_order { RunningOrder }
import ./script { Page }

// The letters are in lower case, as in "fbh".
pub fn order_of(letters: Str) -> RunningOrder {
  var order = RunningOrder.new()
  order.hand_back(letters.char_list().map(c => Page.from_name("{c}") else panic("not a page")))
  order
}

pub fn performed(letters: Str) -> Performance { perform(order_of(letters)) }

// Undoes the wrapping, and the capital letters that begin sentences.
pub fn flat(text: Str) -> Text { text.lower_ascii().words().list().join(" ") }

// Expects each piece after the one before.
pub fn expect_in_order(text: Str, pieces: [Text]) {
  var rest = flat(text)
  for piece in pieces {
    expect rest.contains(flat(piece))
    rest = "{rest.cut_text(flat(piece)).1 else panic("it contains the piece")}"
  }
}
