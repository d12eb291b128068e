import ./performance { Performance, perform }
import ./running_order { RunningOrder }
import ./script { Page }

// The letters are in lower case, as in "fbh".
pub fn order_of(letters: Str) -> RunningOrder {
  var order = RunningOrder.new()
  order.hand_back(letters.char_list().map(c => Page.from_name("{c}") else panic("not a page")))
  order
}

pub fn performed(letters: Str) -> Performance { perform(order_of(letters)) }
