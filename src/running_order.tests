test "a page can't be handed back twice, and a refused batch changes nothing" {
  var order = RunningOrder.new()
  order.hand_back([:f, :b])
  expect order.hand_back([:a, :f]) fails Repeated { page: :f }
  expect order.hand_back([:c, :c]) fails Repeated { page: :c }
  expect order.pages == [:f, :b]
  expect order.loose() == [:a, :c, :d, :e, :g, :h, :i]
  expect not order.is_complete()

  order.hand_back(order.loose())
  expect order.is_complete()
}
