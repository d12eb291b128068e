test "requests are granted by whole performances, and stay granted" {
  expect not reply(["f b e", "requests"]).contains("[x]")
  expect reply(["acdifbegh"])
    .contains("  [x] The priest wants a wedding.\nRequests granted: 1 of 7")
  expect not reply(["acdifbegh", "undo", "h"]).contains("[x]")
  expect reply(["acdifbegh", "again", "requests"]).count("[x]") == 1
  expect reply(["fbihedagc", "again", "fhibgceda"]).contains("Bravissimo!")
}
