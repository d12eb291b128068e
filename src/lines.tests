test "a line is read from its wording" {
  line = Line(:gives, "[he] gives [it] to [Lucinda], twice.")
  expect line.parts.map(part => part.phrase)
    == [:reference(:he), :reference(:it), :name(:singer(:lucinda))]
  expect line.named() == [:singer(:lucinda)]
  expect line.text() == "He gives it to Lucinda, twice."
  expect line.fill(["one", "two", "three"]) == "One gives two to three, twice."
  expect line.deed([:singer(:tonio), :prop(:ring), :singer(:lucinda)])
    == :gives(:tonio, :lucinda, :ring)
}
