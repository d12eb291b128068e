import random
import ./helpers { order_of }
import ./model { model_ways }

fn counts(pages: [Page]) -> List<Int> { Request.all.map(request => count(request, pages)) }

test "before any page, each request has all of its ways" {
  expect counts([]) == [69639, 10080, 2674, 41, 5, 2, 10]
}

// Drawn orders seldom grant much, so a drawn start may keep to one that does.
test "the counts are those that the model finds by trying every order" (seed: u64, kept: u8) {
  var rng = random.new(seed)
  var pages = order_of(rng.choice(["fbihedagc", "fhibgceda", "hfagcbdei"]) else "").pages
  rng.shuffle(edit pages[kept % 9..])
  start = pages[..5 + rng.below(5)]
  expect counts(start) == model_ways(start)
}
