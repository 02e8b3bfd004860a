import ./editions { Listing, PassageMap, Recut }
import ./sample { day, passage, serial }

fn sample_episode(id: NewId) -> Episode {
  Recut(serial()).episodes.first_where(episode => episode.listing.id == id) else panic("no {id}")
}

fn outcome(id: NewId, holdings: Holdings, grant_at_percent: Percent = 100) -> Outcome {
  standing_in(sample_episode(id), holdings, grant_at_percent).outcome
}

test "an episode that's split from one that the reader owns is granted" {
  expect standing_in(sample_episode("A"), Map.of_pairs([("1", :owned)]), 100)
    == Standing { episode: "A", words: 600, owned_words: 600, outcome: :granted }
}

test "a merged episode is granted to an owner of both parts, and quoted to an owner of one" {
  expect outcome("B", Map.of_pairs([("1", :owned), ("2", :owned)])) is :granted
  expect outcome("B", Map.of_pairs([("1", :owned)]))
    == :quoted(Quote { price: 10, kept: [Kept { passage: "wreck", tenure: :owned }] })
}

test "added text is charged for, unless the reader owns just enough to be granted it" {
  recut = Recut(PassageMap {
    passages: [passage("old text", 750, "1", :moved_to("A"))],
    episodes: [Listing { id: "A", price: 10, added_words: 250 }],
  })

  holdings: Holdings = Map.of_pairs([("1", :owned)])
  expect standing_in(recut.episodes[0], holdings, 75).outcome is :granted
  expect standing_in(recut.episodes[0], holdings, 76).outcome is :quoted(Quote { price: 2, .. })
}

test "a reader who holds nothing is quoted the list price, however generous the policy" {
  expect outcome("D", Holdings(), 1) == :quoted(Quote { price: 9, kept: [] })
}

test "a rented passage stays rented, and neither earns a grant nor lowers the price" {
  tenure = Tenure.rented_until(day(20))
  expect outcome("A", Map.of_pairs([("1", tenure)]), 1)
    == :quoted(Quote { price: 6, kept: [Kept { passage: "storm", tenure }] })
  expect outcome("B", Map.of_pairs([("1", :owned), ("2", tenure)]), 50) == :quoted(Quote {
    price: 10,
    kept: [Kept { passage: "wreck", tenure: :owned }, Kept { passage: "island", tenure }],
  })
}

test "one word that's lacking from the longest episode is noticed" {
  most = Int.max_value()
  recut = Recut(PassageMap {
    passages: [passage("epic", most - 1, "1", :moved_to("A"))],
    episodes: [Listing { id: "A", price: most, added_words: 1 }],
  })

  expect standing_in(recut.episodes[0], Map.of_pairs([("1", :owned)]), 100).outcome
    is :quoted(Quote { price: 1, .. })
}
