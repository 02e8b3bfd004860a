import ./sample { passage, serial }

test "each new episode gets its passages, and counts its added text" {
  episodes = Recut(serial()).episodes
  expect episodes.map(episode => episode.words) == [600, 1400, 800, 900]
  expect episodes[1].passages.map(each_passage => each_passage.id) == ["wreck", "island"]
  expect episodes[3].passages.is_empty()
}

test "each old episode knows how much of it was withdrawn" {
  shares = Recut(serial()).withdrawn_shares
  expect shares.get("1") == Share { part: 0, whole: 1000 }
  expect shares.get("3") == Share { part: 250, whole: 1000 }
  expect shares.get("4") == Share { part: 500, whole: 500 }
  expect shares.get("A") is none
}

test "a map may be empty" {
  expect Recut(PassageMap { passages: [], episodes: [] }).episodes.is_empty()
}

fn with_passage(added: Passage) -> Recut {
  Recut(PassageMap { ..serial(), passages: serial().passages + [added] })
}

fn with_listing(added: Listing) -> Recut {
  Recut(PassageMap { ..serial(), episodes: serial().episodes + [added] })
}

test "a passage can't have two fates, or move to an episode that isn't listed" {
  expect with_passage(passage("storm", 600, "1", :withdrawn)) fails :repeated_passage("storm")
  expect with_passage(passage("gull", 5, "1", :moved_to("Z"))) fails :unlisted_episode("gull", "Z")
}

test "a new episode can't be listed twice, or be empty" {
  expect with_listing(Listing { id: "A", price: 1 }) fails :repeated_episode("A")
  expect with_listing(Listing { id: "E", price: 1 }) fails :empty_episode("E")
}

test "an episode of either edition whose words can't be counted is refused" {
  most = Int.max_value()
  expect with_passage(passage("epic", most, "1", :withdrawn)) fails :too_many_words
  expect with_passage(passage("epic", most, "5", :moved_to("A"))) fails :too_many_words
  expect with_passage(passage("epic", most, "5", :moved_to("D"))) fails :too_many_words
  expect with_passage(passage("epic", most, "5", :withdrawn)).episodes.size == 4
}
