// How the old edition's text is laid out in the new one.

import json { Json }
import ./coins { Coins, Share, Words }

must only panic explicitly

// The editions name their episodes separately, so "12" may be one of each.
pub type OldId = distinct Text
pub type NewId = distinct Text
pub type PassageId = distinct Text

// A stretch of the old text that neither edition has an episode break in.
pub data Passage { id: PassageId, words: Length, from: OldId, fate: Fate }
pub type Length = Int where it >= 1
pub type Fate = moved_to(NewId) | withdrawn

// An episode of the new edition. `added_words` counts its text that wasn't in the old one.
// Without a `rental_price`, it can't be rented.
pub data Listing { id: NewId, price: Coins, rental_price: Coins? = none, added_words: Words = 0 }

// What the publisher says about the recut. The passages have to cover all of the old text.
pub data PassageMap is Json { passages: List<Passage>, episodes: List<Listing> }

pub type MapError =
  | repeated_passage(PassageId)
  | repeated_episode(NewId)
  | unlisted_episode(PassageId, NewId)
  | empty_episode(NewId)
  | too_many_words

pub MapError is Shown {
  fn text(self) -> Text {
    match self {
      :repeated_passage(id) => "passage {id} is listed twice"
      :repeated_episode(id) => "new episode {id} is listed twice"
      :unlisted_episode(passage, id) => "passage {passage} moves to {id}, which isn't a new episode"
      :empty_episode(id) => "new episode {id} has no text"
      :too_many_words => "an episode has more words than a 64-bit number can count"
    }
  }
}

// A new episode, with the old passages that are in it.
pub type Episode {
  pub readonly listing: Listing,
  pub readonly passages: List<Passage>,
  pub readonly words: Length,
}
  claim @words == @listing.added_words + @passages.sum(passage => passage.words)

// A passage map that has been checked, and arranged by episode.
pub type Recut {
  pub readonly map: PassageMap,
  pub readonly episodes: List<Episode>,
  pub readonly positions: Map<NewId, Size>,  // where each one is in `episodes`
  pub readonly withdrawn_shares: Map<OldId, Share>,
}
  claim @episodes.map(episode => episode.listing) == @map.episodes
  claim every episode in @episodes {
    episode.passages
      == @map.passages.filter(passage => passage.fate == :moved_to(episode.listing.id))
  }

  claim every at, listing in @map.episodes { @positions.get(listing.id) == at }
  claim every id, at in @positions { at < @map.episodes.size and @map.episodes[at].id == id }

  // No passage that's still published is left out of the episodes.
  claim every passage in @map.passages { has_a_place(passage, @map.episodes) }

  // A statement names passages and episodes by id, so one that was shared would unlock both.
  claim repeats_no_id(@map)

  claim every passage in @map.passages { @withdrawn_shares.has(passage.from) }
  claim every id, share in @withdrawn_shares {
    is_withdrawn_share(share, @map.passages.filter(passage => passage.from == id))
  }

pub spec fn has_a_place(passage: Passage, listings: [Listing]) -> Bool {
  if passage.fate is :moved_to(id) {
    any listing in listings { listing.id == id }
  } else {
    true
  }
}

pub spec fn repeats_no_id(map: PassageMap) -> Bool {
  (every later in 0..map.passages.size {
    every earlier in 0..later { map.passages[earlier].id != map.passages[later].id }
  })
    and every later in 0..map.episodes.size {
      every earlier in 0..later { map.episodes[earlier].id != map.episodes[later].id }
    }
}

pub spec fn new_words(listing: Listing, passages: [Passage]) -> Int {
  moved = passages.filter(passage => passage.fate == :moved_to(listing.id))
  listing.added_words + moved.sum(passage => passage.words)
}

spec fn old_words(id: OldId, passages: [Passage]) -> Int {
  passages.filter(passage => passage.from == id).sum(passage => passage.words)
}

// The maps that are accepted. No new episode is empty, and no episode is too long to count.
spec fn is_sound(map: PassageMap) -> Bool {
  repeats_no_id(map)
    and (every passage in map.passages { has_a_place(passage, map.episodes) })
    and (every listing in map.episodes { 1 <= new_words(listing, map.passages) <= Int.max_value() })
    and every passage in map.passages { old_words(passage.from, map.passages) <= Int.max_value() }
}

pub spec fn is_withdrawn_share(share: Share, passages: [Passage]) -> Bool {
  share.whole == passages.sum(passage => passage.words)
    and share.part
      == passages.sum(passage => if passage.fate is :withdrawn { passage.words } else { 0 })
}

pub fn Recut.new(take map: PassageMap) -> Recut fails MapError {
  claim succeeds == is_sound(old map)
  claim if succeeds { result.map == old map }

  check_ids(map)
  by_fate = map.passages.group_by(passage => passage.fate)
  var episodes = List<Episode>(), positions = Map<NewId, Size>()
  for at, listing in map.episodes {
    invariant every earlier in map.episodes[..at] {
      1 <= new_words(earlier, map.passages) <= Int.max_value()
    }

    episodes.push(Episode.of(listing, by_fate.get(:moved_to(listing.id)) else []))
    positions[listing.id] = at
  }

  var withdrawn_shares = Map<OldId, Share>()
  for id, passages in map.passages.group_by(passage => passage.from) {
    withdrawn_shares[id] = withdrawn_share(passages)
  }

  Recut { map, episodes, positions, withdrawn_shares }
}

fn check_ids(map: PassageMap) {
  claim succeeds
    == (repeats_no_id(map) and every passage in map.passages { has_a_place(passage, map.episodes) })

  var listed = Set<NewId>()
  for at, listing in map.episodes {
    invariant every id in listed {
      any earlier in map.episodes[..at] { earlier.id == id }
    }

    if not listed.add(listing.id) { fail MapError.repeated_episode(listing.id) }
  }

  var seen = Set<PassageId>()
  for passage in map.passages {
    if not seen.add(passage.id) { fail MapError.repeated_passage(passage.id) }
    if passage.fate is :moved_to(id) and not listed.has(id) {
      fail MapError.unlisted_episode(passage.id, id)
    }
  }
}

fn Episode.of(listing: Listing, passages: [Passage]) -> Episode {
  spec length = listing.added_words + passages.sum(passage => passage.words)

  claim succeeds == (1 <= length <= Int.max_value())

  words = count_words(passages).checked_add(listing.added_words) else fail MapError.too_many_words

  // Everyone would own all of an empty episode, and so be granted it.
  if words == 0 { fail MapError.empty_episode(listing.id) }
  Episode { listing, passages: copy passages, words }
}

fn withdrawn_share(passages: [Passage]) -> Share {
  claim succeeds == (passages.sum(passage => passage.words) <= Int.max_value())
  claim if succeeds { is_withdrawn_share(result, passages) }

  whole = count_words(passages)
  if whole == 0 {
    panic("an old episode is only known by its passages, so it has some")
  }

  Share { part: count_words(passages.filter(passage => passage.fate is :withdrawn)), whole }
}

fn count_words(passages: [Passage]) -> Words {
  claim succeeds == (passages.sum(passage => passage.words) <= Int.max_value())
  claim if succeeds { result == passages.sum(passage => passage.words) }

  var total: Words = 0
  for passage in passages {
    total = total.checked_add(passage.words) else fail MapError.too_many_words
  }

  total
}
