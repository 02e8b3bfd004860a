// Where a reader stands with one new episode: they're granted it, have bought it, or are quoted a
// price for the rest.

import ./coins { Coins, Share, Words, is_lowered, price_to_complete }
import ./editions { Episode, Length, NewId, Passage, PassageId }
import ./policy { Percent }
import ./purchases { Holdings, Tenure }

must only panic explicitly

// Rented words aren't among `owned_words`, so they neither earn a grant nor lower a price.
pub data Standing { episode: NewId, words: Length, owned_words: Words, outcome: Outcome }
pub type Outcome = granted | bought | quoted(Quote)

// `kept` is what the reader may read of the episode because of their old purchases. If they
// rented the episode itself, they may read all of it before `rented_until`.
pub data Quote {
  price: Coins,
  rental_price: Coins? = none,
  kept: List<Kept>,
  rented_until: Moment? = none,
}

pub data Kept { passage: PassageId, tenure: Tenure }

// Whether one of the map's passages is in this episode, and the reader may read it at that moment.
pub fn Standing.can_read(self, passage: Passage, moment: Moment) -> Bool {
  if passage.fate != :moved_to(@episode) { return false }
  match @outcome {
    :granted | :bought => true
    :quoted(quote) => (quote.rented_until is some(end) and moment < end)
      or quote.kept.any(kept => kept.passage == passage.id and kept.tenure.lasts_past(moment))
  }
}

// Whether the episode is locked and on sale at the map's prices, which is what a store takes one to
// be if it isn't listed. A renter owns no words either, but has text to read.
internal fn Standing.goes_without_saying(self) -> Bool {
  :quoted(quote) = @outcome else return false
  @owned_words == 0 and quote.kept.is_empty() and quote.rented_until is none
}

pub spec fn words_owned(passages: [Passage], holdings: Holdings) -> Int {
  passages.sum(passage => if holdings.get(passage.from) is some(:owned) {
    passage.words
  } else {
    0
  })
}

// Where a reader's old purchases leave them, before any sale.
pub fn standing_in(episode: Episode, holdings: Holdings, grant_at_percent: Percent) -> Standing {
  claim result.episode == episode.listing.id and result.words == episode.words
  claim result.owned_words == words_owned(episode.passages, holdings)
  claim (result.outcome is :granted)
    == (100 * result.owned_words >= grant_at_percent * result.words)

  claim result.outcome is not :bought
  claim if result.outcome is :quoted(quote) { quote.rented_until is none }

  // The price is the list price of the words that the reader lacks, rounded down.
  claim if result.outcome is :quoted(quote) {
    is_lowered(quote.price, episode.listing.price, result.owned_words, result.words)
  }

  // So is the rental price, if the episode has one.
  claim if result.outcome is :quoted(quote) {
    (quote.rental_price is none) == (episode.listing.rental_price is none)
      and if quote.rental_price is some(price) and episode.listing.rental_price is some(listed) {
        is_lowered(price, listed, result.owned_words, result.words)
      } else {
        true
      }
  }

  // Each passage that the reader holds is kept on the same terms, and no other is.
  claim if result.outcome is :quoted(quote) {
    every passage in episode.passages {
      if holdings.get(passage.from) is some(tenure) {
        quote.kept.has(Kept { passage: passage.id, tenure })
      }
    }
  }

  claim if result.outcome is :quoted(quote) {
    every kept in quote.kept {
      any passage in episode.passages {
        passage.id == kept.passage and holdings.get(passage.from) == kept.tenure
      }
    }
  }

  var kept = List<Kept>(), owned_words = 0
  for at, passage in episode.passages {
    invariant owned_words == words_owned(episode.passages[..at], holdings)

    tenure = holdings.get(passage.from) else continue
    kept.push(Kept { passage: passage.id, tenure })
    if tenure is :owned { owned_words += passage.words }
  }

  owned = Share { part: owned_words, whole: episode.words }
  outcome: Outcome = if earns_grant(owned, grant_at_percent) {
    :granted
  } else {
    :quoted(Quote {
      price: price_to_complete(episode.listing.price, owned),
      rental_price: episode.listing.rental_price.map(listed => price_to_complete(listed, owned)),
      kept,
    })
  }

  Standing { episode: episode.listing.id, words: episode.words, owned_words, outcome }
}

// For how long a reader's old purchases open all of an episode's text, or none if they never do.
pub fn tenure_of_whole(episode: Episode, holdings: Holdings) -> Tenure? {
  claim every moment: Moment {
    (result is some(whole) and whole.lasts_until(moment))
      == (episode.listing.added_words == 0 and every passage in episode.passages {
        holdings.get(passage.from) is some(tenure) and tenure.lasts_until(moment)
      })
  }

  if episode.listing.added_words > 0 { return none }
  var shortest = Tenure.owned
  for passage in episode.passages {
    tenure = try holdings.get(passage.from)
    if tenure is :rented_until(end) and shortest.lasts_until(end) { shortest = tenure }
  }

  shortest
}

fn earns_grant(owned: Share, grant_at_percent: Percent) -> Bool {
  i128(owned.part) * 100 >= i128(owned.whole) * grant_at_percent
}
