// Which episodes a reader is granted, and what they're quoted for the rest.

part of promises

pub proof fn grants_follow_the_policy(conversion: Conversion, reader: ReaderId, at: Size) {
  require at < conversion.recut.map.episodes.size

  spec listing = conversion.recut.map.episodes[at]
  spec standing = conversion.statement(reader).episodes[at]

  claim standing.episode == listing.id
  claim standing.words == new_words(listing, conversion.recut.map.passages)
  claim standing.owned_words == owned_words(conversion, reader, listing)
  claim (standing.outcome is :granted) == owns_enough(conversion, reader, listing)
  claim (standing.outcome is :bought)
    == (buys(conversion.sales_of(reader), listing.id)
      and not owns_enough(conversion, reader, listing))
}

// A quote has the same prices, whatever the reader has rented, and shows when their rentals end.
pub proof fn what_is_quoted(conversion: Conversion, reader: ReaderId, at: Size) {
  require at < conversion.recut.map.episodes.size

  spec listing = conversion.recut.map.episodes[at]
  spec owned = owned_words(conversion, reader, listing)
  spec words = new_words(listing, conversion.recut.map.passages)

  claim if conversion.statement(reader).episodes[at].outcome is :quoted(quote) {
    is_lowered(quote.price, listing.price, owned, words)
      and is_latest_end(quote.rented_until, conversion.sales_of(reader), listing.id)
      and if listing.rental_price is some(listed) {
        quote.rental_price is some(price) and is_lowered(price, listed, owned, words)
      } else {
        quote.rental_price is none
      }
  }

  grants_follow_the_policy(conversion, reader, at)
}

// A quote is at most the list price of the words that the reader doesn't own, and there's none for
// an episode that they own all of.
pub proof fn owned_text_is_never_charged_for(conversion: Conversion, reader: ReaderId, at: Size) {
  require at < conversion.recut.episodes.size

  spec purchases = conversion.purchases_of(reader)
  spec episode = conversion.recut.episodes[at]
  spec standing = conversion.statement(reader).episodes[at]
  spec owned = episode.passages.sum(passage => if owns(purchases, conversion.policy, passage.from) {
    passage.words
  } else {
    0
  })

  claim standing.owned_words == owned
  claim if standing.outcome is :quoted(quote) {
    owned < episode.words
      and quote.price * episode.words <= episode.listing.price * (episode.words - owned)
  }
}

proof fn lowering_has_one_answer(listed: Int, owned: Int, words: Int) {
  claim every first: Int, second: Int {
    if is_lowered(first, listed, owned, words) and is_lowered(second, listed, owned, words) {
      first == second
    }
  }
}
