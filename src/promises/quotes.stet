// Which episodes a reader is granted, and what they're quoted for the rest.

part of promises

// An episode is granted exactly when the reader owns enough of it. Otherwise a sale may buy it.
pub proof fn grants_follow_the_policy(conversion: Conversion, reader: ReaderId, at: Size) {
  require at < conversion.recut.map.episodes.size

  spec listing = conversion.recut.map.episodes[at]
  spec standing = conversion.statement(reader).episodes[at]

  claim standing.episode == listing.id
  claim standing.words == new_words(listing, conversion.recut.map.passages)
  claim standing.owned_words == owned_words(conversion, reader, listing)
  claim (standing.outcome is :granted) == owns_enough(conversion, reader, listing)
  claim (standing.outcome is :bought)
    == (buys(conversion.sales_of(reader), listing.id)
      and not owns_enough(conversion, reader, listing))
}

// A quote's prices are the map's, lowered for owned words, whatever the reader has rented. It shows
// when their rentals of the episode end.
pub proof fn what_is_quoted(conversion: Conversion, reader: ReaderId, at: Size) {
  require at < conversion.recut.map.episodes.size

  spec listing = conversion.recut.map.episodes[at]
  spec owned = owned_words(conversion, reader, listing)
  spec words = new_words(listing, conversion.recut.map.passages)

  claim if conversion.statement(reader).episodes[at].outcome is :quoted(quote) {
    is_lowered(quote.price, listing.price, owned, words)
      and is_latest_end(quote.rented_until, conversion.sales_of(reader), listing.id)
      and if listing.rental_price is some(listed) {
        quote.rental_price is some(price) and is_lowered(price, listed, owned, words)
      } else {
        quote.rental_price is none
      }
  }

  grants_follow_the_policy(conversion, reader, at)
}

// A quote is at most the list price of the words that the reader doesn't own, and there's none for
// an episode that they own all of. The two promises above imply this. It's spelled out so that it
// doesn't rest on `is_lowered`, which the code's own claims share with them.
pub proof fn owned_text_is_never_charged_for(conversion: Conversion, reader: ReaderId, at: Size) {
  require at < conversion.recut.map.episodes.size

  spec listing = conversion.recut.map.episodes[at]
  spec owned = owned_words(conversion, reader, listing)
  spec words = new_words(listing, conversion.recut.map.passages)

  claim if conversion.statement(reader).episodes[at].outcome is :quoted(quote) {
    owned < words and quote.price * words <= listing.price * (words - owned)
  }

  grants_follow_the_policy(conversion, reader, at)
}

proof fn lowering_has_one_answer(listed: Int, owned: Int, words: Int) {
  claim every first: Int, second: Int {
    if is_lowered(first, listed, owned, words) and is_lowered(second, listed, owned, words) {
      first == second
    }
  }
}
