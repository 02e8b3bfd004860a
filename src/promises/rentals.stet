// A rental, of either edition, never becomes ownership by accident.

part of promises

// Whether `without` is the same conversion, had the reader rented none of the old episodes.
spec fn leaves_out_rentals(without: Conversion, conversion: Conversion, reader: ReaderId) -> Bool {
  without.recut.map == conversion.recut.map
    and without.policy == conversion.policy
    and without.purchases_of(reader)
      == conversion.purchases_of(reader).filter(purchase => purchase.tenure is :owned)
}

// Unless rentals are upgraded, they do nothing for a reader's owned words, grants or prices,
// whatever that reader has bought besides.
pub proof fn rentals_earn_nothing(
  conversion: Conversion,
  without: Conversion,
  reader: ReaderId,
  at: Size,
) {
  require conversion.policy.rentals is :keep, leaves_out_rentals(without, conversion, reader)
  require at < conversion.recut.map.episodes.size

  spec standing = conversion.statement(reader).episodes[at]
  spec plain = without.statement(reader).episodes[at]

  claim standing.owned_words == plain.owned_words
  claim (standing.outcome is :granted) == (plain.outcome is :granted)
  claim if standing.outcome is :quoted(quote) and plain.outcome is :quoted(plain_quote) {
    quote.price == plain_quote.price and quote.rental_price == plain_quote.rental_price
  }

  prove every episode: OldId {
    owns(conversion.purchases_of(reader), conversion.policy, episode)
      == owns(without.purchases_of(reader), without.policy, episode)
  }

  grants_follow_the_policy(conversion, reader, at)
  grants_follow_the_policy(without, reader, at)
  what_is_quoted(conversion, reader, at)
  what_is_quoted(without, reader, at)

  spec listing = conversion.recut.map.episodes[at]
  spec owned = owned_words(conversion, reader, listing)
  spec words = new_words(listing, conversion.recut.map.passages)
  lowering_has_one_answer(listing.price, owned, words)
}

// Unless rentals are upgraded, once those of a passage have ended it's as if it was never rented.
// The reader may have bought anything, and may still be renting other episodes.
pub proof fn renting_is_not_owning(
  conversion: Conversion,
  without: Conversion,
  reader: ReaderId,
  passage: Passage,
  moment: Moment,
) {
  require conversion.policy.rentals is :keep, leaves_out_rentals(without, conversion, reader)
  require without.sales_of(reader) == conversion.sales_of(reader)
  require conversion.recut.map.passages.has(passage)
  require not rents(conversion.purchases_of(reader), passage.from, moment)

  claim conversion.statement(reader).can_read(passage, moment)
    == without.statement(reader).can_read(passage, moment)

  if conversion.recut.map.episodes.find_where(listing => passage.fate == :moved_to(listing.id))
      is some(at) {
    rentals_earn_nothing(conversion, without, reader, at)
    grants_follow_the_policy(conversion, reader, at)
    grants_follow_the_policy(without, reader, at)
    what_can_be_read(conversion, reader, at, passage, moment)
    what_can_be_read(without, reader, at, passage, moment)
  }
}

// A store that reads the JSON sees these tenures. Unless rentals are upgraded, each is on one of
// the reader's own records of that passage, so none is made ownership or given a later end.
pub proof fn no_tenure_is_made_up(conversion: Conversion, reader: ReaderId, at: Size) {
  require conversion.policy.rentals is :keep, at < conversion.recut.episodes.size

  claim if conversion.statement(reader).episodes[at].outcome is :quoted(quote) {
    every kept in quote.kept {
      any passage in conversion.recut.episodes[at].passages {
        passage.id == kept.passage and any purchase in conversion.purchases_of(reader) {
          purchase.episode == passage.from and purchase.tenure == kept.tenure
        }
      }
    }
  }
}

// Unless rentals are upgraded, a reader who only rented can read nothing once the rentals end.
pub proof fn only_renting_leaves_nothing(
  conversion: Conversion,
  reader: ReaderId,
  passage: Passage,
  moment: Moment,
) {
  require conversion.policy.rentals is :keep, moment >= conversion.policy.effective_at
  require every purchase in conversion.purchases_of(reader) {
    purchase.tenure is :rented_until(end) and end <= moment
  }

  require every sale in conversion.sales_of(reader) {
    sale.tenure is :rented_until(end) and end <= moment
  }

  claim not conversion.statement(reader).can_read(passage, moment)
}

// Under any policy, a reader's rentals of a new episode don't make it theirs, and once those have
// ended it's as if it was never rented. `without` has just the sales that bought an episode.
pub proof fn a_rented_sale_only_lasts_until_its_end(
  conversion: Conversion,
  without: Conversion,
  reader: ReaderId,
  at: Size,
  passage: Passage,
  moment: Moment,
) {
  require identical(conversion.recut, without.recut), conversion.policy == without.policy
  require without.purchases_of(reader) == conversion.purchases_of(reader)
  require without.sales_of(reader)
    == conversion.sales_of(reader).filter(sale => sale.tenure is :owned)
  require at < conversion.recut.map.episodes.size

  spec episode = conversion.recut.map.episodes[at].id
  spec outcome = conversion.statement(reader).episodes[at].outcome
  spec plain = without.statement(reader).episodes[at].outcome

  claim (outcome is :granted) == (plain is :granted) and (outcome is :bought) == (plain is :bought)
  claim if conversion.recut.map.passages.has(passage)
      and passage.fate == :moved_to(episode)
      and not is_renting(conversion.sales_of(reader), episode, moment) {
    conversion.statement(reader).can_read(passage, moment)
      == without.statement(reader).can_read(passage, moment)
  }

  prove buys(without.sales_of(reader), episode) == buys(conversion.sales_of(reader), episode)
  if conversion.recut.map.passages.has(passage) and passage.fate == :moved_to(episode) {
    what_can_be_read(conversion, reader, at, passage, moment)
    what_can_be_read(without, reader, at, passage, moment)
  }
}
