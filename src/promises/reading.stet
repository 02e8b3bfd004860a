// What a reader can read.

part of promises

// A passage of the new episode at `at` can be read exactly when a purchase, a grant or a sale opens
// it, whether a store asks the statement or that episode's standing. A moment before the recut gets
// the recut's answer.
pub proof fn what_can_be_read(
  conversion: Conversion,
  reader: ReaderId,
  at: Size,
  passage: Passage,
  moment: Moment,
) {
  require at < conversion.recut.map.episodes.size

  spec listing = conversion.recut.map.episodes[at]
  spec purchases = conversion.purchases_of(reader)
  spec is_entitled = owns(purchases, conversion.policy, passage.from)
    or rents(purchases, passage.from, max(moment, conversion.policy.effective_at))
    or owns_enough(conversion, reader, listing)
    or buys(conversion.sales_of(reader), listing.id)
    or is_renting(
      conversion.sales_of(reader),
      listing.id,
      max(moment, conversion.policy.effective_at),
    )

  require conversion.recut.map.passages.has(passage), passage.fate == :moved_to(listing.id)

  claim conversion.statement(reader).episodes[at].can_read(passage, moment) == is_entitled
  claim conversion.statement(reader).can_read(passage, moment) == is_entitled

  grants_follow_the_policy(conversion, reader, at)
  prove conversion.recut.episodes[at].passages.has(passage)
  prove every other in conversion.recut.episodes[at].passages {
    if other.id == passage.id { other == passage }
  }

  prove every other, standing in conversion.statement(reader).episodes {
    if standing.episode == listing.id { other == at }
  }
}

// A passage that's still published can be read for as long as it was bought or rented for.
pub proof fn access_is_kept(
  conversion: Conversion,
  reader: ReaderId,
  passage: Passage,
  moment: Moment,
) {
  spec purchases = conversion.purchases_of(reader)

  require conversion.recut.map.passages.has(passage), passage.fate is :moved_to(_)
  require moment >= conversion.policy.effective_at
  require owns(purchases, conversion.policy, passage.from) or rents(purchases, passage.from, moment)

  claim conversion.statement(reader).can_read(passage, moment)

  if passage.fate is :moved_to(id)
      and conversion.recut.map.episodes.find_where(listing => listing.id == id) is some(at) {
    prove conversion.recut.episodes[at].passages.has(passage)
    prove conversion.statement(reader).episodes[at].can_read(passage, moment)
  }
}

// Of an episode that isn't granted, a reader keeps only what they own or are still renting.
pub proof fn nothing_else_is_kept(
  conversion: Conversion,
  reader: ReaderId,
  at: Size,
  moment: Moment,
) {
  require at < conversion.recut.episodes.size, moment >= conversion.policy.effective_at

  spec purchases = conversion.purchases_of(reader)

  claim if conversion.statement(reader).episodes[at].outcome is :quoted(quote) {
    every kept in quote.kept.filter(candidate => candidate.tenure.lasts_past(moment)) {
      any passage in conversion.recut.episodes[at].passages {
        passage.id == kept.passage
          and (owns(purchases, conversion.policy, passage.from)
            or rents(purchases, passage.from, moment))
      }
    }
  }
}

// Whichever standing a store asks, it unlocks no text that's withdrawn or in another episode.
pub proof fn a_standing_unlocks_only_its_own_episode(
  standing: Standing,
  passage: Passage,
  moment: Moment,
) {
  claim if standing.can_read(passage, moment) { passage.fate == :moved_to(standing.episode) }
}

pub proof fn withdrawn_text_cannot_be_read(statement: Statement, passage: Passage, moment: Moment) {
  require passage.fate is :withdrawn

  claim not statement.can_read(passage, moment)
}
