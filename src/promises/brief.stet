// What a reader is promised of their brief statement. The store takes an episode that isn't listed
// to be locked, and on sale at the map's prices.

part of promises

spec fn lists(statement: Statement, episode: NewId) -> Bool {
  any standing in statement.episodes { standing.episode == episode }
}

// No two episodes share an id, so one that's left out isn't listed by way of another.
proof fn listed_unless_it_goes_without_saying(conversion: Conversion, reader: ReaderId) {
  claim every standing in conversion.statement(reader).episodes {
    lists(conversion.brief_statement(reader), standing.episode)
      == not standing.goes_without_saying()
  }

  spec full = conversion.statement(reader).episodes
  prove every standing in full {
    every other in full {
      if other.episode == standing.episode { other == standing }
    }
  }
}

// Each episode that's listed is as in the full statement, and in the same order. So is all else.
pub proof fn a_brief_statement_only_leaves_out_episodes(conversion: Conversion, reader: ReaderId) {
  spec full = conversion.statement(reader)
  spec brief = conversion.brief_statement(reader)

  claim brief.episodes == full.episodes.filter(standing => lists(brief, standing.episode))
  claim brief.reader == full.reader and brief.refunds == full.refunds and brief.sales == full.sales

  listed_unless_it_goes_without_saying(conversion, reader)
}

// An episode is listed exactly when the reader owns some of its words, has bought it, or at the
// recut is renting it or one of its passages.
pub proof fn what_a_brief_statement_lists(conversion: Conversion, reader: ReaderId, at: Size) {
  require at < conversion.recut.map.episodes.size

  spec listing = conversion.recut.map.episodes[at]
  spec moment = conversion.policy.effective_at

  claim lists(conversion.brief_statement(reader), listing.id)
    == (owned_words(conversion, reader, listing) > 0
      or buys(conversion.sales_of(reader), listing.id)
      or is_renting(conversion.sales_of(reader), listing.id, moment)
      or any passage in conversion.recut.map.passages {
        passage.fate == :moved_to(listing.id)
          and rents(conversion.purchases_of(reader), passage.from, moment)
      })

  grants_follow_the_policy(conversion, reader, at)
  listed_unless_it_goes_without_saying(conversion, reader)
  nothing_else_is_kept(conversion, reader, at, moment)
  no_time_is_after_9999(conversion, reader, at)

  spec standing = conversion.statement(reader).episodes[at]
  spec passages = conversion.recut.episodes[at].passages
  spec purchases = conversion.purchases_of(reader)
  prove if standing.owned_words == 0 {
    every passage in passages { not owns(purchases, conversion.policy, passage.from) }
  }

  prove if standing.outcome is :quoted(quote)
      and standing.owned_words == 0
      and not quote.kept.is_empty() {
    quote.kept[0].tenure.lasts_past(moment)
      and any passage in passages { rents(purchases, passage.from, moment) }
  }
}

// What the store takes an unlisted episode to be is just what the full statement says of it.
pub proof fn what_is_left_out_is_locked_and_at_list_price(
  conversion: Conversion,
  reader: ReaderId,
  at: Size,
) {
  require at < conversion.recut.map.episodes.size

  spec listing = conversion.recut.map.episodes[at]

  claim if not lists(conversion.brief_statement(reader), listing.id) {
    conversion.statement(reader).episodes[at].outcome is :quoted(quote)
      and quote.price == listing.price
      and quote.rental_price == listing.rental_price
      and quote.kept.is_empty()
      and quote.rented_until is none
  }
}

// So all that's promised of what a reader can read holds of their brief statement too.
pub proof fn a_brief_statement_takes_no_text_away(
  conversion: Conversion,
  reader: ReaderId,
  passage: Passage,
  moment: Moment,
) {
  claim conversion.brief_statement(reader).can_read(passage, moment)
    == conversion.statement(reader).can_read(passage, moment)
}
