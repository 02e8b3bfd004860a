// What a reader is promised, in terms of their purchases and sales, the map and their statement.
// Each subject has a part in promises/. This file has the terms that they share, and the promises
// about a statement as a whole.

import json
import ./coins { Kind, coins_in, is_lowered }
import ./conversion { Conversion, Statement, end_of_9999 }
import ./editions { Listing, NewId, OldId, Passage, Recut, is_withdrawn_share, new_words }
import ./losses {
  Loss, are_rounded_once, exact_total, is_fair, is_rounded, losses_settle_refunds,
  rounding_has_one_answer, total_ignores_order,
}
import ./policy { Policy }
import ./purchases { Purchase, ReaderId, holdings_of, owns, rents }
import ./refunds { amounts_in, losses_in, refundable }
import ./sales { Receipt, Sale, buys, is_latest_end, is_renting }
import ./standings { Standing, tenure_of_whole }

part promises/reading, promises/quotes, promises/rentals, promises/refunds
part promises/sales, promises/later_records, promises/brief

spec fn owned_words(conversion: Conversion, reader: ReaderId, listing: Listing) -> Int {
  purchases = conversion.purchases_of(reader)
  conversion.recut.map.passages
    .filter(passage => passage.fate == :moved_to(listing.id))
    .sum(passage => if owns(purchases, conversion.policy, passage.from) {
      passage.words
    } else {
      0
    })
}

// Whether the reader owns the policy's share of a new episode.
spec fn owns_enough(conversion: Conversion, reader: ReaderId, listing: Listing) -> Bool {
  100 * owned_words(conversion, reader, listing)
    >= conversion.policy.grant_at_percent * new_words(listing, conversion.recut.map.passages)
}

spec fn receipts_of(statement: Statement) -> [Receipt] { statement.sales else [] }

// The last moment at which a rental with this end is running. Moments are a microsecond apart.
spec fn last_moment_before(end: Moment) -> Moment { end - 1us }

pub proof fn other_readers_make_no_difference(
  first: Conversion,
  second: Conversion,
  reader: ReaderId,
) {
  require identical(first.recut, second.recut), first.policy == second.policy
  require first.purchases_of(reader) == second.purchases_of(reader)
  require first.sales_of(reader) == second.sales_of(reader)

  claim first.statement(reader) == second.statement(reader)
}

// RFC 3339 has four digits for the year. Every time in a statement is after the recut, and before
// the year 10000.
pub proof fn no_time_is_after_9999(conversion: Conversion, reader: ReaderId, at: Size) {
  require at < conversion.recut.episodes.size

  claim if conversion.statement(reader).episodes[at].outcome is :quoted(quote) {
    every kept in quote.kept {
      if kept.tenure is :rented_until(end) { conversion.policy.effective_at < end < end_of_9999() }
    }
  }

  claim if conversion.statement(reader).episodes[at].outcome is :quoted(quote)
      and quote.rented_until is some(end) {
    conversion.policy.effective_at < end < end_of_9999()
  }
}

// A store that's sent a statement as JSON reads back the same access, prices and refunds.
pub proof fn json_loses_nothing(statement: Statement) {
  claim json.try_decode<Statement>(json.encode(statement)) == statement
}
