// The library's entry point. Make a Conversion, record every purchase, and then ask for each
// reader's statement. Nothing here reads a clock or a file, or moves a coin.

import json { Json }
import ./editions { OldId, Passage, Recut }
import ./policy { Policy }
import ./purchases { Purchase, PurchaseId, ReaderId, Tenure, holdings_of }
import ./refunds { Refund, refunds_of }
import ./standings { Standing, standing_in }

must only panic explicitly

pub type Conversion {
  pub readonly recut: Recut,
  pub readonly policy: Policy,
  by_reader: Map<ReaderId, List<Purchase>>,
  recorded_ids: Set<PurchaseId>,
}
  claim every _, purchases in @by_reader { have_different_ids(purchases) }
  claim every reader, purchases in @by_reader {
    every purchase in purchases {
      purchase.reader == reader
        and @recorded_ids.has(purchase.id)
        and @recut.withdrawn_shares.has(purchase.episode)
        and not ends_after_9999(purchase.tenure)
    }
  }
  claim every _, purchases in @by_reader { not purchases.is_empty() }

  // No id is taken unless some reader has that purchase, or a new one could be refused.
  claim every id in @recorded_ids {
    any _, purchases in @by_reader { has_id(purchases, id) }
  }

  // No two readers have a purchase with the same id.
  claim every reader, purchases in @by_reader {
    every other, others in @by_reader {
      reader == other or every purchase in purchases { not has_id(others, purchase.id) }
    }
  }

pub spec fn has_id(purchases: [Purchase], id: PurchaseId) -> Bool {
  any purchase in purchases { purchase.id == id }
}

pub spec fn have_different_ids(purchases: [Purchase]) -> Bool {
  every later in 0..purchases.size {
    every earlier in 0..later { purchases[earlier].id != purchases[later].id }
  }
}

// 10000-01-01T00:00:00Z. RFC 3339 can't write this time, or any later one.
const year_10000 = Moment.from_seconds(253_402_300_800)

fn ends_after_9999(tenure: Tenure) -> Bool { tenure is :rented_until(end) and end >= year_10000 }

// What one reader has after the recut. `episodes` has every new episode, in the map's order,
// and `refunds` follow the order of the purchases.
pub data Statement is Json { reader: ReaderId, episodes: List<Standing>, refunds: List<Refund> }

pub type PurchaseError =
  | repeated_purchase(PurchaseId)
  | unknown_episode(OldId)
  | rental_ends_too_late

pub PurchaseError is Shown {
  fn text(self) -> Text {
    match self {
      :repeated_purchase(id) => "purchase {id} is listed twice"
      :unknown_episode(id) => "the map has no passage from old episode {id}"
      :rental_ends_too_late => "a rental must end by the end of 9999 in UTC"
    }
  }
}

pub fn Conversion.new(take recut: Recut, policy: Policy) -> Conversion {
  claim identical(result.recut, old recut) and result.policy == policy
  claim every reader: ReaderId { result.purchases_of(reader).is_empty() }

  Conversion { recut, policy, by_reader: Map(), recorded_ids: Set() }
}

// The readers who have a purchase, in the order in which they were first recorded.
pub fn Conversion.readers(self) -> List<ReaderId> {
  // A reader who was left out would lose their refunds, and one listed twice would get them twice.
  claim every reader: ReaderId {
    result.count_of(reader) == if @purchases_of(reader).is_empty() { 0 } else { 1 }
  }

  @by_reader.keys()
}

pub fn Conversion.purchases_of(self, reader: ReaderId) -> [Purchase] {
  @by_reader.get(reader) else []
}

// A repeated record would be refunded twice, and one for an episode that the map doesn't know
// would be lost, so both are refused. So is a rental whose end stores couldn't read back.
pub fn Conversion.record(edit self, purchase: Purchase) fails PurchaseError {
  spec is_repeated = any reader: ReaderId { has_id((old self).purchases_of(reader), purchase.id) }
  spec is_in_map = any passage in (old @recut).map.passages { passage.from == purchase.episode }

  // The year 10000 begins this many days after 1970 does.
  spec is_too_late =
    purchase.tenure is :rented_until(end) and end >= Moment.epoch() + 24h * 2_932_897

  claim succeeds == (is_in_map and not is_repeated and not is_too_late)
  claim if fails { identical(self, old self) }
  claim identical(@recut, old @recut) and @policy == old @policy

  // It counts for its own reader, and for nobody else.
  claim if succeeds {
    @purchases_of(purchase.reader) == (old self).purchases_of(purchase.reader) + [purchase]
  }

  claim every other: ReaderId {
    other == purchase.reader or @purchases_of(other) == (old self).purchases_of(other)
  }

  // A new reader goes at the end of the list.
  claim if succeeds {
    @readers()
      == (old self).readers()
        + if (old self).purchases_of(purchase.reader).is_empty() { [purchase.reader] } else { [] }
  }

  if @recorded_ids.has(purchase.id) { fail PurchaseError.repeated_purchase(purchase.id) }
  if not @recut.withdrawn_shares.has(purchase.episode) {
    fail PurchaseError.unknown_episode(purchase.episode)
  }

  if ends_after_9999(purchase.tenure) { fail PurchaseError.rental_ends_too_late }

  @recorded_ids.add(purchase.id)
  @by_reader.get_or_insert(purchase.reader, []).push(purchase)
}

// A reader with no purchases is quoted the list price of everything.
pub fn Conversion.statement(self, reader: ReaderId) -> Statement {
  spec purchases = @purchases_of(reader)

  claim result.reader == reader
  claim result.episodes.size == @recut.episodes.size
  claim every at, episode in @recut.episodes {
    result.episodes[at]
      == standing_in(episode, holdings_of(purchases, @policy), @policy.grant_at_percent)
  }

  claim result.refunds == refunds_of(purchases, @recut, @policy)

  holdings = holdings_of(@purchases_of(reader), @policy)
  episodes =
    @recut.episodes.map(episode => standing_in(episode, holdings, @policy.grant_at_percent))
  refunds = refunds_of(@purchases_of(reader), @recut, @policy)
  Statement { reader, episodes, refunds }
}

// Whether the reader may read one of the map's passages in the new edition, without paying more.
pub fn Statement.can_read(self, passage: Passage, moment: Moment) -> Bool {
  @episodes.any(standing => standing.can_read(passage, moment))
}
