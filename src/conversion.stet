// The library's entry point. Make a Conversion, record every purchase and sale, and then ask for
// each reader's statement. Nothing here reads a clock or a file, or moves a coin.

import json { Json }
import ./editions { NewId, OldId, Passage, Recut }
import ./policy { Policy }
import ./purchases { Purchase, PurchaseId, ReaderId, Tenure, holdings_of }
import ./refunds { Refund, refunds_of }
import ./sales { Receipt, Sale, apply_sales, follows_sales, is_offered, is_receipt_for }
import ./standings { Standing, standing_in }

must only panic explicitly

pub type Conversion {
  pub readonly recut: Recut,
  pub readonly policy: Policy,
  by_reader: Map<ReaderId, Account>,
  recorded_ids: Set<PurchaseId>,
}
  // Each purchase is under its own reader, and is one that `record` accepts. So a statement can
  // look up its withdrawn share, and write its end.
  claim every reader, account in @by_reader {
    every purchase in account.purchases {
      purchase.reader == reader
        and @recut.withdrawn_shares.has(purchase.episode)
        and not ends_after_9999(purchase.tenure)
    }
  }

  // So is each sale, by `record_sale`. A statement can find its episode and a price for it.
  claim every reader, account in @by_reader {
    every sale in account.sales {
      sale.reader == reader
        and is_offered(sale, @recut)
        and not ends_after_9999(sale.tenure)
        and sale.tenure.lasts_past(@policy.effective_at)
    }
  }

  // No account is empty, or `readers` would list someone who has no record.
  claim every _, account in @by_reader {
    not (account.purchases.is_empty() and account.sales.is_empty())
  }

  // Every record's id is taken, or a repeat of it could be accepted.
  claim every _, account in @by_reader {
    every id in ids_of(account.purchases, account.sales) { @recorded_ids.has(id) }
  }

  // No other id is taken, or a new record could be refused.
  claim every id in @recorded_ids {
    any _, account in @by_reader { ids_of(account.purchases, account.sales).has(id) }
  }

  // No reader has an id twice, so nothing is given back to them twice.
  claim every _, account in @by_reader { are_different(ids_of(account.purchases, account.sales)) }

  // No two readers share an id, so nothing is given back to both.
  claim every reader, account in @by_reader {
    every other, others in @by_reader {
      reader == other or every id in ids_of(account.purchases, account.sales) {
        not ids_of(others.purchases, others.sales).has(id)
      }
    }
  }

// One reader's records, in the order recorded.
type Account { purchases: List<Purchase> = [], sales: List<Sale> = [] }

spec fn ids_of(purchases: [Purchase], sales: [Sale]) -> [PurchaseId] {
  claim every purchase in purchases { result.has(purchase.id) }
  claim every sale in sales { result.has(sale.id) }

  purchases.map(purchase => purchase.id) + sales.map(sale => sale.id)
}

spec fn are_different(ids: [PurchaseId]) -> Bool {
  every later in 0..ids.size {
    every earlier in 0..later { ids[earlier] != ids[later] }
  }
}

// 10000-01-01T00:00:00Z. RFC 3339 can't write this time, or any later one.
const year_10000 = Moment.from_seconds(253_402_300_800)

fn ends_after_9999(tenure: Tenure) -> Bool { tenure is :rented_until(end) and end >= year_10000 }

// The same moment as `year_10000`, for claims. It's counted in days, and apart from the code's, so
// that a slip in either is caught.
pub spec fn end_of_9999() -> Moment { Moment.epoch() + 24h * 2_932_897 }

// What one reader has after the recut. `episodes` are in the map's order, and a full statement has
// every new one. `refunds` follow the order of the purchases. `sales` are in the order recorded, or
// none if the reader has none.
pub data Statement is Json {
  reader: ReaderId,
  episodes: List<Standing>,
  refunds: List<Refund>,
  sales: List<Receipt>? = none,
}

pub type PurchaseError =
  | repeated_purchase(PurchaseId)
  | unknown_episode(OldId)
  | rental_ends_too_late

pub PurchaseError is Shown {
  fn text(self) -> Text {
    match self {
      :repeated_purchase(id) => "purchase {id} is listed twice"
      :unknown_episode(id) => "the map has no passage from old episode {id}"
      :rental_ends_too_late => "a rental must end by the end of 9999 in UTC"
    }
  }
}

pub type SaleError =
  | repeated_id(PurchaseId)
  | unknown_episode(NewId)
  | rental_ends_too_late
  | rental_ends_too_early
  | no_rental_price(NewId)

pub SaleError is Shown {
  fn text(self) -> Text {
    match self {
      :repeated_id(id) => "a purchase or a sale already has the id {id}"
      :unknown_episode(id) => "the map has no new episode {id}"
      :rental_ends_too_late => "a rental must end by the end of 9999 in UTC"
      :rental_ends_too_early => "a rental must end after the recut"
      :no_rental_price(id) => "new episode {id} has no rental price"
    }
  }
}

pub fn Conversion.new(take recut: Recut, policy: Policy) -> Conversion {
  claim identical(result.recut, old recut) and result.policy == policy
  claim every reader: ReaderId { not result.knows(reader) }

  Conversion { recut, policy, by_reader: Map(), recorded_ids: Set() }
}

pub spec fn Conversion.knows(self, reader: ReaderId) -> Bool {
  not (@purchases_of(reader).is_empty() and @sales_of(reader).is_empty())
}

pub spec fn Conversion.has_recorded(self, id: PurchaseId) -> Bool {
  any reader: ReaderId { ids_of(@purchases_of(reader), @sales_of(reader)).has(id) }
}

// The readers who have a purchase or a sale, in the order in which they were first recorded.
pub fn Conversion.readers(self) -> List<ReaderId> {
  // A reader who was left out would lose their refunds, and one listed twice would get them twice.
  claim every reader: ReaderId {
    result.count_of(reader) == if @knows(reader) { 1 } else { 0 }
  }

  @by_reader.keys()
}

pub fn Conversion.purchases_of(self, reader: ReaderId) -> [Purchase] {
  account = @by_reader.get(reader) else return []
  account.purchases
}

pub fn Conversion.sales_of(self, reader: ReaderId) -> [Sale] {
  account = @by_reader.get(reader) else return []
  account.sales
}

// A repeated record would be refunded twice, and one for an episode that the map doesn't know
// would be lost, so both are refused. So is a rental whose end stores couldn't read back.
pub fn Conversion.record(edit self, purchase: Purchase) fails PurchaseError {
  spec is_repeated = (old self).has_recorded(purchase.id)
  spec is_in_map = any passage in (old @recut).map.passages { passage.from == purchase.episode }
  spec is_too_late = purchase.tenure is :rented_until(end) and end >= end_of_9999()

  claim succeeds == (is_in_map and not is_repeated and not is_too_late)
  claim if fails { identical(self, old self) }
  claim identical(@recut, old @recut) and @policy == old @policy

  // It counts for its own reader, and for nobody else.
  claim if succeeds {
    @purchases_of(purchase.reader) == (old self).purchases_of(purchase.reader) + [purchase]
  }

  claim every other: ReaderId {
    other == purchase.reader or @purchases_of(other) == (old self).purchases_of(other)
  }

  claim every reader: ReaderId { @sales_of(reader) == (old self).sales_of(reader) }

  // A new reader goes at the end of the list.
  claim if succeeds {
    @readers()
      == (old self).readers()
        + if (old self).knows(purchase.reader) { [] } else { [purchase.reader] }
  }

  if @recorded_ids.has(purchase.id) { fail PurchaseError.repeated_purchase(purchase.id) }
  if not @recut.withdrawn_shares.has(purchase.episode) {
    fail PurchaseError.unknown_episode(purchase.episode)
  }

  if ends_after_9999(purchase.tenure) { fail PurchaseError.rental_ends_too_late }

  @recorded_ids.add(purchase.id)
  @by_reader.get_or_insert(purchase.reader, Account {}).purchases.push(purchase)
}

// A sale isn't refused for what it spent, since what's due can change with a later purchase.
pub fn Conversion.record_sale(edit self, sale: Sale) fails SaleError {
  spec is_repeated = (old self).has_recorded(sale.id)
  spec is_listed = any listing in (old @recut).map.episodes {
    listing.id == sale.new_episode
      and (sale.tenure is :owned or sale.list_price is not none or listing.rental_price is not none)
  }

  spec ends_out_of_range = sale.tenure is :rented_until(end)
    and (end <= (old @policy).effective_at or end >= end_of_9999())

  claim succeeds == (is_listed and not is_repeated and not ends_out_of_range)
  claim if fails { identical(self, old self) }
  claim identical(@recut, old @recut) and @policy == old @policy

  // It counts for its own reader, and for nobody else.
  claim if succeeds {
    @sales_of(sale.reader) == (old self).sales_of(sale.reader) + [sale]
  }

  claim every other: ReaderId {
    other == sale.reader or @sales_of(other) == (old self).sales_of(other)
  }

  claim every reader: ReaderId { @purchases_of(reader) == (old self).purchases_of(reader) }

  // A new reader goes at the end of the list.
  claim if succeeds {
    @readers()
      == (old self).readers() + if (old self).knows(sale.reader) { [] } else { [sale.reader] }
  }

  if @recorded_ids.has(sale.id) { fail SaleError.repeated_id(sale.id) }
  at = @recut.positions.get(sale.new_episode) else fail SaleError.unknown_episode(sale.new_episode)
  if ends_after_9999(sale.tenure) { fail SaleError.rental_ends_too_late }
  if not sale.tenure.lasts_past(@policy.effective_at) { fail SaleError.rental_ends_too_early }
  if sale.tenure is :rented_until(_)
      and sale.list_price is none
      and @recut.map.episodes[at].rental_price is none {
    fail SaleError.no_rental_price(sale.new_episode)
  }

  @recorded_ids.add(sale.id)
  @by_reader.get_or_insert(sale.reader, Account {}).sales.push(sale)
}

// Anyone can be asked for. A reader with no purchase and no sale is quoted the map's prices for
// everything.
pub fn Conversion.statement(self, reader: ReaderId) -> Statement {
  spec purchases = @purchases_of(reader)
  spec sales = @sales_of(reader)

  claim result.reader == reader
  claim result.episodes.size == @recut.episodes.size
  claim every at, episode in @recut.episodes {
    follows_sales(
      result.episodes[at],
      standing_in(episode, holdings_of(purchases, @policy), @policy.grant_at_percent),
      sales,
    )
  }

  claim result.refunds == refunds_of(purchases, @recut, @policy)
  claim (result.sales is none) == sales.is_empty()
  claim if result.sales is some(receipts) {
    receipts.size == sales.size and every at, sale in sales {
      spec episode = @recut.episodes[@recut.positions[sale.new_episode]]
      spec earned = standing_in(episode, holdings_of(purchases, @policy), @policy.grant_at_percent)
      is_receipt_for(
        receipts[at],
        sale,
        sales[..at],
        episode,
        earned,
        holdings_of(purchases, @policy),
      )
    }
  }

  holdings = holdings_of(@purchases_of(reader), @policy)
  var episodes =
    @recut.episodes.map(episode => standing_in(episode, holdings, @policy.grant_at_percent))
  receipts = apply_sales(edit episodes, @sales_of(reader), @recut, holdings)
  refunds = refunds_of(@purchases_of(reader), @recut, @policy)
  Statement { reader, episodes, refunds, sales: if receipts.is_empty() { none } else { receipts } }
}

// The reader's statement, without the episodes that are locked and on sale at the map's prices.
pub fn Conversion.brief_statement(self, reader: ReaderId) -> Statement {
  var brief = @statement(reader)
  brief.episodes.retain(standing => not standing.goes_without_saying())
  brief
}

// Whether the reader may read one of the map's passages in the new edition, without paying more.
pub fn Statement.can_read(self, passage: Passage, moment: Moment) -> Bool {
  @episodes.any(standing => standing.can_read(passage, moment))
}
