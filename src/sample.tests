// The records that the tests share, and short views of a statement.
import ./coins { Coins, Payment }
import ./conversion { Statement }
import ./editions { Fate, Length, Listing, NewId, OldId, Passage, PassageId, PassageMap }
import ./example
import ./policy { Policy }
import ./purchases { Purchase, PurchaseId, ReaderId, Tenure }
import ./sales { Sale }

pub fn passage(id: PassageId, words: Length, from: OldId, fate: Fate) -> Passage {
  Passage { id, words, from, fate }
}

// The example's map, which example.tests draws, and two more episodes. Old episode 4 is wholly
// withdrawn, and new episode D is all new.
pub fn serial() -> PassageMap {
  var map = example.map()
  map.passages.push(passage("song", 500, "4", :withdrawn))
  map.episodes.push(Listing { id: "D", price: 9, added_words: 900 })
  map
}

pub fn day(number: u8) -> Moment { Moment.epoch() + 24h * number }

// The recut is on day 10.
pub fn plain_policy() -> Policy { Policy { effective_at: day(10) } }

pub fn purchase(
  id: PurchaseId,
  episode: OldId,
  tenure: Tenure,
  paid: Coins = 8,
  promotional: Coins = 4,
  reader: ReaderId = "ann",
) -> Purchase {
  Purchase { id, reader, episode, tenure, spent: Payment { paid, promotional } }
}

pub fn sale(
  id: PurchaseId,
  reader: ReaderId,
  new_episode: NewId,
  tenure: Tenure,
  paid: Coins = 10,
  promotional: Coins = 0,
  list_price: Coins? = none,
) -> Sale {
  Sale { id, reader, new_episode, tenure, spent: Payment { paid, promotional }, list_price }
}

// The serial's passages that a statement opens at that moment.
pub fn readable(statement: Statement, moment: Moment) -> List<PassageId> {
  serial().passages
    .filter(passage => statement.can_read(passage, moment))
    .map(passage => passage.id)
}

// For each sale, what's due and the paid and promotional coins that were overpaid.
pub fn charges(statement: Statement) -> List<(Int, Int, Int)> {
  (statement.sales else []).map(
    receipt => (Int(receipt.due), Int(receipt.overpaid.paid), Int(receipt.overpaid.promotional))
  )
}
