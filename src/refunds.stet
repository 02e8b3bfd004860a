// Which purchases are refunded for withdrawn text.

import ./coins { Payment, Share }
import ./editions { Recut }
import ./losses { Loss, refund_each }
import ./policy { Policy }
import ./purchases { Purchase, PurchaseId }

must only panic explicitly

// `withdrawn` is the share of the old episode that's gone. `coins` may have rounded down to none.
pub data Refund { purchase: PurchaseId, withdrawn: Share, coins: Payment }

// The purchases are one reader's, in the order recorded. Each is refunded, since each was paid for,
// even if two are of one episode.
pub fn refunds_of(purchases: [Purchase], recut: Recut, policy: Policy) -> List<Refund> {
  proved require every purchase in purchases { recut.withdrawn_shares.has(purchase.episode) }

  var ids = List<PurchaseId>(), paid = List<Loss>(), promotional = List<Loss>()
  for purchase in purchases {
    withdrawn = recut.withdrawn_shares[purchase.episode]
    if withdrawn.part == 0 or not purchase.tenure.lasts_past(policy.effective_at) { continue }
    ids.push(purchase.id)
    paid.push(Loss { spent: purchase.spent.paid, withdrawn })
    promotional.push(Loss { spent: purchase.spent.promotional, withdrawn })
  }

  paid_back = refund_each(paid, policy.refund_rounding)
  promotional_back = refund_each(promotional, policy.refund_rounding)
  List.filled_by(ids.size, at => Refund {
    purchase: ids[at],
    withdrawn: paid[at].withdrawn,
    coins: Payment { paid: paid_back[at], promotional: promotional_back[at] },
  })
}
