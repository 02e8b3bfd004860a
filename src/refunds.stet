// Which purchases are refunded for withdrawn text.

import ./coins { Payment, Share, refund_for }
import ./editions { Recut }
import ./policy { Policy }
import ./purchases { Purchase, PurchaseId }

must only panic explicitly

// `withdrawn` is the share of the old episode that's gone. `coins` may have rounded down to none.
pub data Refund { purchase: PurchaseId, withdrawn: Share, coins: Payment }

// Each purchase is refunded by itself, since each was paid for, even if two are of one episode.
pub fn refund_of(purchase: Purchase, recut: Recut, policy: Policy) -> Refund? {
  require recut.withdrawn_shares.has(purchase.episode)

  spec share = recut.withdrawn_shares[purchase.episode]
  spec has_ended = purchase.tenure is :rented_until(end) and end <= policy.effective_at

  claim (result is none) == (share.part == 0 or has_ended)
  claim if result is some(refund) {
    refund.purchase == purchase.id
      and refund.withdrawn == share
      and refund.coins == refund_for(purchase.spent, share, policy.refund_rounding)
  }

  withdrawn = recut.withdrawn_shares[purchase.episode]
  if withdrawn.part == 0 or not purchase.tenure.lasts_past(policy.effective_at) { return none }
  coins = refund_for(purchase.spent, withdrawn, policy.refund_rounding)
  Refund { purchase: purchase.id, withdrawn, coins }
}
