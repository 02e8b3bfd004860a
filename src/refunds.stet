// Which purchases are refunded for withdrawn text.

import ./coins { Kind, Payment, Share, coins_in }
import ./editions { Recut }
import ./losses { Loss, are_rounded_once, is_fair, refund_each }
import ./policy { Policy }
import ./purchases { Purchase, PurchaseId }

must only panic explicitly

// `withdrawn` is the share of the old episode that's gone. A refund may be of zero coins.
pub data Refund { purchase: PurchaseId, withdrawn: Share, coins: Payment }

// The map has every recorded purchase's episode. Any other is taken to have lost nothing.
pub spec fn share_lost(purchase: Purchase, recut: Recut) -> Share {
  recut.withdrawn_shares.get(purchase.episode) else Share { part: 0, whole: 1 }
}

// The purchases that lost text, apart from rentals that had ended.
pub spec fn refundable(purchases: [Purchase], recut: Recut, policy: Policy) -> [Purchase] {
  purchases.filter(
    purchase => share_lost(purchase, recut).part > 0
      and not (purchase.tenure is :rented_until(end) and end <= policy.effective_at)
  )
}

pub spec fn loss_in(kind: Kind, purchase: Purchase, recut: Recut) -> Loss {
  Loss { spent: coins_in(purchase.spent, kind), withdrawn: share_lost(purchase, recut) }
}

pub spec fn losses_in(kind: Kind, purchases: [Purchase], recut: Recut, policy: Policy) -> [Loss] {
  refundable(purchases, recut, policy).map(purchase => loss_in(kind, purchase, recut))
}

pub spec fn amounts_in(kind: Kind, refunds: [Refund]) -> [Int] {
  refunds.map(refund => coins_in(refund.coins, kind))
}

// The purchases are one reader's, in the order recorded. Each is refunded, since each was paid for,
// even if two are of one episode.
pub fn refunds_of(purchases: [Purchase], recut: Recut, policy: Policy) -> List<Refund> {
  proved require every purchase in purchases { recut.withdrawn_shares.has(purchase.episode) }

  spec due = refundable(purchases, recut, policy)

  claim result.size == due.size
  claim every at, refund in result {
    refund.purchase == due[at].id and refund.withdrawn == share_lost(due[at], recut)
  }

  claim every kind: Kind {
    are_rounded_once(
      amounts_in(kind, result),
      losses_in(kind, purchases, recut, policy),
      policy.refund_rounding,
    )
  }

  claim every kind: Kind {
    every at, refund in result {
      is_fair(coins_in(refund.coins, kind), loss_in(kind, due[at], recut))
    }
  }

  var ids = List<PurchaseId>(), paid = List<Loss>(), promotional = List<Loss>()
  for at, purchase in purchases {
    invariant ids == refundable(purchases[..at], recut, policy).map(earlier => earlier.id)
    invariant paid == losses_in(:paid, purchases[..at], recut, policy)
    invariant promotional == losses_in(:promotional, purchases[..at], recut, policy)

    withdrawn = recut.withdrawn_shares[purchase.episode]
    if withdrawn.part == 0 or not purchase.tenure.lasts_past(policy.effective_at) { continue }
    ids.push(purchase.id)
    paid.push(Loss { spent: purchase.spent.paid, withdrawn })
    promotional.push(Loss { spent: purchase.spent.promotional, withdrawn })
  }

  paid_back = refund_each(paid, policy.refund_rounding)
  promotional_back = refund_each(promotional, policy.refund_rounding)
  refunds = List.filled_by(ids.size, at => Refund {
    purchase: ids[at],
    withdrawn: paid[at].withdrawn,
    coins: Payment { paid: paid_back[at], promotional: promotional_back[at] },
  })

  prove amounts_in(:paid, refunds) == paid_back
  prove amounts_in(:promotional, refunds) == promotional_back
  refunds
}
