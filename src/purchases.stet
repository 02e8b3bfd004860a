// Purchase records, and what a reader holds because of them.

import json { Json }
import ./coins { Payment }
import ./editions { OldId }
import ./policy { Policy }

must only panic explicitly

pub type PurchaseId = distinct Text
pub type ReaderId = distinct Text

// A reader bought or rented one episode of the old edition. `tenure` has no default, so that a
// rental can't pass for ownership because a field was left out.
pub data Purchase is Json {
  id: PurchaseId,
  reader: ReaderId,
  episode: OldId,
  tenure: Tenure,
  spent: Payment,
}

pub type Tenure = owned | rented_until(Moment)

// Whether it's still running at that moment. Use this to ask what can be read, or what counts at
// the recut. A rental has ended at the very moment of its end.
pub fn Tenure.lasts_past(self, moment: Moment) -> Bool {
  match self {
    :owned => true
    :rented_until(end) => moment < end
  }
}

// Whether it ends no sooner than that moment. Use this to compare it with another rental's end, and
// not to ask what can be read, since it's true of a rental that has just ended.
pub fn Tenure.lasts_until(self, moment: Moment) -> Bool {
  match self {
    :owned => true
    :rented_until(end) => moment <= end
  }
}

// Whether these purchases make their reader the owner of an old episode.
pub spec fn owns(purchases: [Purchase], policy: Policy, episode: OldId) -> Bool {
  (any purchase in purchases { purchase.episode == episode and purchase.tenure is :owned })
    or (policy.rentals is :upgrade and rents(purchases, episode, policy.effective_at))
}

// Whether one of these purchases is a rental of an old episode that hasn't ended at that moment.
pub spec fn rents(purchases: [Purchase], episode: OldId, moment: Moment) -> Bool {
  any purchase in purchases {
    purchase.episode == episode and purchase.tenure is :rented_until(end) and moment < end
  }
}

// The best tenure that a reader has of each old episode, once the policy is applied.
pub type Holdings = Map<OldId, Tenure>

pub spec fn are_holdings_of(holdings: Holdings, purchases: [Purchase], policy: Policy) -> Bool {
  (every episode: OldId {
    (holdings.get(episode) is some(:owned)) == owns(purchases, policy, episode)
  })
    and (every _, tenure in holdings {
      if tenure is :rented_until(end) { end > policy.effective_at }
    })
    and every episode: OldId, moment: Moment {
      if moment >= policy.effective_at and not owns(purchases, policy, episode) {
        (holdings.get(episode) is some(:rented_until(end)) and moment < end)
          == rents(purchases, episode, moment)
      }
    }
}

spec fn are_on_record(holdings: Holdings, purchases: [Purchase]) -> Bool {
  every episode, tenure in holdings {
    any purchase in purchases { purchase.episode == episode and purchase.tenure == tenure }
  }
}

// The purchases are one reader's, in any order.
pub fn holdings_of(purchases: [Purchase], policy: Policy) -> Holdings {
  claim are_holdings_of(result, purchases, policy)
  claim if policy.rentals is :keep { are_on_record(result, purchases) }

  var holdings = Holdings()
  for at, purchase in purchases {
    invariant are_holdings_of(holdings, purchases[..at], policy)

    if not purchase.tenure.lasts_past(policy.effective_at) { continue }
    tenure: Tenure = if policy.rentals is :upgrade { :owned } else { purchase.tenure }
    holdings[purchase.episode] = longer(tenure, holdings.get(purchase.episode) else tenure)
  }

  holdings
}

fn longer(first: Tenure, second: Tenure) -> Tenure {
  match (first, second) {
    (:rented_until(first_end), :rented_until(second_end)) =>
      :rented_until(max(first_end, second_end))
    (:owned, _) | (_, :owned) => :owned
  }
}
