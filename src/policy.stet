// The publisher's choices for one recut. Each default is the one that gives away the least.

import json { Json }
import ./coins { Rounding }

pub data Policy is Json {
  // When the new edition replaces the old. A rental that ends at or before this counts for nothing.
  effective_at: Moment,

  // A reader who owns at least this much of a new episode is granted all of it.
  grant_at_percent: Percent = 100,
  rentals: Rentals = :keep,
  refund_rounding: Rounding = :down,
}

// A publisher who chooses nothing gives away no text, and no fraction of a coin.
claim every moment: Moment {
  spec plain = Policy { effective_at: moment }
  plain.grant_at_percent == 100 and plain.rentals is :keep and plain.refund_rounding is :down
}

// This can't be 0, which would grant every episode to everyone.
pub type Percent = Int where 1 <= it <= 100

// Whether a running rental of an old episode keeps its end, or becomes ownership.
pub type Rentals = keep | upgrade
