// Carries readers' purchases into a serial whose episodes have been split, merged or withdrawn.
// This is what other projects import. Begin with Conversion, in src/conversion.stet.

pub module

import ./src/coins
import ./src/conversion
import ./src/editions
import ./src/policy
import ./src/purchases
import ./src/refunds
import ./src/sales
import ./src/standings

pub type Conversion = conversion.Conversion

// The map from old passages to new episodes.
pub type PassageMap = editions.PassageMap
pub type Passage = editions.Passage
pub type Fate = editions.Fate
pub type Listing = editions.Listing
pub type OldId = editions.OldId
pub type NewId = editions.NewId
pub type PassageId = editions.PassageId
pub type Recut = editions.Recut
pub type Episode = editions.Episode
pub type MapError = editions.MapError

// The conversion policy.
pub type Policy = policy.Policy
pub type Percent = policy.Percent
pub type Rentals = policy.Rentals
pub type Rounding = coins.Rounding

// Purchase records.
pub type Purchase = purchases.Purchase
pub type PurchaseId = purchases.PurchaseId
pub type ReaderId = purchases.ReaderId
pub type Tenure = purchases.Tenure
pub type Payment = coins.Payment
pub type PurchaseError = conversion.PurchaseError

// Sales of the new edition.
pub type Sale = sales.Sale
pub type SaleError = conversion.SaleError

// What a reader gets.
pub type Statement = conversion.Statement
pub type Standing = standings.Standing
pub type Outcome = standings.Outcome
pub type Quote = standings.Quote
pub type Kept = standings.Kept
pub type Refund = refunds.Refund
pub type Receipt = sales.Receipt
pub type Share = coins.Share

// Amounts.
pub type Coins = coins.Coins
pub type Words = coins.Words
pub type Length = editions.Length
