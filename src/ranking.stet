// Puts offers in order for one bed.
import ../share/credit { bare_months, months_filled, suits }
import ../share/garden { Bed, Plant }
import ../share/months { Month }
import ./offers { Listing }

// An offer, and the bare months that it earns credit for.
pub data Ranked { offer: Listing, fills: List<Month> }

// Offers that fill as many months stay in the order that they were given in.
pub fn rank(bed: Bed, accepted: [Plant], offers: [Listing]) -> List<Ranked> {
  // It has each offer that suits the bed, once, and no other.
  claim is_permutation(
    result.map(row => row.offer),
    offers.filter(offer => suits(offer.plant, bed)),
  )
  claim every row in result {
    row.fills == months_filled(row.offer.plant, bare_months(bed, accepted))
  }

  claim every i in 1..result.size { result[i - 1].fills.size >= result[i].fills.size }

  bare = bare_months(bed, accepted)
  offers
    .filter(offer => suits(offer.plant, bed))
    .map(offer => Ranked { offer, fills: months_filled(offer.plant, bare) })
    .sorted_by(row => -row.fills.size)
}
