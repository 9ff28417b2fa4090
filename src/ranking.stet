// Puts offers in order for one bed.
import ../share/credit { bare_months, months_filled, suits }
import ../share/garden { Bed, Plant }
import ../share/months { Month }
import ./offers { Listing }

// An offer, and the bare months that it earns credit for.
pub data Ranked { offer: Listing, fills: List<Month> }

// A new id sorts after the earlier ones.
pub spec fn is_oldest_first(offers: [Listing]) -> Bool {
  every j in 0..offers.size {
    every i in 0..j { offers[i].id < offers[j].id }
  }
}

// More months come first, and then the older offer. So none comes twice.
pub spec fn is_in_order(rows: [Ranked]) -> Bool {
  every j in 0..rows.size {
    every i in 0..j {
      rows[i].fills.size > rows[j].fills.size
        or (rows[i].fills.size == rows[j].fills.size and rows[i].offer.id < rows[j].offer.id)
    }
  }
}

// Offers that fill as many months stay in the order that they were given in.
pub fn rank(bed: Bed, accepted: [Plant], offers: [Listing]) -> List<Ranked> {
  // It has each offer that suits the bed, once, and no other.
  claim is_permutation(
    result.map(row => row.offer),
    offers.filter(offer => suits(offer.plant, bed)),
  )
  claim every row in result {
    row.fills == months_filled(row.offer.plant, bare_months(bed, accepted))
  }

  claim every i in 1..result.size { result[i - 1].fills.size >= result[i].fills.size }
  claim if is_oldest_first(offers) { is_in_order(result) }

  // These follow from the first, in the form that a caller's proof needs.
  claim every row in result { offers.has(row.offer) and suits(row.offer.plant, bed) }
  claim every offer in offers {
    if suits(offer.plant, bed) {
      any row in result { row.offer == offer }
    }
  }

  bare = bare_months(bed, accepted)
  suited = offers.filter(offer => suits(offer.plant, bed))
  prove if is_oldest_first(offers) { is_oldest_first(suited) }
  rows = suited.map(offer => Ranked { offer, fills: months_filled(offer.plant, bare) })
  prove if is_oldest_first(offers) {
    every j in 0..rows.size {
      every i in 0..j { rows[i].offer.id < rows[j].offer.id }
    }
  }

  rows.sorted_by(row => -row.fills.size)
}
