// What a wanted notice asks for, and what a plant would do for it.
import ./garden { Light, Plant, Soil }
import ./months { Month }

pub type WantedMonths = List<Month> where 1 <= it.size <= 12, "Choose at least one month."
pub type WantedNote = Text where it.char_count() <= 200, "Keep it to 200 characters."

// What a notice's poster fills in.
pub data Wish { months: WantedMonths, note: WantedNote = "" }

// All that a notice tells of its bed.
pub data Want { light: Light, soil: Soil, months: WantedMonths }

// The wanted months in which a plant flowers, or none of them if it doesn't suit.
pub fn months_met(plant: Plant, want: Want) -> List<Month> {
  claim every month: Month {
    result.has(month)
      == (plant.lights.has(want.light)
        and plant.soils.has(want.soil)
        and want.months.has(month)
        and plant.months.has(month))
  }

  if not (plant.lights.has(want.light) and plant.soils.has(want.soil)) { return [] }
  Month.all.filter(month => want.months.has(month) and plant.months.has(month))
}
