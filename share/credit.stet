// What a plant would do for a bed. The strip and the ranking both go by these.
import ./garden { Bed, Plant }
import ./months { Month }

pub fn suits(plant: Plant, bed: Bed) -> Bool {
  claim result
    == ((any light in plant.lights { light == bed.light })
      and (any soil in plant.soils { soil == bed.soil }))

  plant.lights.has(bed.light) and plant.soils.has(bed.soil)
}

// The months in which neither the bed nor its accepted plants flower, from January on.
pub fn bare_months(bed: Bed, accepted: [Plant]) -> List<Month> {
  claim every month: Month {
    result.has(month)
      == (not bed.blooming.has(month) and every plant in accepted { not plant.months.has(month) })
  }

  Month.all.filter(
    month => not bed.blooming.has(month) and not accepted.any(plant => plant.months.has(month))
  )
}

// The months that a plant earns credit for, each of them once.
pub fn months_filled(plant: Plant, bare: [Month]) -> List<Month> {
  claim every month: Month {
    result.has(month) == (bare.has(month) and plant.months.has(month))
  }

  claim result.size == Month.all.count(month => bare.has(month) and plant.months.has(month))

  Month.all.filter(month => bare.has(month) and plant.months.has(month))
}

// Nobody is told that a plant would add anything to a bed that already has it.
pub proof fn accepted_plant_earns_nothing(bed: Bed, accepted: [Plant], month: Month) {
  claim every plant in accepted {
    not months_filled(plant, bare_months(bed, accepted)).has(month)
  }
}
