const border = Bed { name: "Border", light: :shade, soil: :clay, blooming: [:june, :may, :may] }

fn flowering(months: [Month]) -> Plant {
  Plant { name: "A plant", lights: [:part_shade, :shade], soils: [:clay, :loam], months }
}

test "a plant has to suit both the light and the soil" {
  plant = flowering([:march])
  expect suits(plant, border)
  expect not suits(plant, Bed { ..border, light: :sun })
  expect not suits(plant, Bed { ..border, soil: :chalk })
}

test "a month is bare unless the bed or an accepted plant flowers in it" {
  accepted = [flowering([:december, :january, :february]), flowering([:june, :july, :august])]
  expect bare_months(border, accepted) == [:march, :april, :september, :october, :november]
  expect bare_months(Bed { name: "New" }, []) == Month.all
  expect bare_months(border, [flowering(Month.all)]).is_empty()
}

test "a month that's listed twice earns credit once" {
  plant = flowering([:july, :june, :july, :april])
  expect months_filled(plant, bare_months(border, [])) == [:april, :july]
}
