const winter = Want { light: :part_shade, soil: :clay, months: [:november, :december, :january] }

const mahonia = Plant {
  name: "Mahonia",
  lights: [:part_shade, :shade],
  soils: [:clay, :loam],
  months: [:november, :december, :january, :february],
}

expect months_met(mahonia, winter) == [:january, :november, :december]
expect months_met(Plant { ..mahonia, months: [:december, :december] }, winter) == [:december]
expect months_met(Plant { ..mahonia, months: [:february] }, winter).is_empty()
expect months_met(Plant { ..mahonia, lights: [:shade] }, winter).is_empty()
expect months_met(Plant { ..mahonia, soils: [:loam] }, winter).is_empty()
