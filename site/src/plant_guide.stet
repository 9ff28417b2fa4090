// Plants that gardeners often have spare, as they grow in a mild northern climate. A giver starts
// from one of these, and corrects it to suit their own.
import text_search
import ../../share/garden { Color, Light, Plant, Shape, Soil }
import ../../share/months { Month }
import ../../share/wants { Want, months_met }

pub fn search(typed: Str) -> List<Plant> {
  guide.filter(plant => text_search.contains(plant.name, typed.trim()))
}

pub fn named(name: Str) -> Plant? { guide.first_where(plant => plant.name == name) }

// The three that flower in most of the wanted months.
pub fn best_for(want: Want) -> List<Plant> {
  var fitting = guide.filter(plant => not months_met(plant, want).is_empty())
  fitting.sort_by(plant => (-months_met(plant, want).size, plant.name.lower_ascii()))
  fitting.truncate(3)
  fitting
}

const any_soil: List<Soil> = [:clay, :loam, :sand, :chalk]
const not_clay: List<Soil> = [:loam, :sand, :chalk]
const not_sand: List<Soil> = [:clay, :loam, :chalk]
const not_chalk: List<Soil> = [:clay, :loam, :sand]

const guide: List<Plant> = [
  entry("Allium", [:sun], not_clay, :may, :june, :purple, :cluster),
  entry("Aster", [:sun, :part_shade], any_soil, :august, :october, :purple, :daisy),
  entry("Astilbe", [:part_shade, :shade], [:clay, :loam], :june, :august, :pink, :spike),
  entry("Astrantia", [:sun, :part_shade], not_sand, :june, :august, :pink, :cluster),
  entry("Bergenia", Light.all, any_soil, :march, :april, :pink, :cluster),
  entry("Black-eyed Susan", [:sun, :part_shade], not_sand, :august, :october, :yellow, :daisy),
  entry("Bleeding heart", [:part_shade, :shade], not_sand, :april, :june, :pink, :bell),
  entry("Bluebell", [:part_shade, :shade], any_soil, :april, :may, :blue, :bell),
  entry("Catmint", [:sun, :part_shade], not_clay, :may, :september, :blue, :spike),
  entry("Christmas rose", [:part_shade, :shade], not_sand, :december, :february, :white, :cup),
  entry("Chrysanthemum", [:sun], not_chalk, :september, :november, :orange, :daisy),
  entry("Columbine", [:sun, :part_shade], any_soil, :may, :june, :blue, :bell),
  entry("Coneflower", [:sun], not_clay, :july, :september, :pink, :daisy),
  entry("Cranesbill", [:sun, :part_shade], any_soil, :june, :september, :blue, :cup),
  entry("Crocosmia", [:sun, :part_shade], any_soil, :july, :september, :red, :spike),
  entry("Crocus", [:sun], not_clay, :february, :march, :purple, :cup),
  entry("Daffodil", [:sun, :part_shade], any_soil, :march, :april, :yellow, :cup),
  entry("Dahlia", [:sun], not_chalk, :july, :october, :red, :daisy),
  entry("Daylily", [:sun, :part_shade], not_sand, :june, :august, :orange, :cup),
  entry("Foxglove", [:part_shade, :shade], any_soil, :june, :july, :pink, :spike),
  entry("Ivy-leaved cyclamen", [:part_shade, :shade], not_clay, :september, :november, :pink, :cup),
  entry("Japanese anemone", [:sun, :part_shade], any_soil, :august, :october, :white, :daisy),
  entry("Lady's mantle", Light.all, any_soil, :june, :august, :green, :cluster),
  entry("Lavender", [:sun], not_clay, :june, :august, :purple, :spike),
  entry("Lenten rose", [:part_shade, :shade], not_sand, :february, :april, :purple, :cup),
  entry("Lungwort", [:part_shade, :shade], not_sand, :march, :may, :blue, :bell),
  entry("Mahonia", [:part_shade, :shade], any_soil, :november, :february, :yellow, :spike),
  entry("Nerine", [:sun], not_clay, :september, :november, :pink, :cluster),
  entry("Peony", [:sun], not_sand, :may, :june, :pink, :cup),
  entry("Primrose", [:sun, :part_shade], not_chalk, :february, :may, :yellow, :daisy),
  entry("Salvia", [:sun], not_clay, :june, :september, :purple, :spike),
  entry("Snowdrop", [:part_shade, :shade], any_soil, :january, :february, :white, :bell),
  entry("Stonecrop", [:sun], not_clay, :august, :october, :red, :cluster),
  entry("Verbena", [:sun], any_soil, :july, :october, :purple, :cluster),
  entry("Winter aconite", [:sun, :part_shade], not_sand, :january, :february, :yellow, :cup),
  entry("Winter heath", [:sun, :part_shade], not_clay, :december, :april, :pink, :spike),
  entry("Winter iris", [:sun], not_clay, :november, :march, :blue, :cup),
  entry("Winter jasmine", [:sun, :part_shade], any_soil, :december, :march, :yellow, :daisy),
]

fn entry(
  name: Str,
  lights: [Light],
  soils: [Soil],
  first: Month,
  last: Month,
  color: Color,
  shape: Shape,
) -> Plant {
  season = Month.all.filter(month => months_from(first, month) <= months_from(first, last))
  Plant { name, lights, soils, months: season, color, shape }
}

fn months_from(first: Month, later: Month) -> Int { (Int(later) - Int(first)).floor_mod(12) }
