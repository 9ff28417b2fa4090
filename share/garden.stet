// How members describe their beds and plants. A form shows the message that follows each `where`.
import ./months { Month, Months }

pub table Light | title: Str   | hint: Str {
  sun           | "Full sun"   | "Six hours or more"
  part_shade    | "Part shade" | "Three to six hours"
  shade         | "Shade"      | "Under three hours"
}

pub table Soil | title: Str | hint: Str {
  clay         | "Clay"     | "Heavy, sticky"
  loam         | "Loam"     | "Dark, crumbly"
  sand         | "Sand"     | "Light, dry"
  chalk        | "Chalk"    | "Pale, stony"
}

pub type Name = Text
  where not it.is_blank() and it.char_count() <= 60, "Enter a name of up to 60 characters."

pub type Message = Text
  where not it.is_blank() and it.char_count() <= 1_000, "Write a message of up to 1,000 characters."

pub type Note = Text where it.char_count() <= 1_000, "Keep it to 1,000 characters."
pub type Quantity = Int where 1 <= it <= 999, "Choose a number from 1 to 999."

// `blooming` is what flowers there without any plant from the exchange.
pub data Bed { name: Name, light: Light = :sun, soil: Soil = :loam, blooming: Months = [] }

// These two only decide how a plant is drawn.
pub type Color = white | yellow | orange | red | pink | purple | blue | green
pub type Shape = daisy | cup | bell | spike | cluster

pub type Lights = List<Light>
  where 1 <= it.size <= 3, "Choose each kind of light that it tolerates."

pub type Soils = List<Soil> where 1 <= it.size <= 4, "Choose each soil that it tolerates."
pub type Season = List<Month> where 1 <= it.size <= 12, "Choose the months when it flowers."

pub data Plant {
  name: Name,
  lights: Lights,
  soils: Soils,
  months: Season,
  color: Color = :pink,
  shape: Shape = :daisy,
}
