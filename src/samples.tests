// The bed and the plants that the tests use. Each plant's comment says what it does for the border.
import calls { ExportCall, Seen }
import server/scenarios { TestClient, move_clock }
import ../share/garden { Bed, Plant, Quantity, Soil }
import ../share/months { Month }
import ../share/status { Status }
import ../share/wants { Wish }
import ./offers { Details }
import ./requests
import ./beds
import ./wanted

// It's bare from September to April.
pub const border = Bed {
  name: "Border",
  light: :sun,
  soil: :clay,
  blooming: [:may, :june, :july, :august],
}

fn suited(name: Str, months: [Month]) -> Plant {
  Plant { name, lights: [:sun, :part_shade], soils: [:clay, :loam], months }
}

pub const hellebore = suited("Hellebore", [:january, :february, :march, :april])  // fills 4
pub const primrose = suited("Primrose", [:february, :march, :april, :may])        // fills 3
pub const aster = suited("Aster", [:june, :july, :august, :september, :october])  // fills 2
pub const daylily = suited("Daylily", [:june, :july])                             // fills none

// Each of these would fill every month, but one needs other light, and the other needs other soil.
pub const cyclamen = Plant { ..suited("Cyclamen", Month.all), lights: [:shade] }
pub const heather = Plant { ..suited("Heather", Month.all), soils: [:sand] }

// Returns the offer's id.
pub fn offered(giver: TestClient, plant: Plant, quantity: Quantity = 1) -> Text {
  giver.send(Server.offers.add(Details { plant, quantity }))
}

pub fn asking(
  bed_id: Str,
  offer_id: Str,
  plant: Plant,
  quantity: Quantity = 1,
) -> ExportCall<Text> {
  Server.requests.ask(bed_id, offer_id, Seen.of(plant), quantity)
}

// Asks for a plant for a new border, and returns the request's id.
pub fn requested(asker: TestClient, offer_id: Str, plant: Plant, quantity: Quantity = 1) -> Text {
  asker.send(asking(asker.send(Server.beds.add(border)), offer_id, plant, quantity))
}

// Does that `count` times, starting tomorrow, at 100 a day.
pub fn requested_over_days(
  asker: TestClient,
  offer_id: Str,
  plant: Plant,
  count: Size,
) -> List<Text> {
  List.filled_by(count, at => {
    if at % 100 == 0 { move_clock(24h) }
    requested(asker, offer_id, plant)
  })
}

pub fn moving(id: Str, from: Status, to: Status) -> ExportCall<()> {
  Server.requests.move(id, Seen.of(from), to)
}

// It's bare from September to February.
pub const back_door = Bed {
  name: "Back door",
  light: :part_shade,
  soil: :clay,
  blooming: [:march, :april, :may, :june, :july, :august],
}

pub const midwinter = Wish { months: [:january, :november, :december] }

// Posts a notice for a new bed, and returns the ids of the bed and the notice.
pub fn posted(poster: TestClient, wish: Wish = midwinter, bed: Bed = back_door) -> (Text, Text) {
  bed_id = poster.send(Server.beds.add(bed))
  (bed_id, poster.send(Server.wanted.post(bed_id, wish)))
}

fn shady(name: Str, soils: [Soil], months: [Month]) -> Plant {
  Plant { name, lights: [:part_shade, :shade], soils, months }
}

// These flower and grow as the app's guide says.
pub const mahonia = shady("Mahonia", Soil.all, [:january, :february, :november, :december])
pub const foxglove = shady("Foxglove", Soil.all, [:june, :july])
pub const snowdrop = shady("Snowdrop", Soil.all, [:january, :february])

pub const christmas_rose =
  shady("Christmas rose", [:clay, :loam, :chalk], [:january, :february, :december])

pub const lenten_rose = shady("Lenten rose", [:clay, :loam, :chalk], [:february, :march, :april])
pub const autumn_aster = Plant { ..aster, soils: Soil.all, months: [:august, :september, :october] }

pub const winter_heath = Plant {
  name: "Winter heath",
  lights: [:sun, :part_shade],
  soils: [:loam, :sand, :chalk],
  months: [:january, :february, :march, :april, :december],
}
