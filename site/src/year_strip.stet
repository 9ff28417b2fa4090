// A bed's year, drawn as twelve patches of ground that are either in flower or bare.
import locale
import ../../share/credit
import ../../share/garden { Bed, Color, Plant, Shape }
import ../../share/months { Month }
import ./flowers { Flower }

// The plants in `preview` are drawn faintly in the bare months that they would fill.
pub view YearStrip(bed: Bed, accepted: [Plant], preview: [Plant] = []) {
  var today = locale.local_date(Clock.now())
  live bare = credit.bare_months(bed, accepted)

  <ol class="year-strip" aria-label="The year in {bed.name}">
    for month in Month.all {
      plants = accepted.filter(plant => plant.months.has(month))
      tried = preview.filter(plant => @bare.has(month) and plant.months.has(month))
      caption = "{month.title}: {what_flowers(bed.blooming.has(month), plants)}"
      <li
        class={if @bare.has(month) { "bare" } else { "in-flower" }}
        class.preview={not tried.is_empty()}
        aria-label={caption}
        aria-current={if @today?.month == Int(month) + 1 { "date" }}
        data-tip={caption}
      >
        <svg viewBox="0 0 60 112" aria-hidden="true">
          if not plants.is_empty() {
            <Clump looks={plants.map(plant => (plant.color, plant.shape))}/>
            <path class="plant-label" d="M44 112V100H39V91H55V100H50V112Z"/>
          } else if bed.blooming.has(month) {
            <Clump looks={[seasonal_look(month)]}/>
          } else if not tried.is_empty() {
            <Clump looks={tried.map(plant => (plant.color, plant.shape))}/>
          } else {
            <path
              class="clods"
              d="M10 112a6 4 0 0 1 12 0M25 112a3 2 0 0 1 6 0M41 112a4 3 0 0 1 8 0"
            />
          }
        </svg>
        <span>{month.short}</span>
      </li>
    }
  </ol>
}

fn what_flowers(was_blooming: Bool, plants: [Plant]) -> Text {
  var names = plants.map(plant => Text(plant.name))
  if was_blooming { names.insert(0, "already in bloom") }
  if names.is_empty() { "bare" } else { names.join(", ") }
}

// A member doesn't say what already grows in a bed, so it's drawn as flowers of the season.
table seasonal_look(month: Month) -> (Color, Shape) {
  :december or :january or :february => (:white, :bell)
  :march or :april                   => (:yellow, :cup)
  :may or :june                      => (:pink, :cluster)
  :july or :august                   => (:purple, :spike)
  else                               => (:orange, :daisy)
}

data Stem { x: Int, height: Int, lean: Int }

const stems = [
  Stem { x: 30, height: 90, lean: 1 },
  Stem { x: 21, height: 62, lean: -6 },
  Stem { x: 39, height: 50, lean: 6 },
]

// Three flowers, which take turns with the looks.
view Clump(looks: [(Color, Shape)]) {
  if looks.is_empty() { return }
  for i, stem in stems key i {
    (color, shape) = looks[i % looks.size]
    <g transform="translate({stem.x} 112)">
      <Flower color={color} shape={shape} height={stem.height} lean={stem.lean}/>
    </g>
  }
}

// The strip in words.
pub view YearSummary(bed: Bed, accepted: [Plant]) {
  live bare = credit.bare_months(bed, accepted)

  <div class="year-summary">
    <p><strong>"{12 - @bare.size}"</strong> " of 12 months in flower"</p>
    <p class="muted">
      match @bare.size {
        0 => "No bare months!"
        12 => "Bare all year"
        else => "Bare in {months.describe(@bare)}"
      }
    </p>
  </div>
}
