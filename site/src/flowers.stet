// Drawings of flowers. Each head is drawn around the origin, and fits in 30 by 36 units.
import ../../share/garden { Color, Shape }

// A flower's head in a circle, to go beside its name.
pub view FlowerIcon(color: Color, shape: Shape) {
  <svg class="flower-icon petal-{color.name}" viewBox="-22 -22 44 44" aria-hidden="true">
    <path class="stem" d="M0 0V22"/>
    <Head shape={shape}/>
  </svg>
}

// A whole flower, whose stem rises from the origin.
pub view Flower(color: Color, shape: Shape, height: Int, lean: Int) {
  <g class="flower petal-{color.name}">
    <path class="stem" d="M0 0Q0 {-height / 2} {lean} {-height}"/>
    <path class="leaf" d="M0 -6Q-14 -9 -15 -25Q-2 -21 0 -6M0 -13Q13 -16 14 -31Q2 -27 0 -13"/>
    <g transform="translate({lean} {-height}) rotate({lean * 2})"><Head shape={shape}/></g>
  </g>
}

view Head(shape: Shape) {
  <g class="petals">
    match shape {
      :daisy => <Daisy/>
      :cup => <Cup/>
      :bell => <Bells/>
      :spike => <Spike/>
      :cluster => <Cluster/>
    }
  </g>
}

view Daisy() {
  for petal in 0..9 {
    <ellipse cy="-8" rx="3.2" ry="6" transform="rotate({petal * 40})"/>
  }
  <circle class="eye" r="4"/>
}

view Cup() {
  <path d="M0 -15Q10 -5 0 8Q-10 -5 0 -15"/>
  <path d="M-10 -12Q-14 8 0 9Q7 -3 -10 -12"/>
  <path d="M10 -12Q14 8 0 9Q-5 -3 10 -12"/>
}

view Bells() {
  <path class="stem" d="M0 1V-8Q0 -17 -5 -16Q-8 -15 -8 -11M0 1Q2 -8 6 -7Q8 -6 8 -3"/>
  for i, spot in [(-8, -12), (8, -4)] key i {
    <path
      transform="translate({spot.0} {spot.1})"
      d="M0 0Q5 0 5 8L7 14L2.5 12L0 15L-2.5 12L-7 14L-5 8Q-5 0 0 0"
    />
  }
}

view Spike() {
  <ellipse cy="-14" rx="2.4" ry="4"/>
  for tier in 0..5 {
    for side in [-1, 1] {
      <ellipse
        rx="2.7"
        ry="{4 + tier / 2}"
        transform="translate({side * (3 + tier / 2)} {tier * 5 - 9}) rotate({side * 50})"
      />
    }
  }
}

view Cluster() {
  for floret in 0..8 { <circle cy="-9" r="4.2" transform="rotate({floret * 45})"/> }
  for floret in 0..3 {
    <circle cy="-3.6" r="3.8" transform="rotate({floret * 120})"/>
  }
}
