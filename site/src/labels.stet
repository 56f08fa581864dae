// Where the dial's words and figures go, so that the runs' labels don't cover the rings' figures.
import ./figures { trimmed }
import ./layout { point_at }
import ./plot { Scale }
import ./vector { Vector }

// These allow for the larger type that a phone gets, and for a wider font than the usual one.
const line_height = 22.0
const label_width = 74.0
const digit_width = 11.0

// A label that has to move tries these turns about its point, in degrees, and then further out.
const turns = [0.0, -30.0, 30.0, -60.0, 60.0, -90.0, 90.0, -120.0, 120.0, -150.0, 150.0, 180.0]
const reaches = [1.0, 1.5, 2.0, 2.5]

pub data RingFigure { key ring: Int, text: Text, center: Vector }

// The room that one line of text takes up.
data Patch { center: Vector, width: F64 }

pub fn ring_figures(scale: Scale) -> List<RingFigure> {
  List.filled_by(scale.rings, inner_rings => {
    ring = inner_rings + 1
    size = scale.step * F64(ring)
    center = point_at(scale.length(size) - 9.0, 345.0)
    RingFigure { ring, text: trimmed(size.to_fixed(4)), center }
  })
}

// Where the labels go for the first run and the trial run, which are plotted at these points.
pub fn run_labels(first: Vector?, second: Vector?, scale: Scale) -> (Vector?, Vector?) {
  figures = ring_figures(scale).map(it => figure_patch(it))
  marks = [first, second].filter_map(it => it).map(center => Patch { center, width: 10.0 })

  // The two runs have their labels on the sides that face away from each other.
  turn = if first is some(a) and second is some(b) and a.x * b.y < a.y * b.x { -90.0 } else { 90.0 }
  usual_second = second.map(point => beside(point, turn, 1.0))
  first_label = first.map(point => clear_place(point, -turn, figures, marks, usual_second))
  (first_label, second.map(point => clear_place(point, turn, figures, marks, first_label)))
}

// A label is usually a quarter turn from its point, to be clear of an arrow from the shaft. If it
// would cover a figure there, it goes where it's also clear of the marks and the other label.
fn clear_place(
  point: Vector,
  turn: F64,
  figures: [Patch],
  marks: [Patch],
  other: Vector?,
) -> Vector {
  usual = beside(point, turn, 1.0)
  if not covers(usual, figures) { return usual }

  others = marks + [other].filter_map(it => it.map(center => Patch { center, width: label_width }))
  places = reaches.flat_map(reach => turns.map(more => beside(point, turn + more, reach)))
  places.min_by(place => (covers(place, figures), covers(place, others)))
    else panic("there are no places to try")
}

// `turn` is in degrees, clockwise from the way that the point lies from the shaft.
fn beside(point: Vector, turn: F64, reach: F64) -> Vector {
  aside = Vector.polar(reach, point.degrees() + turn)
  label = point.plus(Vector { x: aside.x * 46.0, y: aside.y * 22.0 })
  if point.size() > layout.plot_radius + 1.0 { return label }

  // Near the rim it's drawn inward, or it would be cut off.
  label.scaled(min(1.0, 152.0 / label.size()))
}

fn figure_patch(figure: RingFigure) -> Patch {
  Patch { center: figure.center, width: digit_width * F64(figure.text.size) }
}

fn covers(label: Vector, patches: [Patch]) -> Bool {
  patches.any(patch => {
    gap = label.minus(patch.center)
    gap.x.abs() < (label_width + patch.width) / 2.0 and gap.y.abs() < line_height
  })
}
