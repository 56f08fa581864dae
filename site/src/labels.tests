type Angle = Int where 0 <= it < 360

// A point can be off the dial while that's zoomed in.
type Radius = Int where 0 <= it <= 230

// These give from two rings to five, with figures of one character to six.
const vibrations = [0.003, 0.024, 1.4, 5.0, 17.0, 110.0, 99_999.0]

fn expect_clear_labels(first: Vector?, second: Vector?, scale: Scale) {
  figures = ring_figures(scale).map(it => figure_patch(it))
  (first_label, second_label) = run_labels(first, second, scale)
  for (run, place) in [(first, first_label), (second, second_label)] {
    expect (place is none) == (run is none)
    (some(point), some(label)) = (run, place) else continue
    expect not covers(label, figures) and label.minus(point).size() < 120.0
    expect point.size() > layout.plot_radius or label.size() < 152.01
  }
}

test "wherever one run is, its label is near it and covers no figure" {
  scale = Scale(vibrations[each(0..vibrations.size)])
  for radius in 0..=230 by 5 {
    for degrees in 0..360 by 3 {
      point = point_at(F64(radius), F64(degrees))
      expect_clear_labels(point, none, scale)
      expect_clear_labels(none, point, scale)
    }
  }
}

test "wherever two runs are, neither label covers a figure" (
  first: (Radius, Angle),
  second: (Radius, Angle),
) {
  for vibration in vibrations {
    expect_clear_labels(
      point_at(F64(first.0), F64(first.1)),
      point_at(F64(second.0), F64(second.1)),
      Scale(vibration),
    )
  }
}

test "two labels that are moved don't land on each other" {
  for radius in 20..=180 by 10 {
    (some(first), some(second)) = run_labels(
      point_at(F64(radius), 350.0),
      point_at(F64(radius), 340.0),
      Scale(5.0),
    ) else panic("a run has no label")
    expect not covers(first, [Patch { center: second, width: label_width }])
  }
}

test "a label that covers no figure stays beside its point" {
  (first, second) = run_labels(point_at(100.0, 90.0), point_at(100.0, 180.0), Scale(5.0))
  expect first is some(a) and a.minus(Vector { x: 100.0, y: -22.0 }).size() < 0.01
  expect second is some(b) and b.minus(Vector { x: -46.0, y: 100.0 }).size() < 0.01
}
