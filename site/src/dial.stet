// The dial in the middle of the rotor, with the arrow of the predicted vibration.
import ./bench
import ./figures { whole_degrees }
import ./labels { ring_figures, run_labels }
import ./layout { coordinates, point_at }
import ./piece { tone }
import ./plot { Link, Scale, arrow_path, chain }
import ./reading { in_units }
import ./rotor { Slot }
import ./vector { Vector }

pub view Dial(holes: List<Slot>, is_zoomed: Bool) {
  live first = bench.job.first.reading().map(it => it.vector(bench.job.direction))
  live second = bench.job.second.reading().map(it => it.vector(bench.job.direction))
  live predicted = bench.response.map(it => it.predict(holes))
  live links: List<Link> = bench.response.map(it => chain(it, holes)) else []
  live limit = bench.job.limit.map(it => in_units(it))
  live tips = [@first, @second, @predicted, bench.response?.bare].filter_map(it => it)
    + @links.map(it => it.to)
  live scale = if is_zoomed and @predicted is some(vibration) {
    Scale(max(vibration.size(), 1.5 * (@limit else 0.0)))
  } else {
    Scale(@tips.map(tip => tip.size()).max() else 10.0)
  }

  live labels =
    run_labels(@first.map(it => @scale.point(it)), @second.map(it => @scale.point(it)), @scale)

  <svg id="dial" viewBox="-320 -320 640 640" role="img" aria-label="Polar plot of the vibration">
    <clipPath id="dial-edge"><circle r={layout.plot_radius + 6.0}/></clipPath>
    <circle class="glass" r={layout.dial_radius}/>
    <Grid scale={@scale}/>
    <g clip-path="url(#dial-edge)">
      if @limit is some(size) {
        <circle class="limit" r={@scale.length(size).to_fixed(1)}/>
      }
      if bench.response?.bare is some(bare) {
        <path class="bare" d={arrow_path(Vector {}, @scale.point(bare), 2.0)}/>
      }
      for link in @links {
        <path
          class="effect {tone(link.piece)}"
          d={arrow_path(@scale.point(link.from), @scale.point(link.to), 2.4)}
        />
      }
      if @predicted is some(vibration) {
        <path
          class="predicted"
          class.within={bench.meter.is_within_limit(vibration)}
          d={arrow_path(Vector {}, @scale.point(vibration), 6.0)}
        />
      }
      if @first is some(vibration) and @labels.0 is some(place) {
        <Mark label="First run" point={@scale.point(vibration)} label_at={place}/>
      }
      if @second is some(vibration) and @labels.1 is some(place) {
        <Mark label="Trial run" point={@scale.point(vibration)} label_at={place}/>
      }
    </g>
    <circle class="shaft" r="2.5"/>
  </svg>
}

view Grid(scale: Scale) {
  for degrees in 0..360 by 30 {
    <path class="grid" d="M 0 0 L {coordinates(point_at(layout.plot_radius, F64(degrees)))}"/>
    <text
      class="angle"
      transform="translate({coordinates(point_at(layout.plot_radius + 13.0, F64(degrees)))}) rotate({upright(degrees)})"
    >
      {whole_degrees(F64(degrees) * bench.job.direction.sign)}
    </text>
  }
  for figure in ring_figures(scale) {
    <circle class="grid" r={scale.length(scale.step * F64(figure.ring))}/>
    <text class="ring-size" transform="translate({coordinates(figure.center)})">{figure.text}</text>
  }
}

// A label follows the rim, and is flipped in the lower half so that it isn't upside down.
fn upright(degrees: Int) -> Int {
  if 90 < degrees < 270 { degrees - 180 } else { degrees }
}

view Mark(label: Str, point: Vector, label_at: Vector) {
  <g class="mark">
    <circle r="4" transform="translate({coordinates(point)})"/>
    <text transform="translate({coordinates(label_at)})">{label}</text>
  </g>
}
