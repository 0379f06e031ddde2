// The player's map, drawn in ink on squared paper.
import ../rules/grid { Passage, Spot, last_column, last_row }
import ../rules/hill { rock_spots }
import ../rules/network { Network }
import ../rules/spread { Spread }
import ./geometry { Oval, Point, polyline }
import ./labels { Figures, figures_of, label_places, large_lettering, usual_lettering }
import ./layout { chamber_oval, chamber_ovals, course, point_of, translation }
import ./passing { Stretch, drawn_stretches }
import ./scenery { outline }

pub view SquaredPaper() {
  <g class="paper" clip-path="url(#inside-hill)">
    <path class="leaf" d={outline}/>
    for column in 0..=last_column {
      <path class="rule" d="M {point_of(Spot { column, row: 0 }).x} 0 V 680"/>
    }
    for row in 0..=last_row {
      <path class="rule" d="M 0 {point_of(Spot { column: 0, row }).y} H 1000"/>
    }
    for place in rock_spots key place {
      <circle class="dot" r="2.6" transform={translation(place)}/>
    }
  </g>
}

// What the hints have given away, in pencil.
pub view PencilSketch(known: Network) {
  <g class="pencil">
    for passage in known.passages key passage { <path d={polyline(course(passage))}/> }
    for place in known.chambers() key place {
      <g transform={translation(place)}>
        if known.pools.has(place) { <ellipse rx="34" ry="23"/> } else { <circle r="17"/> }
      </g>
    }
  </g>
}

// How a part of the map is drawn. All are plain until a dose is followed.
type Emphasis = faded | plain | dyed | chosen

// `marked` is the passage that the tool in hand would act on. `spread` is the dose that's followed,
// and `route` the passages of the route that's chosen.
pub view InkedMap(map: Network, marked: Passage?, spread: Spread?, route: [Passage]) {
  live chambers = chamber_ovals(map)
  live figures = spread.map(it => figures_of(it))
  live layers = layered(map, @figures, route)

  for layer in @layers key layer.passage {
    <InkedPassage
      passage={layer.passage}
      chambers={@chambers}
      is_marked={marked == layer.passage}
      emphasis={layer.emphasis}
    />
  }
  for place in map.chambers() key place {
    <Chamber
      oval={chamber_oval(map, place)}
      is_pool={map.pools.has(place)}
      is_dead_end={map.ways_out(place).is_empty()}
      is_faded={spread is some(followed) and followed.at(place).gets.sum() == 0}
    />
  }
  <Labels map={map} layers={@layers} figures={@figures else Figures {}}/>
}

// A passage, with its place in the map's list.
data Layer { index: Int, passage: Passage, emphasis: Emphasis }

// A passage that stands out is drawn over those that fade, and so is its label.
fn layered(map: Network, figures: Figures?, route: [Passage]) -> List<Layer> {
  var layers = List<Layer>()
  for index, passage in map.passages {
    emphasis: Emphasis = match figures {
      none => :plain
      some(_) if route.has(passage) => :chosen
      some(followed) => if followed.units_of(index) > 0 { :dyed } else { :faded }
    }

    layers.push(Layer { index, passage, emphasis })
  }

  layers.sorted_by(it => Int(it.emphasis))
}

// A passage breaks off on each side of a chamber that it doesn't join, as it does under another
// passage. The casing makes that gap in the passages that it crosses.
view InkedPassage(passage: Passage, chambers: [Oval], is_marked: Bool, emphasis: Emphasis) {
  live seen = drawn_stretches(passage, chambers)
  live line = ink(passage, @seen, 0.0, 1.0)

  <g class="passage {emphasis.name}" class.marked={is_marked} class.broken={@seen.size > 1}>
    <path class="casing" d={ink(passage, @seen, 0.2, 0.8)}/>
    if emphasis == :chosen { <path class="highlight" d={@line}/> }
    <path class="walls" d={@line}/>
    <path class="stream" d={@line}/>
  </g>
}

// The path of these stretches, between two parts of the way.
fn ink(passage: Passage, seen: [Stretch], start: F64, end: F64) -> Text {
  seen
    .filter(it => it.start < end and start < it.end)
    .map(it => polyline(course(passage, start: max(it.start, start), end: min(it.end, end))))
    .join(" ")
}

// A small picture has larger labels, which need other places. The style sheet is given both sizes
// and both places, and chooses between them.
view Labels(map: Network, layers: [Layer], figures: Figures) {
  live usual = label_places(map, usual_lettering, figures: figures)
  live large = label_places(map, large_lettering, figures: figures)

  <g
    class="labels"
    style.--usual-size="{usual_lettering.size}px"
    style.--usual-units-size="{usual_lettering.units_size}px"
    style.--large-size="{large_lettering.size}px"
    style.--large-units-size="{large_lettering.units_size}px"
  >
    for layer in layers key layer.index {
      units = figures.units_of(layer.index)
      <Label
        class="hours {layer.emphasis.name}"
        at={@usual.passages[layer.index]}
        large_at={@large.passages[layer.index]}
      >
        <text>"{layer.passage.hours()} h"</text>
        if units > 0 { <text class="units">" {units.with_commas()}"</text> }
      </Label>
    }
    for i, trap in figures.traps {
      <Label class="trap" at={@usual.traps[i]} large_at={@large.traps[i]}>
        <text>"traps"</text>
        <text class="units">" {trap.units.with_commas()}"</text>
      </Label>
    }
  </g>
}

view Label(at: Point, large_at: Point, children: view(), ...g) {
  <g
    class="label"
    transform="translate({at.pair()})"
    style.--large-x="{large_at.x.round_to(1)}px"
    style.--large-y="{large_at.y.round_to(1)}px"
    ...
  >
    children()
  </g>
}

view Chamber(oval: Oval, is_pool: Bool, is_dead_end: Bool, is_faded: Bool) {
  <g
    class="chamber"
    class.pool={is_pool}
    class.dead-end={is_dead_end}
    class.faded={is_faded}
    transform="translate({oval.center.pair()})"
  >
    if is_pool {
      <ellipse rx={oval.half_width} ry={oval.half_height}/>
      <path d="M -16 -3 q 4 -4 8 0 t 8 0 t 8 0 t 8 0 M -12 6 q 4 -4 8 0 t 8 0 t 8 0"/>
    } else {
      <circle r={oval.half_width}/>
    }
  </g>
}
