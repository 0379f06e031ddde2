// The layer over the hill on which the map is drawn, by pointer or by keyboard.
import ./following
import ./game
import ./mapping
import ./picture/aiming { aim_at, aim_at_spot }
import ./picture/geometry { point, polyline }
import ./picture/layout { course, height, point_of, translation, width }
import ./picture/survey_drawing { InkedMap, PencilSketch }
import ./rules/grid { Spot, last_column, last_row }
import ./rules/hill { is_rock }

pub view DrawingBoard() {
  // The fingers that are on the board. Several are a pinch or a slip, and not a stroke.
  var fingers = Set<Int>()
  live to_erase = if mapping.tool == :erase { mapping.marked } else { none }

  <svg
    class="layer board tool-{mapping.tool.name}"
    viewBox="0 0 {width} {height}"
    role="application"
    aria-label="Your map"
    aria-description="Move with the arrow keys, and press Enter to use the tool. With Erase, press N to mark each passage there in turn."
    tabindex="0"
    on.pointerdown={
      if event.touch { @fingers.add(event.id) }
      if @fingers.size > 1 { mapping.cancel() } else { press(event) }
    }
    on.pointermove={aim_at_pointer(event)}
    on.pointerup={
      @fingers.swap_remove(event.id)
      aim_at_pointer(event)
      mapping.release()
    }
    on.pointercancel={
      @fingers.swap_remove(event.id)
      mapping.cancel()
    }
    on.pointerleave={mapping.point(none)}
    on.contextmenu={if mapping.anchor is not none { event.prevent_default() }}
    on.keydown={use_key(event)}
  >
    <PencilSketch known={game.hinted}/>
    <InkedMap
      map={mapping.shown_map}
      marked={mapping.marked}
      spread={following.spread}
      route={following.route}
    />
    // A label or another passage can hide all of a short passage's own mark.
    if @to_erase is some(passage) { <path class="to-erase" d={polyline(course(passage))}/> }
    if mapping.anchor is some(from) and mapping.tool == :passage {
      <circle class="anchor" r="7" transform={translation(from.spot)}/>
      if mapping.will_refuse is not none and mapping.aim is some(to) {
        <path class="refused" d="M {point_of(from.spot).pair()} L {point_of(to.spot).pair()}"/>
      }
    }
    if mapping.aim is some(at) {
      <circle
        class="aim"
        class.refused={mapping.will_refuse is not none}
        r="21"
        transform={translation(at.spot)}
      />
    }
  </svg>
  <p class="sr-only" aria-live="polite">
    if mapping.aim is some(at) { {describe(at.spot)} }
    if @to_erase is some(passage) {
      ". Marked: the passage from {in_words(passage.from)} to {in_words(passage.to)}."
    }
  </p>
}

fn describe(place: Spot) -> Text {
  opening = game.hill.opening_at(place)
  chamber = if game.map.pools.has(place) { "A pool" } else { "A chamber" }
  bare = if is_rock(place) { "Rock" } else { "Outside" }
  what: Text = opening?.name else (if game.map.has_chamber(place) { chamber } else { bare })
  "{what}, {in_words(place)}"
}

fn in_words(place: Spot) -> Text { "{place.column} across and {place.row} down" }

// The event gives pixels on the screen, and the picture may be drawn at any size.
fn aim_at_pointer(event: PointerEvent) {
  scale = width / event.width
  mapping.point(aim_at(point(event.x * scale, event.y * scale), game.hill, game.map))
}

fn press(event: PointerEvent) {
  if event.button != 0 { return mapping.cancel() }
  aim_at_pointer(event)
  mapping.press_down()
}

fn use_key(event: KeyEvent) {
  match event.key {
    "ArrowLeft" => move_ring(-1, 0)
    "ArrowRight" => move_ring(1, 0)
    "ArrowUp" => move_ring(0, -1)
    "ArrowDown" => move_ring(0, 1)
    "Enter" | " " => if not event.repeat { use_tool() }
    else => return
  }

  event.prevent_default()
}

// Erase takes only what has been marked, so it aims afresh after the press and not before.
fn use_tool() {
  if mapping.tool != :erase { aim_afresh() }
  mapping.press_down()
  mapping.release()
  if mapping.tool == :erase { aim_afresh() }
}

fn aim_afresh() { mapping.point(aim_at_spot(ring(), game.map)) }

fn move_ring(across: Int, down: Int) {
  from = ring()
  to = Spot {
    column: (from.column + across).clamp(0, last_column),
    row: (from.row + down).clamp(0, last_row),
  }

  mapping.point(aim_at_spot(to, game.map))
}

// The ring starts at the first sinkhole.
fn ring() -> Spot { mapping.aim?.spot else game.hill.sinkholes[0].spot }
