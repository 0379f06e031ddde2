// Drawing the map: the tool in hand, the stroke that's under way, and Undo.
import extra/undo
import ./following
import ./game
import ./picture/aiming { next_aim }
import ./rules/grid { Passage, Spot }
import ./rules/hill { is_rock }
import ./rules/network { Network, Refusal }
import ./rules/tools { Aim, Tool, carry, is_in_place, is_merge, stroke }
import ./rules/traces { Traces }

pub var tool = Tool.passage
pub var aim: Aim? = none
pub var refusal: Refusal? = none

// Whether the last thing that the player did was to test a map that turned out wrong.
pub var was_rejected = false

// Whether the player has pointed somewhere since that test, or since the last stroke.
pub var has_pointed_since = false

// Where the stroke began. It's made either by dragging, or by pressing one end and then the other.
pub var anchor: Aim? = none
type Press = released | began_stroke | ending_stroke
var press = Press.released

var history = undo.History<Network>.new(max_steps: 200)
pub live can_undo = @history.can_undo()
pub live can_redo = @history.can_redo()

// The map as this tab last saved it, which is what the history leads on from.
var last_saved = Network {}

// The map as it would be if the stroke ended now, so that the notebook follows the player's hand.
live draft = try_stroke(@anchor, @aim)
pub live shown_map = @draft.map
pub live shown_route = @draft.route
pub live objection = @draft.objection
pub live will_merge = @draft.is_merge

pub live drawn = Traces(game.hill, @shown_map)

// The map and the chosen route after a stroke. One that's refused leaves them as they were.
data Draft {
  map: Network,
  route: List<Passage>,
  is_merge: Bool = false,
  objection: Refusal? = none,
}

fn try_stroke(start: Aim?, end: Aim?) -> Draft {
  (some(from), some(to)) = (start, end) else return unedited()
  if is_in_place(game.map, @tool, from, to) { unedited() } else { edited_by(from, to) }
}

fn edited_by(from: Aim, to: Aim) -> Draft {
  (Draft {
    map: stroke(game.map, game.hill, @tool, from, to),
    route: carry(following.chosen, game.map, @tool, from, to),
    is_merge: is_merge(game.map, @tool, from, to),
  }) catch Refusal(why) {
    Draft { ..unedited(), objection: why }
  }
}

fn unedited() -> Draft { Draft { map: game.map, route: following.chosen } }

pub fn choose(chosen: Tool) {
  cancel()
  @tool = chosen
}

pub fn point(at: Aim?) {
  // A hand that shakes where a stroke was refused hasn't pointed anywhere new.
  if @refusal is none or at?.spot != @aim?.spot { @has_pointed_since = true }
  if at != @aim { @aim = at }
}

// Points at a spot from outside the map, which ends any stroke.
pub fn point_out(spot: Spot) {
  drop_stroke()
  @aim = Aim { spot }
  @has_pointed_since = true
}

pub fn mark_next_passage() {
  if @tool == :erase { point(@aim.map(it => next_aim(it, game.map))) }
}

pub fn press_down() {
  // Another press in the middle of a drag, as of a palm beside a pen, is a slip.
  if @press != :released { return cancel() }

  @refusal = none
  @was_rejected = false
  @has_pointed_since = false
  @press = if @anchor is none { :began_stroke } else { :ending_stroke }
  at = @aim else return
  if @anchor is not none or not @tool.has_two_ends() { return }
  if @tool == :move and at.passage is none and not game.map.has_chamber(at.spot) {
    @refusal = :not_a_chamber
  } else {
    @anchor = at
  }
}

pub fn release() {
  ended = replace(edit @press, :released)
  if ended == :released { return }
  to = @aim else return cancel()
  if not @tool.has_two_ends() { return apply(to, to) }

  from = @anchor else return
  if is_in_place(game.map, @tool, from, to) {
    if ended == :ending_stroke { cancel() }
    return
  }

  @anchor = none
  apply(from, to)

  // A passage that's drawn press by press goes on from its loose end.
  is_loose = is_rock(to.spot) and game.map.ways_out(to.spot).is_empty()
  if ended == :ending_stroke and @tool == :passage and @refusal is none and is_loose {
    @anchor = Aim { spot: to.spot }
  }
}

pub fn cancel() {
  drop_stroke()
  @refusal = none
  @was_rejected = false
}

fn drop_stroke() {
  @anchor = none
  @press = :released
}

// Returns whether the map was accepted.
pub fn submit() -> Bool {
  cancel()
  @was_rejected = not game.submit_map()
  @has_pointed_since = false
  not @was_rejected
}

fn apply(from: Aim, to: Aim) {
  edited = edited_by(from, to)
  @refusal = edited.objection
  @has_pointed_since = false
  replace_map(edited.map)
  following.choose(edited.route)
}

fn replace_map(edited: Network) {
  if edited == game.map { return }
  @history.record(game.map)
  save(edited)
}

fn save(map: Network) {
  @last_saved = map
  game.set_map(map)
  following.drop_choice_if_broken()

  // The passage that was aimed at may have gone.
  @aim = @aim.map(it => Aim { spot: it.spot })
}

pub fn clear() {
  cancel()
  replace_map(Network {})
}

pub fn undo_edit() {
  cancel()
  var map = copy game.map
  if @history.undo(edit map) { save(map) }
}

pub fn redo_edit() {
  cancel()
  var map = copy game.map
  if @history.redo(edit map) { save(map) }
}

pub fn forget_history() { @history.clear() }

// If another tab has changed the map, Undo would erase that tab's work.
pub fn forget_history_if_outdated() {
  if game.map != @last_saved { forget_history() }
}
