// Drawing the map: the tool in hand, the stroke that's under way, and Undo.
import extra/undo
import ./coach
import ./following
import ./game
import ./picture/aiming { next_aim }
import ./rules/grid { Passage, Spot }
import ./rules/hill { is_rock }
import ./rules/network { Network, Refusal }
import ./rules/tools { Aim, Tool, carry, is_in_place, is_merge, stroke }
import ./rules/traces { Traces }

pub var tool = Tool.passage
pub var aim: Aim? = none

// Where the stroke began. It's made either by dragging, or by pressing one end and then the other.
pub var anchor: Aim? = none
type Press = released | began_stroke | ending_stroke
var press = Press.released

// The passage that the tool has hold of, or would take.
pub live marked = if (@anchor else @aim) is some(at) { @tool.marked(game.map, at) } else { none }

var history = undo.History<Network>.new(max_steps: 200)
pub live can_undo = @history.can_undo()
pub live can_redo = @history.can_redo()

// The map as this tab last saved it, which is what the history leads on from.
var last_saved = Network {}

// The map as it would be if the stroke ended now, so that the notebook follows the player's hand.
live draft = try_stroke(@anchor, @aim)
pub live shown_map = @draft.map
pub live shown_route = @draft.route
pub live will_refuse = @draft.refusal
pub live will_merge = @draft.is_merge

pub live drawn = Traces(game.hill, @shown_map)

// The map and the chosen route after a stroke. One that's refused leaves them as they were.
data Draft { map: Network, route: List<Passage>, is_merge: Bool = false, refusal: Refusal? = none }

fn try_stroke(start: Aim?, end: Aim?) -> Draft {
  (some(from), some(to)) = (start, end) else return unedited()
  if is_in_place(game.map, @tool, from, to) { unedited() } else { edited_by(from, to) }
}

fn edited_by(from: Aim, to: Aim) -> Draft {
  (Draft {
    map: stroke(game.map, game.hill, @tool, from, to),
    route: carry(following.chosen, game.map, @tool, from, to),
    is_merge: is_merge(game.map, @tool, from, to),
  }) catch Refusal(why) {
    Draft { ..unedited(), refusal: why }
  }
}

fn unedited() -> Draft { Draft { map: game.map, route: following.chosen } }

pub fn choose(chosen: Tool) {
  cancel()
  @tool = chosen
}

pub fn point(at: Aim?) {
  coach.notice_pointing(is_same_spot: at?.spot == @aim?.spot)
  if at != @aim { @aim = at }
}

// Points at a spot from outside the map, which ends any stroke.
pub fn point_out(spot: Spot) {
  drop_stroke()
  @aim = Aim(spot)
  coach.notice_pointing()
}

pub fn mark_next_passage() {
  if @tool == :erase { point(@aim.map(it => next_aim(it, game.map))) }
}

pub fn press_down() {
  // Another press in the middle of a drag, as of a palm beside a pen, is a slip.
  if @press != :released { return cancel() }

  coach.drop_complaint()
  @press = if @anchor is none { :began_stroke } else { :ending_stroke }
  at = @aim else return
  if @anchor is not none or not @tool.has_two_ends() { return }
  if @tool == :move and @tool.target(game.map, at) == :bare_spot {
    coach.complain(:refused(:not_a_chamber))
  } else {
    @anchor = at
  }
}

pub fn release() {
  ended = replace(edit @press, :released)
  if ended == :released { return }
  to = @aim else return cancel()
  if not @tool.has_two_ends() {
    _ = apply(to, to)
    return
  }

  from = @anchor else return
  if is_in_place(game.map, @tool, from, to) {
    if ended == :ending_stroke { cancel() }
    return
  }

  @anchor = none
  if not apply(from, to) { return }

  // A passage that's drawn press by press goes on from its loose end.
  is_loose = is_rock(to.spot) and game.map.ways_out(to.spot).is_empty()
  if ended == :ending_stroke and @tool == :passage and is_loose { @anchor = Aim(to.spot) }
}

pub fn cancel() {
  drop_stroke()
  coach.drop_complaint()
}

fn drop_stroke() {
  @anchor = none
  @press = :released
}

// Returns whether the map was accepted.
pub fn submit() -> Bool {
  cancel()
  is_accepted = game.submit_map()
  if not is_accepted { coach.complain(:wrong_map) }
  is_accepted
}

// Returns false if the stroke was refused.
fn apply(from: Aim, to: Aim) -> Bool {
  edited = edited_by(from, to)
  if edited.refusal is some(why) { coach.complain(:refused(why)) }
  replace_map(edited.map)
  following.choose(edited.route)
  edited.refusal is none
}

fn replace_map(edited: Network) {
  if edited == game.map { return }
  @history.record(game.map)
  save(edited)
}

fn save(map: Network) {
  @last_saved = map
  game.set_map(map)
  following.drop_choice_if_broken()

  // The passage that was aimed at may have gone.
  @aim = @aim.map(it => Aim(it.spot))
}

pub fn clear() {
  cancel()
  replace_map(Network {})
}

pub fn undo_edit() {
  cancel()
  var map = copy game.map
  if @history.undo(edit map) { save(map) }
}

pub fn redo_edit() {
  cancel()
  var map = copy game.map
  if @history.redo(edit map) { save(map) }
}

pub fn forget_history() { @history.clear() }

// If another tab has changed the map, Undo would erase that tab's work.
pub fn forget_history_if_outdated() {
  if game.map != @last_saved { forget_history() }
}
