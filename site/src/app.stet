// The page: the hill and its controls on one side, and the notebook on the other.
import icons { Icon }
import widgets/dialog
import widgets/tabs
import widgets/tooltips
import ./cave_list { CaveList }
import ./cutaway { CutawayControls }
import ./game { Atlas, RealAtlas }
import ./help { Help }
import ./keys
import ./loss_notice { LossNotice }
import ./map_controls { MapControls }
import ./navigation { Mode }
import ./notebook/panel { Notebook }
import ./stage { Stage }
import ./trace_controls { TraceControls }

with Atlas = RealAtlas {}

type Popup = caves | help

var popup: Popup? = none

view Page() {
  <div class="page dark" on.keydown={keys.press(event)}>
    <Masthead/>
    <main>
      <tabs.Panel id="modes" class="field">
        <Stage/>
        match navigation.mode {
          :trace => <TraceControls/>
          :map => <MapControls/>
          :cutaway => <CutawayControls/>
        }
      </tabs.Panel>
      <Notebook/>
    </main>
    if @popup == :caves { <CaveList on.close={@popup = none}/> }
    if @popup == :help { <Help on.close={@popup = none}/> }
    if game.logbook.loss is some(loss) { <LossNotice loss={loss}/> }
    <dialog.ConfirmDialog/>
    <tooltips.Tooltips/>
  </div>
}

view Masthead() {
  <header>
    <h1><em>"Green Dye,"</em> " Hidden River"</h1>
    <tabs.Tabs
      id="modes"
      class="modes"
      aria-label="Steps"
      items={Mode.all}
      selected={navigation.mode}
      on.select={navigation.show(value)}
    >
      view label(mode) { {mode.label} }
    </tabs.Tabs>
    <div class="menu">
      <button class="ghost" aria-label="Caves" on.click={@popup = :caves}>
        <Icon name={icons.mountain}/>
        <span class="wide-only">"Caves"</span>
      </button>
      <button class="ghost" aria-label="How to play" on.click={@popup = :help}>
        <Icon name={icons.circle_help}/>
        <span class="wide-only">"How to play"</span>
      </button>
    </div>
  </header>
}
