import icons { Icon }
import widgets/dialog
import widgets/tabs
import widgets/tooltips
import ./cave_list { CaveList }
import ./cutaway { CutawayControls }
import ./map_controls { MapControls }
import ./navigation { Mode }
import ./notebook/panel { Notebook }
import ./stage { Stage }
import ./trace_controls { TraceControls }

view Page() {
  var is_choosing_cave = false

  <div class="page dark">
    <header>
      <h1><em>"Green Dye,"</em> " Hidden River"</h1>
      <tabs.Tabs
        id="modes"
        aria-label="Steps"
        items={Mode.all}
        selected={navigation.mode}
        on.select={navigation.show(value)}
      >
        view label(mode) { {mode.label} }
      </tabs.Tabs>
      <button class="ghost" on.click={@is_choosing_cave = true}>
        <Icon name={icons.mountain}/>
        <span>"Caves"</span>
      </button>
    </header>
    <main>
      <tabs.Panel id="modes" class="field">
        <Stage/>
        match navigation.mode {
          :trace => <TraceControls/>
          :map => <MapControls/>
          :cutaway => <CutawayControls/>
        }
      </tabs.Panel>
      <Notebook/>
    </main>
    if @is_choosing_cave { <CaveList on.close={@is_choosing_cave = false}/> }
    <dialog.ConfirmDialog/>
    <tooltips.Tooltips/>
  </div>
}
