import widgets/tabs
import widgets/tooltips
import ./map_controls { MapControls }
import ./navigation { Mode }
import ./notebook/panel { Notebook }
import ./stage { Stage }
import ./trace_controls { TraceControls }

view Page() {
  <div class="page dark">
    <header>
      <h1><em>"Green Dye,"</em> " Hidden River"</h1>
      <tabs.Tabs
        id="modes"
        aria-label="Steps"
        items={Mode.all}
        selected={navigation.mode}
        on.select={navigation.show(value)}
      >
        view label(mode) { {mode.label} }
      </tabs.Tabs>
    </header>
    <main>
      <tabs.Panel id="modes" class="field">
        <Stage/>
        match navigation.mode {
          :trace => <TraceControls/>
          :map => <MapControls/>
        }
      </tabs.Panel>
      <Notebook/>
    </main>
    <tooltips.Tooltips/>
  </div>
}
