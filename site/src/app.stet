import ./notebook/panel { Notebook }
import ./stage { Stage }
import ./trace_controls { TraceControls }

view Page() {
  <div class="page dark">
    <header>
      <h1><em>"Green Dye,"</em> " Hidden River"</h1>
    </header>
    <main>
      <div class="field">
        <Stage/>
        <TraceControls/>
      </div>
      <Notebook/>
    </main>
  </div>
}
