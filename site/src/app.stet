import ./game
import ./stage { Stage }
import ./trace_controls { TraceControls }

view Page() {
  <div class="page dark">
    <header>
      <h1><em>"Green Dye,"</em> " Hidden River"</h1>
    </header>
    <main>
      <div class="field">
        <Stage/>
        <TraceControls/>
      </div>
      <aside class="notebook light" aria-label="Notebook">
        <hgroup>
          <p class="cave-number">"Cave {game.number}"</p>
          <h2>{game.cave.name}</h2>
          <p class="rumor">{game.cave.rumor}</p>
        </hgroup>
      </aside>
    </main>
  </div>
}
