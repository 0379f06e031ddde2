// The caver's notebook, beside the hill.
import ../game
import ../tracing
import ./sheets { SinkholeSheet }

pub view Notebook() {
  <aside class="notebook light" aria-label="Notebook" tabindex="0">
    <hgroup>
      <p class="cave-number">
        "Cave {game.number} · {game.trials.size.with_noun("trial", "trials")}"
      </p>
      <h2>{game.cave.name}</h2>
      <p class="rumor">{game.cave.rumor}</p>
    </hgroup>
    for sheet in tracing.sheets key sheet.sinkhole.name {
      <SinkholeSheet sheet={sheet} cursor={tracing.running?.hour}/>
    }
  </aside>
}
