// The caver's notebook, beside the hill.
import widgets/dialog
import ../game
import ../navigation
import ../playback
import ../rules/survey { Survey }
import ../tracing
import ./certificate { Certificate }
import ./field_guide { FieldGuide }
import ./sheets { SinkholeSheet }

pub view Notebook() {
  live cursor: Int? = if navigation.mode == :cutaway {
    playback.whole_hour
  } else {
    tracing.running?.hour
  }

  <aside class="notebook light" aria-label="Notebook" tabindex="0">
    <hgroup>
      <p class="cave-number">
        "Cave {game.number} · {game.trials.size.with_noun("trial", "trials")}"
      </p>
      <h2>{game.cave.name}</h2>
      <p class="rumor">{game.cave.rumor}</p>
    </hgroup>
    if game.survey.is_solved { <Certificate/> }
    <div class="sheets">
      for sheet in tracing.sheets key sheet.sinkhole.name {
        <SinkholeSheet sheet={sheet} cursor={@cursor}/>
      }
    </div>
    <FieldGuide/>
    if game.survey != Survey() {
      <footer><button class="link" on.click={start_over()}>"Start this cave over"</button></footer>
    }
  </aside>
}

action start_over() {
  skip if running

  is_sure = await dialog.confirm(
    "Start {game.cave.name} over?",
    detail: "This tears out all that you've done in this cave.",
    accept: "Start over",
    is_destructive: true,
  )

  if is_sure { navigation.start_over() }
}
