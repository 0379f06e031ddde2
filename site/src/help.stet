// The dialog that explains the game.
import widgets/dialog
import widgets/shortcuts
import ./keys
import ./rules/cave { logger_count, trial_hours }
import ./rules/flow { dose }

pub view Help(on.close) {
  <dialog.Dialog class="help" aria-label="How to play" on.close={on.close()}>
    <h2 tabindex="-1" autofocus>"How to play"</h2>
    <p>
      "Streams vanish into this hill, and come out again at its foot. Nobody can get in. Map the cave anyway."
    </p>
    <ol>
      <li>
        <strong>"Trace. "</strong>
        "Pour up to three dyes, each into its own sinkhole, and watch {logger_count} springs for "
        "{trial_hours} hours. Each bottle holds {dose.with_commas()} units, and all of them come out somewhere."
      </li>
      <li>
        <strong>"Map. "</strong>
        "Draw passages downhill until your pulses, the outlines, sit on the measured ones. Any "
        "shape will do. Start or end on another passage to join it, since those that only cross don't mix. "
        "With Move, drop one chamber on another to merge them."
      </li>
      <li>
        <strong>"Cutaway. "</strong>
        "Watch green water run through your map. Once that's accepted, you can see the real cave too."
      </li>
    </ol>
    <p>
      <strong>"Following. "</strong>
      "To see which part of your map is to blame, press a sinkhole's name at the top of the notebook, "
      "in the Map step. Passages show the units of its dye that they carry, and dead ends what they "
      "trap. Point at a chamber, or find it in the notebook, to read when dye gets there. Each spring "
      "lists its routes, and flags any whose first hour has too much. Choose one to pick it out on "
      "the map and the chart. It's all free, and pressing the name again stops it."
    </p>
    <details>
      <summary>"Keys"</summary>
      <p>
        "On the map, the arrow keys move a ring, and Enter uses the tool there. With Erase, N marks "
        "each passage at the ring in turn, and Enter rubs out the one that's marked. On a chamber "
        "with none marked, Enter rubs out the whole chamber."
      </p>
      <shortcuts.Sheet commands={keys.commands}/>
    </details>
    <footer><button class="primary" on.click={on.close()}>"Back to the hill"</button></footer>
  </dialog.Dialog>
}
