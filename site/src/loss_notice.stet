// Tells the player that a damaged save has lost some of their work.
import widgets/toasts
import ./game
import ./rules/survey { Loss }
import ./saving

pub view LossNotice(loss: Loss) {
  task tell {
    restart on loss

    // Only a toast that has a button reports that it's been dismissed.
    _ = await toasts.show_with_button(describe(loss), "OK", kind: :warning, duration: 0s)
    saving.dismiss(loss)
  }

  // A screen reader may pass over a polite message that's there as the page opens.
  <toasts.ToastList role="alert"/>
}

fn describe(loss: Loss) -> Text {
  names = loss.caves.sorted().map(it => game.outside_numbered(it).name)
  last = names.last()
    else return "Saved work couldn't be read, and there's no telling which caves it was for. They start afresh."

  others = names[..names.size - 1].join(", ")
  named = if others.is_empty() {
    "Your saved work in {last} couldn't be read, so that cave starts afresh."
  } else {
    "Your saved work in {others} and {last} couldn't be read, so those caves start afresh."
  }

  if not loss.has_unnamed { return named }
  "{named} More was lost, and there's no telling which caves it was for."
}
