// A button that opens a short account of the physics, the things to try and the keys.
import icons { Icon }
import widgets/dialog
import widgets/shortcuts
import ./bench
import ./keys
import ./lessons { Lesson }

pub view Help() {
  var is_open = false

  <button class="icon ghost" aria-label="How it works" on.click={@is_open = true}>
    <Icon name={icons.info}/>
  </button>
  if @is_open {
    <dialog.Dialog class="help" aria-label="How it works" on.close={@is_open = false}>
      <header>
        <h2>"How it works"</h2>
        <button class="icon ghost" aria-label="Close" on.click={@is_open = false}>
          <Icon name={icons.x}/>
        </button>
      </header>
      <p>
        <b>"Why it beads. "</b>
        "Water's skin pulls itself as small as it can. A long ripple has less skin than a smooth "
        "thread, so it grows until its neck gives way. The loupe's arrows mark the thinnest place, "
        "which is the only place that can break. The strand between two beads becomes a little drop."
      </p>
      <p>
        <b>"Why it bends. "</b>
        "Wool leaves the comb negative. That draws positive charge from the pipes into the stream, "
        "and then pulls on it. A drop keeps the charge that it broke off with, so drops repel each "
        "other. Water on the comb, or in the air, lets its charge run away."
      </p>
      <p>
        <b>"Why it stands still. "</b>
        "A steady beat makes every bead like the last. The strobe lights them once a beat, when each "
        "has just fallen into the place of the one before."
      </p>
      <p class="muted">
        "The stream is magnified and slowed, and gravity is weakened so that more beads fit in the "
        "picture."
      </p>
      <h3>"Things to try"</h3>
      <ol>
        for lesson in Lesson.all {
          <li>
            {lesson.title}
            if bench.progress.has_done(lesson) { " (done)" }
          </li>
        }
      </ol>
      <h3>"Keys"</h3>
      <shortcuts.Sheet commands={keys.commands}/>
    </dialog.Dialog>
  }
}
