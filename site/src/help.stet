// The instructions. The sun waits while they're read.
import icons { Icon }
import widgets/dialog
import widgets/shortcuts
import ./game
import ./keys

pub var is_open = false

tested claim if @is_open { game.phase != :running }

pub fn open() {
  game.pause()
  @is_open = true
}

pub view Help() {
  <button class="ghost icon" aria-label="How to play" on.click={open()}>
    <Icon name={icons.circle_question_mark}/>
  </button>
  if @is_open {
    <dialog.Dialog class="help" aria-label="How to keep the vault" on.close={@is_open = false}>
      <h2 tabindex="-1" autofocus>"How to keep the vault"</h2>
      <ul>
        <li>
          <b>"The week. "</b>
          "You have Monday to Friday to get 36 books finished, and the sooner the better. Each alcove has six readers, who come three a day and keep their place overnight."
        </li>
        <li>
          <b>"Aim. "</b>
          "Drag a reflected beam, or its brass ring, onto a reader's globe. The number on the globe is how many candles they need."
        </li>
        <li>
          <b>"Split. "</b>
          "Extra light doesn't make anyone read faster, so share it. A pane reflects half, and lets half through."
        </li>
        <li>
          <b>"Relay. "</b>
          "Drag glass from the rack to reach the low alcoves, and back to put it away. Stone and people stop light. The iron galleries don't."
        </li>
        <li>
          <b>"Tend. "</b>
          "The sun moves and the glass slips, so beams wander. Readers keep their place in the dark, and wait for you until dusk."
        </li>
        <li>
          <b>"Closing time. "</b>
          "At 6 pm, a seated reader gets time for the last 30 pages. Keep them lit, and dusk waits up to three seconds."
        </li>
        <li>
          <b>"Clouds. "</b>
          "From Tuesday, some hours are cloudy, and the sun gives half. They're marked on the day's bar."
        </li>
      </ul>
      <details>
        <summary>"Play by keyboard"</summary>
        <p>
          "Pick a mirror with "
          <kbd>"1"</kbd>
          " to "
          <kbd>"4"</kbd>
          ", or a pane with "
          <kbd>"5"</kbd>
          " to "
          <kbd>"9"</kbd> "."
        </p>
        <shortcuts.Sheet commands={keys.listed}/>
      </details>
      <footer>
        <button class="primary" on.click={@is_open = false}>"Back to the vault"</button>
      </footer>
    </dialog.Dialog>
  }
}
