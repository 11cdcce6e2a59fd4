// Which vault is being played. Its number is its seed, and is kept in the address to be shared.
import icons { Icon }
import router
import widgets/dialog
import ./game
import ./records

const leaving_question = "Leave before dusk?"
const leaving_cost = "Today's books won't be counted."

pub live number: Int = requested() else 1

fn requested() -> Int? {
  wanted = try u32.of(try (try router.query("vault")).to_int())
  if wanted >= 1 { wanted } else { none }
}

pub action go_to(next: Int) {
  skip if running

  game.pause()
  if game.phase == :paused {
    is_sure =
      await dialog.confirm(leaving_question, detail: leaving_cost, accept: "Leave", decline: "Stay")
    if not is_sure { return }
  }

  router.push("/?vault={next}")
}

// Back, Forward, a reload and closing the tab would each end the day too.
task ask_before_leaving {
  run while game.phase is :running | :paused

  await router.ask_before_leaving("{leaving_question} {leaving_cost}")
}

pub view VaultPicker() {
  <nav class="vaults" aria-label="Vaults">
    <button
      class="ghost icon"
      aria-label="Previous vault"
      disabled={@number == 1}
      on.click={go_to(@number - 1)}
    >
      <Icon name={icons.chevron_left}/>
    </button>
    <p>
      <strong>"Vault {@number}"</strong>
      <small>
        if records.best(@number) is some(books) {
          "Best: {books.with_noun("book", "books")}"
        } else {
          "No tally yet"
        }
      </small>
    </p>
    <button class.primary={game.phase == :dusk} on.click={go_to(@number + 1)}>
      "Next vault" <Icon name={icons.chevron_right}/>
    </button>
  </nav>
}
