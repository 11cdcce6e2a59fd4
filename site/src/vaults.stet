// Which vault is being played. Its number is its seed, and is kept in the address to be shared.
import browser
import icons { Icon }
import router
import ./game
import ./mornings
import ./questions
import ./records
import ./rules/outcomes

const leaving_question = "Leave before dusk?"

pub type VaultNumber = Int where 1 <= it <= 4_294_967_295

pub live number: VaultNumber = requested() else 1

fn requested() -> VaultNumber? { VaultNumber.of(try (try router.query("vault")).to_int()) }

pub action go_to(next: VaultNumber) {
  skip if running

  if await questions.may_give_up_day(leaving_question, "Leave") { router.push("/?vault={next}") }
}

// Back, Forward, a reload and closing the tab would each end the day too. The router holds a move
// between vaults for this to ask about, and has the browser ask about the rest.
pub view LeavingGuard() {
  live question = "{leaving_question} {questions.cost_of_giving_up}"
  live leaving = router.hold_before_leaving(game.is_in_progress(), @question)

  task ask_before_moving {
    run while @leaving.is_held

    game.pause()
    if window.confirm(@question) { @leaving.go_on() } else { @leaving.cancel() }
  }

  task pause_before_unloading {
    run while game.phase == :running

    await Window.wait_for(["beforeunload"])
    game.pause()
  }
}

pub view VaultPicker() {
  live previous = VaultNumber.of(@number - 1)
  live next = VaultNumber.of(@number + 1)

  <nav class="vaults" aria-label="Vaults">
    <button
      class="ghost icon"
      aria-label="Previous vault"
      disabled={@previous is none}
      on.click={if @previous is some(vault) { go_to(vault) }}
    >
      <Icon name={icons.chevron_left}/>
    </button>
    <p>
      <strong>"Vault {@number}"</strong>
      <small>
        if records.best(@number) is some(books) {
          "Best: {books.with_noun("book", "books")}"
        } else {
          "No tally yet"
        }
      </small>
    </p>
    <button
      class.primary={game.phase == :dusk and mornings.next_weekday == :monday}
      disabled={@next is none}
      on.click={if @next is some(vault) { go_to(vault) }}
    >
      "Next vault" <Icon name={icons.chevron_right}/>
    </button>
    if records.best_week(@number) is some(outcome) {
      <small class="best-week">"Best week: {outcomes.brief(outcome)}"</small>
    }
  </nav>
}
