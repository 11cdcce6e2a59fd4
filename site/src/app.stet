// Daylight for the Vault: a game about relaying one sunbeam among the readers of a buried library.
import router
import widgets/dialog
import ./chime { SoundButton }
import ./clock
import ./dusk/print { Print }
import ./dusk/tally { Tally }
import ./game
import ./help { Help }
import ./keys
import ./ledger { Ledger }
import ./mornings
import ./news { News }
import ./notice { Notice }
import ./questions
import ./rules/diary
import ./saved_weeks
import ./scene/stage { Stage }
import ./vaults { LeavingGuard, VaultPicker }

// No button starts a day in progress over, or leaves its vault, until the keeper has said yes.
claim before mornings.load_for_button() {
  dialog.confirm returned true or game.is_in_progress returned false
}

claim before router.push(_) {
  dialog.confirm returned true or game.is_in_progress returned false
}

// Only two other things replace the day. One is a new address, which vaults.stet has asked about.
// The other is a change to the saved week, which is proved to replace nothing but a dawn.
claim never uses game.load_morning except [
  mornings.load_for_button,
  mornings.follow_address,
  mornings.follow_saved_week,
]

// No button throws away a saved week without a yes. Its only other change is a dusk that carries
// it on.
claim before saved_weeks.forget(_) { dialog.confirm returned true }
claim before saved_weeks.forget(week) { questions.may_forget_week(week, _) returned true }
claim never uses diary.forget except [saved_weeks.forget, diary.keep]

// Only the clock moves the day on, or ends it.
claim never uses game.advance except [clock.keep_time]
claim never uses game.end_day except [clock.keep_time]

view Page() {
  <main class="dark" on.keydown={keys.press(event)}>
    <header class="masthead">
      <h1>"Daylight " <span>"for the Vault"</span></h1>
      <SoundButton/>
      <Help/>
    </header>
    <div class="stage">
      if game.phase == :dusk {
        caption = "Where the light fell in vault {vaults.number} on {game.today.label} · {game.tally.size.with_noun("book", "books")} finished"
        <Print day={game.day} streaks={game.exposure.streaks} caption={caption}/>
      } else {
        <Stage/>
      }
      if game.is_in_progress() and mornings.is_out_of_date {
        <p class="alert warning" role="alert">
          "This day won't be kept: the saved week has changed since its dawn."
        </p>
      }
    </div>
    <Notice/>
    <aside class="ledger">
      if game.evening is some(evening) { <Tally evening={evening}/> } else { <Ledger/> }
      <VaultPicker/>
    </aside>
    <LeavingGuard/>
    <dialog.ConfirmDialog/>
    <News/>
  </main>
}
