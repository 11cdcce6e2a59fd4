// Daylight for the Vault: a game about relaying one sunbeam among the readers of a buried library.
import ./ledger { Ledger }
import ./scene/stage { Stage }

view Page() {
  <main class="dark">
    <header class="masthead"><h1>"Daylight " <span>"for the Vault"</span></h1></header>
    <div class="stage"><Stage/></div>
    <aside class="ledger"><Ledger/></aside>
  </main>
}
