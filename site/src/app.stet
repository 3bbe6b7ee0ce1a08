import ./guess_panel { GuessPanel }
import ./notebook { Notebook }
import ./stage { Stage }

view Page() {
  <div class="page">
    <header><h1>"The Counting-Out Secret"</h1></header>
    <main>
      <Stage/>
      <div class="panels">
        <Notebook/>
        <GuessPanel/>
      </div>
    </main>
  </div>
}
