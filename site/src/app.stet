import ./ending { VerdictPanel }
import ./guess_panel { GuessPanel }
import ./notebook { Notebook }
import ./replay
import ./session
import ./stage { Stage }

view Page() {
  <div class="page">
    <header><h1>"The Counting-Out Secret"</h1></header>
    <main>
      <Stage/>
      <div class="panels">
        if session.current.phase is :over(answer) {
          if not replay.is_in_suspense { <VerdictPanel answer={answer}/> }
          <Notebook/>
        } else {
          <Notebook/>
          <GuessPanel/>
        }
      </div>
    </main>
  </div>
}
