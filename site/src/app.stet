import ./arranging { Bench }
import ./stage { Stage }

view Page() {
  <div class="page">
    <header><h1>"The Counting-Out Secret"</h1></header>
    <main>
      <section class="playground" aria-label="The yard">
        <Stage/>
        <div class="controls"><Bench/></div>
      </section>
    </main>
  </div>
}
