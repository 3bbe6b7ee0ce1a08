// Every rhyme of a yard, as a square to press. Tab stops at only one, and the arrows move that.
import extra/data_table/cells { Cell }
import ./rhyme { Rhyme, fewest_beats, most_beats }
import ./session
import ./yard { Yard }

const columns = most_beats - fewest_beats + 1

// Rhymes with the same customs are kept together, ten to a line.
fn lines_of(yard: Yard) -> List<List<Rhyme>> {
  rhymes = yard.theories().sorted_by(rhyme => (rhyme.reverses, rhyme.skips_hats))
  rhymes.chunks(columns).map(line => line.list())
}

pub view SlateGrid(yard: Yard, secret: Rhyme?, on.press: Rhyme) {
  var cursor = Cell { line: 0, column: 0 }
  live lines = lines_of(yard)
  live lines_per_heading = if yard.may_alternate { columns } else { 1 }
  live guessed = session.guess.rhyme()

  fn steer(event: KeyEvent) {
    if event.alt { return }
    move = cells.move_for(event.key, event.ctrl or event.meta, false) else return
    event.prevent_default()
    last = Cell { line: @lines.size - 1, column: columns - 1 }
    @cursor = @cursor.after(move, last, @lines_per_heading)
    Window.focus("rhyme-{@cursor.line}-{@cursor.column}")
  }

  <div class="rhymes" role="grid" aria-label="Rhymes" on.keydown={steer(event)}>
    for line, rhymes in @lines key line {
      // A screen reader hears the customs with each rhyme.
      if yard.may_skip_hats and line % @lines_per_heading == 0 {
        <p class="customs" aria-hidden="true">{customs(yard, rhymes[0])}</p>
      }
      <div role="row">
        for column, rhyme in rhymes key column {
          <Square
            id="rhyme-{line}-{column}"
            rhyme={rhyme}
            is_crossed_out={session.slate.crossed_out.has(rhyme)}
            is_guess={@guessed == rhyme}
            is_secret={secret == rhyme}
            tabindex={if @cursor == Cell { line, column } { 0 } else { -1 }}
            aria-disabled={session.is_answered}
            on.focus={@cursor = Cell { line, column }}
            on.click={if not session.is_answered { on.press(rhyme) }}
          />
        }
      </div>
    }
  </div>
}

fn customs(yard: Yard, rhyme: Rhyme) -> Text {
  hats = if rhyme.skips_hats { "Skipping hats" } else { "Not skipping hats" }
  if not yard.may_reverse { return hats }
  "{hats}, {if rhyme.reverses { "reversing" } else { "not reversing" }}"
}

view Square(rhyme: Rhyme, is_crossed_out: Bool, is_guess: Bool, is_secret: Bool, ...button) {
  mark = if is_crossed_out { "crossed out" } else { "open" }
  as_guess = if is_guess { ", your guess" } else { "" }
  as_secret = if is_secret { ", the secret" } else { "" }

  <div role="gridcell">
    <button
      class="plain rhyme"
      class.crossed-out={is_crossed_out}
      class.guessed={is_guess}
      class.secret={is_secret}
      class.two-verses={rhyme.has_two_verses()}
      aria-label="{rhyme.description()}, {mark}{as_guess}{as_secret}"
      ...
    >
      if rhyme.has_two_verses() { "{rhyme.first}·{rhyme.second}" } else { "{rhyme.first}" }
    </button>
  </div>
}
