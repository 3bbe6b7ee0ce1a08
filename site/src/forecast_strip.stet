// How well the ring that's being arranged would separate the rhymes that are open on the slate.
import ./arranging
import ./forecast { Outcome, commonest, outcomes }
import ./session

const most_listed = 12

pub view ForecastStrip() {
  live ring = arranging.shown.ring()
  live found = if @ring is some(ring) { outcomes(session.open_rhymes, ring) } else { [] }

  // This doesn't depend on the ring, so the bench stays under the pointer as children are called.
  live has_list = session.open_rhymes.size <= most_listed

  <section class="forecast" class.with-list={@has_list} aria-label="Forecast">
    <p role="status">
      <span class="muted">"Forecast: "</span>
      if commonest(@found) is some(most) {
        "your open rhymes give "
        <strong>{@found.size.with_noun("outcome", "outcomes")}</strong>
        ", with "
        <strong>"{most}"</strong>
        " in the commonest."
      } else if session.open_rhymes.is_empty() {
        "no rhyme is open on your slate."
      } else {
        "there are too few children in the ring."
      }
    </p>
    if @has_list and not @found.is_empty() {
      <ul>
        for i, outcome in @found key i { <OutcomeRow outcome={outcome}/> }
      </ul>
    }
  </section>
}

view OutcomeRow(outcome: Outcome) {
  <li>
    <strong>
      "First catch {outcome.seen.first_caught + 1}, last left {outcome.seen.last_left + 1}: "
    </strong>
    {outcome.rhymes.map(rhyme => rhyme.description()).join("; ")}
  </li>
}
