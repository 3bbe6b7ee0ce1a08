// How the big game came out.
import icons { Icon }
import ./counted_ring { CountedRing }
import ./counting { Ring, count_out }
import ./final_ring { safe_place }
import ./game { Answer, Verdict }
import ./lineup { cast_of }
import ./replay { Replay }
import ./rhyme { Rhyme }
import ./scene
import ./session
import ./verses { verse }
import ./yard { Yard }
import ./yard_bar

pub fn show_big_game(keeps_suspense: Bool) {
  :over(answer) = session.current.phase else return
  ring = session.final_ring else return
  secret = session.current.revealed() else return
  replay.start(
    Replay { ring, children: cast_of(ring), rhyme: secret, player: answer.place },
    keeps_suspense: keeps_suspense,
  )
}

pub view FinishedRing(answer: Answer) {
  ring = session.final_ring else return
  safe = safe_place(ring, session.current.revealed() else return)

  <CountedRing
    children={cast_of(ring)}
    scene={scene.last_child(safe, ring.size())}
    player={answer.place}
  />
}

pub view FinishedControls() {
  ring = session.final_ring else return
  safe = safe_place(ring, session.current.revealed() else return)

  <p class="narration">"Number {safe + 1} is the last one left."</p>
  <button on.click={show_big_game(false)}>"Watch again"</button>
}

pub view VerdictPanel(answer: Answer) {
  ring = session.final_ring else return
  verdict = session.verdict else return
  secret = session.current.revealed() else return

  <section class="panel verdict" aria-label="How you did">
    <h2>{headline(verdict)}</h2>
    <blockquote class="chalkboard">
      <p>{verse(secret.first)}</p>
      if secret.has_two_verses() { <p>{verse(secret.second)}</p> }
      <footer>"The secret was {secret.description()}."</footer>
    </blockquote>
    if session.slate.crossed_out.has(secret) {
      <p>"You had crossed out the secret on your slate."</p>
    }
    <ul class="stars">
      <Star is_earned={verdict.is_safe} title="Safe">
        {place_report(ring, secret, answer.place)}
      </Star>
      <Star is_earned={verdict.is_named} title="Named">
        "You guessed {answer.named.description()}."
      </Star>
      <Star is_earned={verdict.was_certain} title="Certain">
        {clue_report(ring, secret, verdict)}
      </Star>
    </ul>
    if session.earns_ribbon {
      <p class="ribbon"><Icon name={icons.award}/>"Three stars without help earn the ribbon!"</p>
    } else if session.is_helped {
      <p class="muted">"This game was helped, so it earns no ribbon."</p>
    }
    <div class="row">
      next = Yard.all.get(Int(session.current.yard) + 1)
      is_ready = verdict.is_named and next is not none
      if next is some(yard) {
        <button class.primary={is_ready} on.click={session.go_to(yard)}>
          "On to {yard.title}"
        </button>
      }
      <button class.primary={not is_ready} on.click={yard_bar.new_secret()}>
        "Another secret here"
      </button>
    </div>
  </section>
}

fn headline(verdict: Verdict) -> Str {
  match (verdict.is_safe, verdict.is_named) {
    (true, true) => "You know the secret!"
    (true, false) => "Safe, but not for the reason you thought"
    (false, true) => "The right rhyme, but the wrong place"
    (false, false) => "Caught!"
  }
}

fn place_report(ring: Ring, secret: Rhyme, place: Int) -> Text {
  count = count_out(ring, secret)
  if count.turns.find_where(turn => turn.caught() == place) is some(turn) {
    "You stood at {place + 1}, and were catch {turn + 1} of {count.turns.size}. The safe place was {count.last_left + 1}."
  } else {
    "You stood at {place + 1}, and outlasted {count.turns.size} children."
  }
}

fn clue_report(ring: Ring, secret: Rhyme, verdict: Verdict) -> Text {
  rivals = session.survivors.filter(theory => theory != secret)
  if verdict.was_certain { return "Your rings ruled out every other rhyme." }
  if rivals.is_empty() {
    return "Your rings left only one rhyme, but you named another."
  }

  misleading = rivals.count(theory => safe_place(ring, theory) != safe_place(ring, secret))
  "Your rings left {rivals.size.with_noun("wrong rhyme", "wrong rhymes")} standing, and {misleading} would have got you caught."
}

view Star(is_earned: Bool, title: Str, children: view()) {
  <li class.earned={is_earned}>
    <span class="star" role="img" aria-label={if is_earned { "Star earned" } else { "No star" }}>
      <Icon name={icons.star}/>
    </span>
    <strong>{title}</strong>
    <span class="report">children()</span>
  </li>
}
