// Moving between the yards, and from one secret to the next.
import browser
import icons { Icon }
import router
import widgets/dialog
import widgets/tabs
import widgets/toasts
import ./new_number { number_after }
import ./replay
import ./session
import ./yard { SecretNumber, Yard, secret_numbers }

pub view YardTabs() {
  <tabs.Tabs
    id="yards"
    class="yards"
    aria-label="Yards"
    items={Yard.all}
    selected={session.current.yard}
    on.select={session.go_to(value)}
  >
    view label(yard) {
      (stars, has_ribbon) = prizes_shown(yard)
      <span class="yard">
        {yard.title}
        <span class="prizes">
          <span class="yard-stars" role="img" aria-label="{stars} of 3 stars">
            for star in 0..3 {
              <span class.earned={star < stars}><Icon name={icons.star}/></span>
            }
          </span>
          if has_ribbon {
            <span class="yard-ribbon" role="img" aria-label="Ribbon">
              <Icon name={icons.award}/>
            </span>
          }
        </span>
      </span>
    }
  </tabs.Tabs>
}

fn prizes_shown(yard: Yard) -> (Int, Bool) {
  visit = session.visit_to(yard)
  if replay.is_in_suspense and yard == session.current.yard {
    (visit.earlier_stars, visit.earlier_ribbon)
  } else {
    (visit.best_stars(), visit.has_ribbon())
  }
}

pub action new_secret() {
  skip if running

  yard = session.current.yard
  await offer(yard, number_after(session.visit_to(yard), Random.below(secret_numbers)))
}

// Goes to a secret, but asks first if a new game would replace one that's under way.
fn offer(yard: Yard, number: SecretNumber) {
  before = session.visit_to(yard)
  if before.is_under_way() and before.game.number != number and not before.keeps(number) {
    warning = if before.kept is none {
      ""
    } else {
      " The earlier game that it kept will be rubbed out."
    }

    is_sure = await dialog.confirm(
      "Give up on this secret?",
      detail: "{yard.title} will keep this game, and you can go back to it.{warning}",
      accept: "Give it up",
      decline: "Keep going",
    )
    if not is_sure { return }
  }

  _ = session.open_secret(before, number)
}

// If the button goes, the focus mustn't go with it.
pub fn go_back() {
  session.go_back()
  if not session.can_go_back { Window.focus("stage") }
}

pub action share() {
  skip if running

  if not session.save_secret() { return }
  page = "{window.location.origin}{window.location.pathname}"
  link = "{page}?yard={session.current.yard.name}&secret={session.current.number}"
  if await Clipboard.write(link) {
    toasts.show("Link copied. Whoever opens it gets this same secret.", kind: :success)
  } else {
    toasts.show("Send a friend this link: {link}", duration: 0s)
  }
}

// An address such as ?yard=fair&secret=123 opens that secret. It's then taken out of the address,
// so that a reload doesn't go back to it.
task open_link {
  (name, digits) = (router.query("yard"), router.query("secret"))
  if name is none and digits is none { return }
  router.replace("/")
  if read_link(name else "", digits else "") is some((yard, number)) {
    await offer(yard, number)
  } else {
    toasts.show(
      "That link isn't to a secret, so this is your own game.",
      kind: :warning,
      duration: 0s,
    )
  }
}

fn read_link(name: Str, digits: Str) -> (Yard, SecretNumber)? {
  (try Yard.from_name(name), try SecretNumber.of(try digits.to_int()))
}
