// The same player sits down to two secrets that give the same clues, and has to see the same page.
import json
import test_tabs { BrowserTab, css, open_tab, wait }
import ./helpers { number_of, save_in }
import ./lineup { Child }
import ./progress { Progress }
import ./rhyme { Beats }
import ./yard { SecretNumber, Yard }

with test_tabs

type Step =
  | call(Child)
  | play
  | play_and_skip
  | suggest
  | guess(Beats)
  | rehearse
  | reload
  | get_help

// The walk below leaves out the scenery, and the parts of each child.
const worth_entering = ":not(.figure, .keeper, [aria-hidden])"

// Adds the classes and styles of an element and what's inside it, which say how it's drawn.
fn note_drawing(tab: BrowserTab, path: Str, edit notes: List<Text>) {
  for name in ["class", "style"] { notes.push(tab.attribute(css(path), name) else "") }
  for child in 1..=tab.count(css("{path}{worth_entering} > *")) {
    note_drawing(tab, "{path} > :nth-child({child})", edit notes)
  }
}

fn look(tab: BrowserTab, edit notes: List<Text>) {
  notes.push(tab.screen())
  notes.extend(tab.texts(css("#stage, .beads .caught, .beads .left")))
  notes.extend(tab.texts(css(".rhyme.crossed-out")))
  notes.push(tab.attribute(css("meter"), "value") else tab.value(css("meter")))
  note_drawing(tab, "#stage", edit notes)
}

fn click_if_offered(tab: BrowserTab, target: Str) {
  if tab.count(target) == 1 and tab.is_enabled(target) { tab.click(target) }
}

// Returns all that the player sees along the way.
fn watch(tab: BrowserTab, steps: [Step]) -> List<Text> {
  var notes = List<Text>()
  look(tab, edit notes)
  for step in steps {
    match step {
      :call(child) => tab.click(css(".bench button", text: child.title))
      :suggest => click_if_offered(tab, "Suggest a ring")
      :guess(beats) => tab.click("{beats} beats")
      :reload => tab.reload()
      :get_help => for label in ["Check my slate", "Mark it for me"] {
        tab.click(label)
        notes.push(tab.screen())
      }
      :play => {
        click_if_offered(tab, css("#play"))
        for moment in 0..26 {
          if moment % 6 == 2 { look(tab, edit notes) } else { notes.push(tab.screen()) }
          wait(250ms)
        }
      }
      :play_and_skip => {
        click_if_offered(tab, css("#play"))
        click_if_offered(tab, "Skip")
      }
      :rehearse => {
        click_if_offered(tab, "Rehearse it")
        wait(2s)
        look(tab, edit notes)
        click_if_offered(tab, "Done")
      }
    }

    look(tab, edit notes)
  }

  notes
}

fn compare_with_rival(yard: Yard, number: SecretNumber, steps: [Step]) {
  ours = open_tab("/?yard={yard.name}&secret={number}", browser: "ours")
  seen = watch(ours, steps)
  save = json.decode<Progress>(save_in(ours))
  rivals = save.visit(yard, number).game.survivors().filter(theory => theory != yard.secret(number))
  rival = number_of(yard, rivals.last() else panic("the steps left no other secret"))
  seen_by_rival = watch(open_tab("/?yard={yard.name}&secret={rival}", browser: "theirs"), steps)
  for i, note in seen { expect seen_by_rival.get(i) == note }
  expect seen_by_rival.size == seen.size
}

test "two secrets with the same clues give the same page, moment by moment" {
  set_time_limit(120s)
  yard = each(Yard.school, Yard.green, Yard.fair, Yard.night)
  steps: List<Step> = [
    :call(:ada), :call(:ben), :play, :get_help, :guess(4), :rehearse, :suggest, :reload,
  ]
  compare_with_rival(yard, 0, steps)
}

test "two secrets with the same clues are offered the same rings, with no clues and with two" {
  set_time_limit(120s)

  // A suggested ring would soon leave no rival, so a reload puts the opening ring back.
  steps: List<Step> = [:suggest, :reload, :play_and_skip, :call(:ada), :play_and_skip, :suggest]
  compare_with_rival(:night, each(0..3), steps)
}
