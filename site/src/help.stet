// The rules, in the player's words.
import icons { Icon }
import widgets/dialog
import ./rhyme { fewest_beats, most_beats }

pub view HelpButton() {
  var is_open = false

  <button class="ghost" on.click={@is_open = true}>
    <Icon name={icons.circle_question_mark}/>"How to play"
  </button>
  if @is_open {
    <dialog.Dialog class="help" aria-label="How to play" on.close={@is_open = false}>
      <h2 tabindex="-1" autofocus>"How to play"</h2>
      <Rules/>
      <button class="primary" on.click={@is_open = false}>"Back to the yard"</button>
    </dialog.Dialog>
  }
}

view Rules() {
  <p>
    "The children walk under the arch, number 1 first, to a silent rhyme of {fewest_beats} to {most_beats} beats. Each child takes one beat, and on the last, the arch drops. That child sits down, and the rhyme starts again with the next, until one is left."
  </p>
  <ol>
    <li>
      <strong>"Play a few rings."</strong>
      " You choose who stands where, and see only the first catch and the last child left."
    </li>
    <li>
      <strong>"Make a guess."</strong>
      " It's checked against what you saw, and you can rehearse it as often as you like."
    </li>
    <li>
      <strong>"Join the big game,"</strong> " name the rhyme, and stand in the one safe place."
    </li>
  </ol>
  <h3>"The secret customs"</h3>
  <p>"The Schoolyard has none. Each later yard adds one that its rhyme may or may not have."</p>
  <ul>
    <li>
      <strong>"Hats are skipped."</strong>
      " A child in a hat takes no beat. Once only hats are left, they all count."
    </li>
    <li>
      <strong>"The ring reverses."</strong>
      " After every catch it walks the other way, starting with the caught child's neighbor."
    </li>
    <li><strong>"Two verses."</strong> " They have different lengths, and take turns."</li>
  </ul>
  <p>
    "There's a star for being safe, one for naming the rhyme, and one more if your rings had ruled out every other."
  </p>
}
