// The rules, in the player's words.
import icons { Icon }
import widgets/dialog
import ./rhyme { fewest_beats, most_beats }

pub view HelpButton() {
  var is_open = false

  <button class="ghost" on.click={@is_open = true}>
    <Icon name={icons.circle_question_mark}/>"How to play"
  </button>
  if @is_open {
    <dialog.Dialog class="help" aria-label="How to play" on.close={@is_open = false}>
      <h2 tabindex="-1" autofocus>"How to play"</h2>
      <Rules/>
      <button class="primary" on.click={@is_open = false}>"Back to the yard"</button>
    </dialog.Dialog>
  }
}

view Rules() {
  <p>
    "The children walk under the arch, number 1 first, to a silent rhyme of {fewest_beats} to {most_beats} beats. Each child takes one beat, and on the last, the arch drops. That child sits down, and the rhyme starts again with the next, until one is left."
  </p>
  <ol>
    <li>
      <strong>"Play a few rings."</strong>
      " You choose who stands where, and see only the first catch and the last child left."
    </li>
    <li>
      <strong>"Make a guess."</strong>
      " It's checked against what you saw, and you can rehearse it as often as you like."
    </li>
    <li>
      <strong>"Join the big game,"</strong> " name the rhyme, and stand in the one safe place."
    </li>
  </ol>
  <h3>"The secret customs"</h3>
  <p>"The Schoolyard has none. Each later yard adds one that its rhyme may or may not have."</p>
  <ul>
    <li>
      <strong>"Hats are skipped."</strong>
      " A child in a hat takes no beat. Once only hats are left, they all count."
    </li>
    <li>
      <strong>"The ring reverses."</strong>
      " After every catch it walks the other way, starting with the caught child's neighbor."
    </li>
    <li><strong>"Two verses."</strong> " They have different lengths, and take turns."</li>
  </ul>
  <p>
    "There's a star for being safe, one for naming the rhyme, and one more if your rings had ruled out every other."
  </p>
  <SlateRules/>
  <GoingBackRules/>
}

view GoingBackRules() {
  <h3>"Going back"</h3>
  <p>
    "A game is under way once it has played a ring, until you answer. If New secret or a link replaces such a game, its yard keeps it, in place of any that it kept before. Any other game is simply replaced."
  </p>
  <p>
    <strong>"Go back"</strong>
    " then appears beside New secret, and brings the kept game back with its rings, guess, marks and help, and its big ring if you'd joined. A link to the kept game's secret does the same. Undo and your place in the big ring start afresh. If the game that you go back from is under way, it becomes the kept one, and otherwise it's gone. The yard keeps its stars and its ribbon either way."
  </p>
}

view SlateRules() {
  <h3>"The slate"</h3>
  <p>
    "It has every rhyme that the yard allows. Tap one to cross it out or reopen it, or choose Tap to guess, and tap one to make it your guess. Beside the count of open rhymes, the slate says how many of your rings that guess fits. The arrow keys move among them. You can also mark a whole group, in which a single verse counts as both first and second."
  </p>
  <p>
    "Your marks may be wrong, and nobody will tell you. They're saved, but they don't change the game, and a shared link doesn't carry them. Undo takes back one change at a time, until you reload, change yard or secret, go back, or mark the slate in another tab. Once you answer, the slate is fixed, and the verdict points out the secret."
  </p>
  <p>
    <strong>"The forecast"</strong>
    " is for the ring that you're arranging. An outcome is a first catch and a last child. The more outcomes your open rhymes give, and the fewer share the commonest, the more that ring can teach you. With twelve or fewer open, each is listed."
  </p>
  <h3>"Help and the ribbon"</h3>
  <ul>
    <li>
      <strong>"Check my slate"</strong>
      " counts the open rhymes that your rings rule out, and the crossed-out ones that still fit."
    </li>
    <li><strong>"Mark it for me"</strong> " leaves open just the rhymes that fit."</li>
    <li><strong>"Suggest a ring"</strong> " arranges a good one to play next."</li>
  </ul>
  <p>
    "None of them counts a ring that you're still watching for the first time. Any of them makes the game helped, and Undo can't take that back. The forecast, checking a guess and rehearsing are free."
  </p>
  <p>
    "Three stars without help earn the yard a ribbon, which it keeps. Help costs no stars, and each new game starts unhelped. A game that had played a ring before there were ribbons counts as helped."
  </p>
}
