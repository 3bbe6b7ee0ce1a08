// What the player is told about a yard before playing a ring in it.
import ./yard { Yard }

table rumor(yard: Yard) -> Str {
  :school => "The little ones here have no tricks, and hats make no difference. How many beats is their rhyme?"
  :green  => "They say that on the green, anyone in a hat is skipped. It may only be a story."
  :fair   => "At the fair they may skip hats, and the ring may turn round after every catch."
  :night  => "By lantern light, anything goes: hats skipped, the ring reversed, even two verses taking turns."
}

pub view Welcome(yard: Yard) {
  <section class="chalkboard" aria-label="About this yard">
    <h2>"Nobody will say the rhyme aloud."</h2>
    <p>
      "The children pass under the arch, one to a beat, starting with number 1. On the last beat it drops and catches someone, and so on until one is left. Work out the rhyme, and you'll know where to stand in the big game."
    </p>
    <p class="rumor">{rumor(yard)}</p>
  </section>
}
