// Crossing out or reopening many rhymes at once.
import ./marking
import ./rhyme { Beats, fewest_beats, most_beats }
import ./slate { Group }
import ./yard { Yard }

pub view GroupMarker(yard: Yard) {
  var group = Group {}
  live size = yard.theories().count(rhyme => @group.has(rhyme))

  <div class="group" role="group" aria-label="A group of rhymes">
    <div class="choices">
      <Length
        label={if yard.may_alternate { "First verse" } else { "Verse" }}
        chosen={edit @group.first}
      />
      if yard.may_alternate { <Length label="Second verse" chosen={edit @group.second}/> }
      if yard.may_skip_hats {
        <Custom label="Hats" yes="Skipped" no="Not skipped" chosen={edit @group.skips_hats}/>
      }
      if yard.may_reverse {
        <Custom label="Reversing" yes="Yes" no="No" chosen={edit @group.reverses}/>
      }
    </div>
    <div class="actions">
      <button class="small" on.click={marking.mark(@group, true)}>"Cross out group"</button>
      <button class="small" on.click={marking.mark(@group, false)}>"Reopen group"</button>
      <small class="group-size muted">{@size.with_noun("rhyme", "rhymes")}</small>
    </div>
  </div>
}

view Length(label: Str, edit chosen: Beats?) {
  <label>
    {label}
    <select value={edit @chosen}>
      <option value="">"Any"</option>
      for beats in fewest_beats..=most_beats { <option value="{beats}">"{beats} beats"</option> }
    </select>
  </label>
}

view Custom(label: Str, yes: Str, no: Str, edit chosen: Bool?) {
  <label>
    {label}
    <select
      value={@chosen.map(has_it => "{has_it}") else ""}
      on.change={@chosen = if value == "" { none } else { some(value == "true") }}
    >
      <option value="">"Either"</option>
      <option value="true">{yes}</option>
      <option value="false">{no}</option>
    </select>
  </label>
}
