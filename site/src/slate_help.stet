// The slate's help, and what any help costs.
import icons { Icon }
import ./marking
import ./session

pub view SlateHelp() {
  <div class="slate-help" role="group" aria-label="Help">
    <div class="row">
      <button class="small" aria-describedby="help-cost" on.click={marking.check_slate()}>
        <Icon name={icons.lightbulb}/>"Check my slate"
      </button>
      <button class="small" aria-describedby="help-cost" on.click={marking.mark_for_me()}>
        <Icon name={icons.lightbulb}/>"Mark it for me"
      </button>
    </div>
    <div class="words">
      <p id="help-cost" class="muted" aria-live="polite">
        if session.is_helped {
          "This game is helped, so it can't earn a ribbon."
        } else {
          "These two and Suggest a ring are help. A helped game can still earn three stars, but not the ribbon."
        }
      </p>
      <div class="checked" role="status">
        if marking.checked is some(check) {
          <p>"Open, but ruled out by your rings: " <strong>"{check.ruled_out}"</strong></p>
          <p>"Crossed out, but still fitting: " <strong>"{check.still_fit}"</strong></p>
        }
      </div>
    </div>
  </div>
}
