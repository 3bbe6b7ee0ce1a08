import icons { Icon }
import widgets/dialog
import widgets/tabs
import widgets/toasts
import widgets/tooltips
import ./ending { VerdictPanel }
import ./guess_panel { GuessPanel }
import ./help { HelpButton }
import ./layout
import ./notebook { Notebook }
import ./peek { LateSkipCover }
import ./replay
import ./session
import ./slate_panel { SlatePanel }
import ./stage { Stage }
import ./welcome { Welcome }
import ./yard_bar { YardTabs }

view Page() {
  <div class="page">
    <header>
      <h1>"The Counting-Out Secret"</h1>
      <YardTabs/>
      <div class="tools">
        if session.can_go_back {
          <button class="ghost" on.click={yard_bar.go_back()}>
            <Icon name={icons.arrow_left}/>"Go back"
          </button>
        }
        <button class="ghost" on.click={yard_bar.new_secret()}>
          <Icon name={icons.dices}/>"New secret"
        </button>
        <button class="ghost" on.click={yard_bar.share()}><Icon name={icons.link}/>"Share"</button>
        <HelpButton/>
      </div>
    </header>
    <main>
      <tabs.Panel id="yards" class="game" style.--picture-shape="{layout.width / layout.height}">
        <Stage/>
        <Panels/>
      </tabs.Panel>
    </main>
    <LateSkipCover/>
    <dialog.ConfirmDialog/>
    <toasts.ToastList/>
    <tooltips.Tooltips/>
  </div>
}

view Panels() {
  <div class="panels">
    if session.current.phase is :over(answer) {
      if not replay.is_in_suspense { <VerdictPanel answer={answer}/> }
      <Notebook/>
    } else {
      if peek.clues_seen.is_empty() { <Welcome yard={session.current.yard}/> }
      <Notebook/>
      <GuessPanel/>
    }
    <SlatePanel key={session.which_game}/>
  </div>
}
