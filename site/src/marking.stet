// Changing the slate, taking changes back, and having it checked.
import extra/undo
import ./peek
import ./session
import ./slate { Check, Group, Slate }

var history = undo.History<Slate>.new(max_steps: Size.max_items())

live sheet = (session.which_game, session.slate)

// This is the sheet as this tab's own last change left it.
var own_sheet = @sheet

pub live can_undo = @history.can_undo()

task end_history {
  restart on @sheet

  if @sheet != @own_sheet { @history.clear() }
}

pub fn mark(group: Group, is_crossed_out: Bool) {
  before = session.slate
  if session.set_slate(before.marked(session.current.yard, group, is_crossed_out)) {
    record(before)
  }
}

pub fn mark_for_me() {
  before = session.slate
  if session.mark_for_me(peek.unseen) { record(before) }
}

fn record(before: Slate) {
  if session.slate != before { @history.record(before) }
  @own_sheet = @sheet
}

// If the change is dropped, its step is put back.
pub fn take_back() {
  var slate = copy session.slate
  if not @history.undo(edit slate) { return }
  if session.set_slate(slate) { @own_sheet = @sheet } else { @history.redo(edit slate) }
}

pub var checked: Check? = none

pub fn check_slate() { @checked = session.check_slate(peek.unseen) }

task forget_check {
  restart on @sheet, peek.clues_seen

  @checked = none
}
