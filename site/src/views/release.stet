// The buttons that make both notices final and both drafts again, and the warning on a final one.
import icons { Icon }
import locale
import widgets/dialog
import ../desk
import ../notice { Notice }
import ../section { Section }
import ../words { say, section_name }
import ./screens { go_to }

pub view FinalizeButton(notice: Notice, unfinished: [Section]) {
  <button class="primary" disabled={not unfinished.is_empty()} on.click={finalize(notice.id)}>
    <Icon name={icons.stamp}/>{say(:finalize)}
  </button>
  if not unfinished.is_empty() {
    <small class="muted to-approve">
      {say(:still_to_approve(locale.list(unfinished.map(section_name))))}
    </small>
  }
}

fn finalize(id: Int) {
  if desk.finalize(id) { go_to(:preview) }
}

// A new name or a newer reader can find a difference in a notice that's already final.
pub fn lapse_warning(notice: Notice) -> Text? {
  if not notice.is_final() { return none }
  sections = notice.unfinished(desk.directory)
  if sections.is_empty() { none } else { say(:lapsed(locale.list(sections.map(section_name)))) }
}

pub view ReopenButton(notice: Notice) {
  <button class="outlined" on.click={ask_to_reopen(notice.id)}>
    <Icon name={icons.lock_open}/>{say(:reopen)}
  </button>
}

action ask_to_reopen(id: Int) {
  skip if running

  if await dialog.confirm(
    say(:reopen_question),
    detail: say(:reopen_detail),
    accept: say(:reopen_both),
  ) {
    desk.reopen(id)
    go_to(:form)
  }
}
