// The controls that approve a pair, or that show who did.
import locale
import storage
import ../desk
import ../notice { Notice }
import ../pair { Approval, Stage, is_blank }
import ../section { Section }
import ../words { say, section_name }

pub view SignOff(notice: Notice, section: Section, stage: Stage) {
  live name = section_name(section)

  <div class="sign-off">
    if (stage == :approved or notice.is_final())
        and notice.pair(section).approval is some(approval) {
      <small>{signature(approval)}</small>
      if not notice.is_final() {
        <button
          class="small ghost"
          aria-label={say(:withdraw_section(@name))}
          on.click={desk.withdraw(notice.id, section)}
        >
          {say(:withdraw)}
        </button>
      }
    } else if stage == :empty and not section.is_required {
      <button
        class="small"
        aria-label={say(:leave_out_section(@name))}
        on.click={_ = desk.approve(notice, section)}
      >
        {say(:leave_out)}
      </button>
    } else if stage != :needs_reason {
      if stage == :conflicting { <small>{say(:must_match)}</small> }
      <button
        class="small"
        class.primary={stage == :ready}
        aria-label={say(:approve_section(@name))}
        disabled={stage != :ready}
        on.click={_ = desk.approve(notice, section)}
      >
        {say(:approve)}
      </button>
    }
  </div>
}

// Approves a pair whose contacts, names, other numbers or order of values differ on purpose.
pub view ReasonForm(notice: Notice, section: Section) {
  // The tab keeps it, since this form goes whenever the screen or the pair's stage changes.
  live reason = storage.slot("reason-{notice.id}-{section.name}", Text(""), area: :session)

  <form on.submit={if desk.approve(notice, section, reason: @reason.value) { @reason.set("") }}>
    <label>
      {say(:why_different)}
      <input placeholder={say(:sample_reason)} value={@reason.value} on.input={@reason.set(value)}/>
    </label>
    <button
      class="primary"
      aria-label={say(:approve_section(section_name(section)))}
      disabled={is_blank(@reason.value)}
    >
      {say(:approve)}
    </button>
  </form>
}

pub fn signature(approval: Approval) -> Text {
  when = locale.date_time(approval.at)
  if approval.reviewer.is_empty() { when } else { "{approval.reviewer}, {when}" }
}
