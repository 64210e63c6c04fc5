// Where a pair stands, in a few words.
import icons { Icon }
import ../pair { Stage }
import ../words { say }

pub view StageBadge(stage: Stage, is_left_out: Bool) {
  <span
    class="badge stage"
    class.success={stage == :approved}
    class.primary={stage == :ready}
    class.warning={stage is :stale(_) | :needs_reason}
    class.danger={stage == :conflicting}
  >
    match stage {
      :empty => "{say(:empty)}"
      :missing(language) => "{say(:missing(language))}"
      :stale(language) => { <Icon name={icons.history}/>{say(:stale(language))} }
      :conflicting => { <Icon name={icons.triangle_alert}/>{say(:conflicting)} }
      :needs_reason => "{say(:needs_reason)}"
      :ready => "{say(:ready)}"
      :approved if is_left_out => "{say(:left_out)}"
      :approved => { <Icon name={icons.check}/>{say(:approved)} }
    }
  </span>
}
