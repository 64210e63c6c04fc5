// What a working copy would do to one pair, and any choice between two versions of a half.
import icons { Icon }
import extra/diff_view
import extra/prose_diff
import ../desk
import ../language { Language }
import ../merge { Choices, Clash, Side }
import ../pair { Pair, is_blank }
import ../reading/directory { Directory }
import ../section { Section }
import ../words { say, section_name }
import ./sign_off { signature }
import ./stage_badge { StageBadge }

// `before` is none in a notice that's new here. `directory` has the names that will be added.
pub view PairChange(
  section: Section,
  before: Pair?,
  after: Pair,
  directory: Directory,
  clashes: [Clash],
  edit choices: Choices,
) {
  live is_decided = clashes.all(clash => @choices.has(clash))
  live stage = after.stage(directory)
  live earlier_stage = before?.stage(desk.directory)
  live is_same = before is some(pair)
    and (pair.texts, pair.approval, @earlier_stage) == (after.texts, after.approval, some(@stage))

  <section id="change-{section.name}" aria-label={section_name(section)}>
    <header>
      <h3>{section_name(section)}</h3>
      <span class="stages" role="status">
        if before is some(pair)
            and @earlier_stage is some(stage)
            and not (@is_same and @is_decided) {
          <StageBadge stage={stage} is_left_out={pair.is_left_out()}/>
          <Icon name={icons.arrow_right}/><span class="sr-only">{say(:becomes)}</span>
        }
        if @is_decided {
          <StageBadge stage={@stage} is_left_out={after.is_left_out()}/>
        } else {
          <span class="badge stage warning">{say(:needs_choice)}</span>
        }
      </span>
      if @is_same and @is_decided { <small class="unchanged">{say(:no_change)}</small> }
    </header>
    for language in Language.all {
      (earlier, text) = (before?.texts.get(language) else "", after.texts.get(language))
      if clashes.first_where(it => it.language == language) is some(clash) {
        <Choice clash={clash} choices={edit @choices}/>
      } else if not (is_blank(earlier) and is_blank(text))
          and not (@is_same and clashes.is_empty()) {
        <Half language={language} earlier={earlier} text={text}/>
      }
    }
    if @is_decided and @stage == :approved and not @is_same and after.approval is some(approval) {
      <p class="signature">{signature(approval)}</p>
      if not approval.reason.is_empty() {
        <p class="signature">{say(:accepted_because(approval.reason))}</p>
      }
    }
  </section>
}

view Half(language: Language, earlier: Str, text: Str) {
  <div class="half" lang={language.code}>
    <span class="language-tag">{language.code}</span>
    if earlier == text {
      <p class="words">{text}</p>
    } else if is_blank(earlier) {
      <p class="words tone-same"><ins>{text}</ins></p>
    } else {
      <diff_view.Prose before={prose_diff.from_text(earlier)} after={prose_diff.from_text(text)}/>
    }
  </div>
}

view Choice(clash: Clash, edit choices: Choices) {
  <fieldset>
    <legend>{say(:choose_half(say(:half(section_name(clash.section), clash.language))))}</legend>
    for side in Side.all {
      text = if side == :here { clash.here } else { clash.file }
      <label>
        <input
          type="radio"
          name="choice-{clash.section.name}-{clash.language.code}"
          value={side.name}
          checked={@choices.get(clash) == side}
          on.change={@choices[clash] = side}
        />
        <span>
          <small>
            {say(if side == :here { :in_this_browser } else { :in_the_file })}
          </small>" "
          if is_blank(text) {
            <em class="words">{say(:empty)}</em>
          } else {
            <span class="words" lang={clash.language.code}>{text}</span>
          }
        </span>
      </label>
    }
  </fieldset>
}
