// One pair of the form: a field for each language, and what the check makes of the two.
import ../caution { cautions }
import ../check { check }
import ../desk
import ../language { Language }
import ../notice { Notice }
import ../section { Section }
import ../words { say, section_name }
import ./caution_list { CautionList }
import ./findings { Findings }
import ./half_field { HalfField }
import ./revision { Revision }
import ./sign_off { ReasonForm, SignOff }
import ./stage_badge { StageBadge }

pub view PairCard(notice: Notice, section: Section) {
  live pair = notice.pair(section)
  live texts = @pair.texts
  live findings = check(@texts, desk.directory)
  live stage = @pair.stage(desk.directory)
  live is_signed = @stage == :approved or notice.is_final()
  live is_compared = @stage is not :missing(_)

  <section class="pair" tabindex="-1" id="pair-{section.name}" aria-label={section_name(section)}>
    <header>
      <h2>{section_name(section)}</h2>
      <span role="status"><StageBadge stage={@stage} is_left_out={@pair.is_left_out()}/></span>
      <SignOff notice={notice} section={section} stage={@stage}/>
    </header>
    <div class="halves">
      for language in Language.all {
        <HalfField
          text={@texts.get(language)}
          language={language}
          findings={@findings}
          is_compared={@is_compared}
          id="half-{section.name}-{language.code}"
          class.stale={@pair.is_stale(language)}
          aria-label={say(:half(section_name(section), language))}
          readonly={notice.is_final()}
          prompt={if @pair.is_left_out() { "" } else { prompt(section, language) }}
          on.input={desk.write(notice.id, section, language, value)}
        />
      }
    </div>
    <Revision pair={@pair} on.confirm={desk.confirm(notice, section)}/>
    if @is_compared {
      <Findings
        texts={@texts}
        findings={@findings}
        is_open={not @is_signed}
        on.correct={desk.correct(notice.id, section, value)}
      />
      if @stage != :approved {
        <CautionList cautions={cautions(section, @texts, @findings)}/>
      }
    }
    if @stage == :needs_reason and not notice.is_final() {
      <ReasonForm notice={notice} section={section}/>
    }
    if @is_signed and @pair.approval is some(approval) and not approval.reason.is_empty() {
      <p class="reason">{say(:accepted_because(approval.reason))}</p>
    }
  </section>
}

// Each field prompts in its own language, whichever one the page is in.
table prompt(section: Section, language: Language) -> Str {
  :title        | :english => "What is the notice about?"
  :title        | :french  => "Quel est l’objet de l’avis?"
  :places       | :english => "Such as Kent County or Grand Falls"
  :places       | :french  => "Par exemple, comté de Kent ou Grand-Sault"
  :deadlines    | :english => "Such as 4:30 p.m. on March 1, 2027"
  :deadlines    | :french  => "Par exemple, le 1er mars 2027 à 16 h 30"
  :fees         | :english => "Such as $1,250.50"
  :fees         | :french  => "Par exemple, 1 250,50 $"
  :instructions | :english => "What should people do, and whom can they call?"
  :instructions | :french  => "Que faut-il faire, et qui appeler?"
}
