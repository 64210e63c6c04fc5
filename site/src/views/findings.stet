// What the check found in a pair: each difference in full, and then the facts that match.
import icons { Icon }
import unicode
import ../correction { Correction, propose }
import ../desk
import ../fact { Doubt, Fact }
import ../language { Both, Language }
import ../marking { tone_of }
import ../matching { Finding }
import ../words { page_language, say }

// Corrections are offered only while the pair `is_open` for review.
pub view Findings(texts: Both, findings: [Finding], is_open: Bool, on.correct: Correction) {
  live matches = findings.filter(finding => finding.is_match())

  for at, finding in findings.filter(finding => not finding.is_match()) key at {
    <Difference
      texts={texts}
      findings={findings}
      finding={finding}
      is_open={is_open}
      on.correct={on.correct(value)}
    />
  }
  if not @matches.is_empty() {
    <ul class="matches tone-same" aria-label={say(:matching_facts)}>
      for at, finding in @matches key at {
        <li>
          <Icon name={icons.check}/>
          <span lang="en">{finding.english?.words else ""}</span>
          <span class="equals">" = "</span>
          <span lang="fr">{finding.french?.words else ""}</span>
        </li>
      }
    </ul>
  }
}

view Difference(
  texts: Both,
  findings: [Finding],
  finding: Finding,
  is_open: Bool,
  on.correct: Correction,
) {
  <div class="difference tone-{tone_of(finding).name}">
    <h3><Icon name={icons.triangle_alert}/>{headline(finding)}</h3>
    for language in Language.all {
      <div class="side">
        <span class="language-tag">{language.code}</span>
        if finding.get(language) is some(fact) {
          <strong lang={language.code}>{fact.words}</strong>
          if explain(fact, language) is some(explanation) {
            <span class="reading">{explanation}</span>
          }
        } else {
          <span class="reading">{say(:not_mentioned)}</span>
        }
        if is_open
            and propose(texts, findings, finding, language, desk.directory) is some(correction) {
          <button class="small outlined" on.click={on.correct(correction)}>
            {say(:change_to(correction.words))}
          </button>
        }
      </div>
    }
  </div>
}

fn headline(finding: Finding) -> Text {
  kind = say(:kind(finding.kind()))
  if finding.english?.value is some(:unclear(_, _))
      or finding.french?.value is some(:unclear(_, _)) {
    return say(:unclear(kind))
  }

  if finding.french is none { return say(:only_in(kind, :english)) }
  if finding.english is none { say(:only_in(kind, :french)) } else { say(:differs(kind)) }
}

// Says what the words were taken to mean, unless that would only repeat them.
fn explain(fact: Fact, language: Language) -> Text? {
  if fact.value is :unclear(_, doubt) { return explain_doubt(doubt, language) }
  reading = try fact.written(page_language())
  is_repeat = unicode.words(fact.words).join(" ").contains(unicode.words(reading).join(" "))
  if is_repeat or fact.value is :name(_) | :phone(_, _) { none } else { say(:reads_as(reading)) }
}

fn explain_doubt(doubt: Doubt, language: Language) -> Text {
  say(match doubt {
    :bad_numeral => :bad_numeral(language)
    :no_such_time => :no_such_time
    :no_half => :no_half
    :no_such_date => :no_such_date
    :unknown_order => :unknown_order
    :wrong_weekday(actual) => :wrong_weekday(actual.written(page_language()))
    :untranslated(name) => :untranslated(name.get(language))
  })
}
