// One pair of the form, with a field for each language.
import ../desk
import ../language { Language }
import ../notice { Notice, Section }
import ../words { say, section_name }

pub view PairCard(notice: Notice, section: Section) {
  <section class="pair" id="pair-{section.name}" aria-label={section_name(section)}>
    <header><h2>{section_name(section)}</h2></header>
    <div class="halves">
      for language in Language.all {
        <textarea
          lang={language.code}
          aria-label={say(:half(section_name(section), language))}
          value={notice.pair(section).texts.get(language)}
          on.input={desk.write(notice.id, section, language, value)}
        ></textarea>
      }
    </div>
  </section>
}
