// The screen where a notice is written and reviewed.
import ../desk
import ../example { is_example }
import ../notice { Notice }
import ../pair { Pair }
import ../section { Section }
import ../words { say, section_name }
import ./notice_list { NewNoticeButton }
import ./pair_card { PairCard }
import ./release { FinalizeButton, ReopenButton }
import ./sending { SaveCopyButton }
import ./stage_badge { StageBadge }

pub view Form() {
  <title>{say(:page_name)}</title>
  <main>
    <header>
      <hgroup>
        <h1>{say(:page_name)}</h1>
        <p>
          {say(:tagline)}
          if desk.open_notice is some(notice) and is_example(notice) {
            <strong>" {say(:example_note)}"</strong>
          }
        </p>
      </hgroup>
      <NewNoticeButton/>
    </header>
    if desk.open_notice is some(notice) {
      <div class="pairs" key={notice.id}>
        for section in Section.all { <PairCard notice={notice} section={section}/> }
      </div>
      <Progress notice={notice}/>
    } else {
      <p class="empty">{say(:none_open)}</p>
    }
  </main>
}

view Progress(notice: Notice) {
  live unfinished = notice.unfinished(desk.directory)
  live approved = Section.all.size - @unfinished.size

  <aside aria-label={say(:review)}>
    <h2>{say(:review)}<small class="tally">{say(:approved_count(@approved))}</small></h2>
    <progress
      aria-label={say(:approved_count(@approved))}
      max={Section.all.size}
      value={@approved}
    ></progress>
    <ol>
      for section in Section.all {
        <Step section={section} pair={notice.pair(section)}/>
      }
    </ol>
    if notice.is_final() {
      <p class="alert success">{say(:locked)}</p>
      <ReopenButton notice={notice}/>
    } else {
      <label>
        {say(:reviewer)}
        <input autocomplete="name" value={desk.reviewer} on.input={desk.set_reviewer(value)}/>
      </label>
      <SaveCopyButton id={notice.id}/>
      <FinalizeButton notice={notice} unfinished={@unfinished}/>
    }
  </aside>
}

view Step(section: Section, pair: Pair) {
  live stage = pair.stage(desk.directory)

  <li>
    <a href="#pair-{section.name}">{section_name(section)}</a>
    <StageBadge stage={@stage} is_left_out={pair.is_left_out()}/>
  </li>
}
