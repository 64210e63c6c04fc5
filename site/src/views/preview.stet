// The screen that shows both notices as the public will see them, and hands them over once final.
import icons { Icon }
import locale
import time
import widgets/toasts
import ../desk
import ../edition { Document, Edition, draft, imprint, publish }
import ../language { Language }
import ../notice { Notice }
import ../words { say }
import ./release { FinalizeButton, ReopenButton, lapse_warning }

pub view Preview() {
  <title>"{say(:preview)} · {say(:page_name)}"</title>
  <main class="flow">
    if desk.open_notice is some(notice) {
      if publish(notice) is some(edition) and issue_day(notice) is some(day) {
        <Final notice={notice} edition={edition} day={day}/>
      } else {
        <Draft notice={notice}/>
      }
    } else {
      <p class="empty">{say(:none_open)}</p>
    }
  </main>
}

fn issue_day(notice: Notice) -> time.Date? { locale.local_date(try notice.finalized_at) }

view Draft(notice: Notice) {
  <header class="toolbar">
    <hgroup><h1>{say(:draft_heading)}</h1><p>{say(:draft_detail)}</p></hgroup>
    <div class="finalize">
      <FinalizeButton notice={notice} unfinished={notice.unfinished(desk.directory)}/>
    </div>
  </header>
  <div class="papers">
    for language in Language.all {
      <Paper document={draft(notice, language)} imprint={none}/>
    }
  </div>
}

view Final(notice: Notice, edition: Edition, day: time.Date) {
  fn download() {
    page = edition.as_html(day).text()
    Files.download(Files.from_bytes("notice-avis-{day}.html", "text/html", page))
  }

  <header class="toolbar">
    <hgroup><h1>{say(:final_heading)}</h1><p>{say(:final_detail)}</p></hgroup>
    <div class="row">
      <button class="primary" on.click={download()}>
        <Icon name={icons.download}/>{say(:download)}
      </button>
      <button class="outlined" on.click={copy_text(edition.as_text(day))}>
        <Icon name={icons.clipboard}/>{say(:copy_both)}
      </button>
      <button class="outlined" on.click={Window.print()}>
        <Icon name={icons.printer}/>{say(:print)}
      </button>
      <ReopenButton notice={notice}/>
    </div>
  </header>
  if lapse_warning(notice) is some(warning) {
    <p class="alert warning" role="alert">
      <Icon name={icons.triangle_alert}/>
      <span><strong class="lapsed">{warning}</strong><br/>{say(:lapsed_detail)}</span>
    </p>
  }
  <div class="papers">
    <Paper document={edition.english} imprint={imprint(:english, day, edition.number)}/>
    <Paper document={edition.french} imprint={imprint(:french, day, edition.number)}/>
  </div>
}

action copy_text(text: Text) {
  skip if running

  if await Clipboard.write(text) {
    toasts.show(say(:copied), kind: :success)
  } else {
    toasts.show(say(:not_copied), kind: :error)
  }
}

// A paper that has no imprint is stamped as a draft, which shows on a printout too.
view Paper(document: Document, imprint: Text?) {
  <article class="paper light" lang={document.language.code}>
    <p class="banner">
      {document.banner()}
      if imprint is none {
        <span class="stamp">
          if document.language == :english { "Draft" } else { "Ébauche" }
        </span>
      }
    </p>
    <h2><Typed text={document.title}/></h2>
    for part in document.parts key part.heading {
      <h3>{part.heading}</h3>
      <p class="body"><Typed text={part.body}/></p>
    }
    if imprint is some(line) { <footer>{line}</footer> }
  </article>
}

// Each tab is marked, so that the styles can keep it wide.
view Typed(text: Str) {
  for at, cell in text.split('\t').list() key at {
    if at > 0 { <span class="tab">"\t"</span> }
    {cell}
  }
}
