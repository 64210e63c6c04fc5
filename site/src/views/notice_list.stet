// The screen that lists every notice, with what's left to do in each.
import fields
import icons { Icon }
import locale
import extra/data_table
import widgets/dialog
import widgets/toasts
import ../desk
import ../language { Language }
import ../notice { Notice }
import ../section { Section }
import ../words { page_language, say, section_name }
import ./receiving { OpenCopyButton }
import ./release { lapse_warning }
import ./screens { go_to }

data Summary {
  id: Int,
  title: Text,
  other_title: Text,
  status: Text,
  warning: Text,
  stale: Text,
  is_final: Bool,
}

Summary is fields.Fields

pub view NoticeList() {
  live columns = [
    data_table.column("title", say(:notice), also_shows: ["other_title"]),
    data_table.column("status", say(:status), also_shows: ["warning"]),
    data_table.column("stale", say(:stale_translations)),
    data_table.actions_column(say(:actions), width: 176),
  ]
  live table = data_table.table(
    desk.notices.reversed().map(summarize),
    row => "{row.id}",
    @columns,
    is_paged: false,
  )

  <title>"{say(:all_notices)} · {say(:page_name)}"</title>
  <main class="flow">
    <header>
      <hgroup><h1>{say(:all_notices)}</h1><p>{say(:kept_here)}</p></hgroup>
      <div class="row"><OpenCopyButton/><NewNoticeButton/></div>
    </header>
    <div class="sheet stack">
      <data_table.Search table={@table}/>
      <data_table.Table table={@table} label={say(:all_notices)} empty={say(:no_notices)}>
        view cell(row, field) {
          match field {
            "title" => <div class="titles">
              <button class="link" on.click={open(row.id)}>{row.title}</button>
              <small class="muted" lang={page_language().other().code}>{row.other_title}</small>
            </div>
            "status" => <div class="standing">
              <span class="badge" class.success={row.is_final and row.warning.is_empty()}>
                {row.status}
              </span>
              if not row.warning.is_empty() { <small class="lapsed">{row.warning}</small> }
            </div>
            "stale" => <span class="stale">{row.stale}</span>
            else => <div class="actions">
              <button
                class="ghost"
                aria-label={say(:duplicate_notice(row.title))}
                on.click={duplicate(row.id)}
              >
                <Icon name={icons.copy_icon}/><span class="wide-only">{say(:duplicate)}</span>
              </button>
              <button
                class="icon ghost"
                aria-label={say(:delete_notice(row.title))}
                on.click={ask_to_delete(row.id, row.title)}
              >
                <Icon name={icons.trash_2}/>
              </button>
            </div>
          }
        }
      </data_table.Table>
    </div>
  </main>
}

pub view NewNoticeButton() {
  <button class="outlined" on.click={start_notice()}>
    <Icon name={icons.plus}/>{say(:new_notice)}
  </button>
}

fn start_notice() {
  open(desk.add_notice())
  Window.focus("half-title-{page_language().code}")
}

// The focus goes to the first pair and not its field, where a second Enter would add to the title.
fn duplicate(id: Int) {
  open(desk.duplicate(id) else return)
  Window.focus("pair-title")
  toasts.show(say(:duplicated), kind: :success)
}

fn open(id: Int) {
  desk.open(id)
  go_to(:form)
}

action ask_to_delete(id: Int, title: Text) {
  skip if running

  is_sure = await dialog.confirm(
    say(:delete_question(title)),
    detail: say(:delete_detail),
    accept: say(:delete),
    is_destructive: true,
  )
  if is_sure { desk.delete(id) }
}

fn summarize(notice: Notice) -> Summary {
  title = notice.pair(:title)
  Summary {
    id: notice.id,
    title: if title.is_written(page_language()) {
      title.texts.get(page_language())
    } else {
      say(:untitled)
    },
    other_title: title.texts.get(page_language().other()),
    status: say(
      if notice.is_final() {
        :final
      } else {
        :approved_count(Section.all.size - notice.unfinished(desk.directory).size)
      }
    ),
    warning: lapse_warning(notice) else "",
    stale: Language.all.filter_map(language => stale_sections(notice, language)).join("; "),
    is_final: notice.is_final(),
  }
}

fn stale_sections(notice: Notice, language: Language) -> Text? {
  sections = Section.all.filter(section => notice.pair(section).is_stale(language))
  if sections.is_empty() {
    none
  } else {
    say(:stale_in(language, locale.list(sections.map(section_name))))
  }
}
