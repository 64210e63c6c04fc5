// The screen that lists the official names, and takes an editor's own.
import fields
import icons { Icon }
import extra/data_table
import widgets/toasts
import ../cabinet { NameRefusal }
import ../desk
import ../language { Both }
import ../official_names { official_names }
import ../words { say }

data NameRow { english: Text, french: Text, is_added: Bool }
NameRow is fields.Fields

live rows = desk.added_names.reversed().map(name => row_for(name, true))
  + official_names.map(name => row_for(name, false))

fn row_for(name: Both, is_added: Bool) -> NameRow {
  NameRow { english: name.english, french: name.french, is_added }
}

pub view Names() {
  live columns = [
    data_table.column("english", say(:english)),
    data_table.column("french", say(:french)),
    data_table.actions_column(say(:actions)),
  ]
  live table = data_table.table(@rows, row => row.english, @columns)

  <title>"{say(:names)} · {say(:page_name)}"</title>
  <main class="flow">
    <hgroup><h1>{say(:names)}</h1><p>{say(:names_detail)}</p></hgroup>
    <NameForm/>
    <div class="sheet stack">
      <data_table.Search table={@table}/>
      <data_table.Table table={@table} label={say(:names)}>
        view cell(row, field) {
          match field {
            "english" => <span lang="en">{row.english}</span>
            "french" => <span lang="fr">{row.french}</span>
            else => if row.is_added {
              <button
                class="icon ghost"
                aria-label={say(:remove_name(row.english))}
                on.click={desk.remove_name(row.english)}
              >
                <Icon name={icons.trash_2}/>
              </button>
            }
          }
        }
      </data_table.Table>
      <data_table.Footer table={@table}/>
    </div>
  </main>
}

view NameForm() {
  var name = Both {}
  var refusal: NameRefusal? = none

  fn submit() {
    @refusal = desk.add_name(@name)
    if @refusal is none {
      @name = Both {}
      toasts.show(say(:name_added), kind: :success)
      Window.focus("english-name")
    }
  }

  <form class="sheet" on.submit={submit()} on.input={@refusal = none}>
    <label>
      {say(:english_name)}
      <input id="english-name" lang="en" placeholder="Main Street" value={edit @name.english}/>
    </label>
    <label>
      {say(:french_name)}<input lang="fr" placeholder="rue Main" value={edit @name.french}/>
    </label>
    <button class="primary">{say(:add_name)}</button>
    if @refusal is some(refusal) {
      <p class="danger" role="alert">{say(:name_refused(refusal))}</p>
    }
  </form>
}
