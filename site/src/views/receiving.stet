// The button that opens a working copy, and the dialog that says what it would change.
import icons { Icon }
import locale
import uploads
import widgets/dialog
import widgets/toasts
import ../desk
import ../merge { Choices }
import ../opening { Changes, Lapse, NewName }
import ../reading/directory { Directory }
import ../section { Section }
import ../words { say, section_name, title_of }
import ../working_copy { WorkingCopy, max_file_size }
import ./pair_change { PairChange }
import ./screens { go_to }

type Opened = too_large | unreadable | readable(WorkingCopy)

pub view OpenCopyButton() {
  var opened: Opened? = none

  action read(file: File) {
    restart if running

    @opened = none
    @opened = await read_file(file)
  }

  <uploads.FileButton
    class="outlined"
    accept=".json,application/json"
    multiple={false}
    on.files={for file in value { read(file) }}
  >
    <Icon name={icons.file_up}/>{say(:open_copy)}
  </uploads.FileButton>
  if @opened is some(opened) {
    <dialog.AlertDialog class="opening" aria-label={say(:open_copy)} on.close={@opened = none}>
      <h2>{say(:open_copy)}</h2>
      match opened {
        :too_large => <Refusal text={say(:too_large)} on.close={@opened = none}/>
        :unreadable => <Refusal text={say(:not_a_copy)} on.close={@opened = none}/>
        :readable(file) => <Outlook file={file} on.close={@opened = none}/>
      }
    </dialog.AlertDialog>
  }
}

fn read_file(file: File) -> Opened {
  if Files.size(file) > max_file_size { return :too_large }
  text = await Files.read_text(file) else return :unreadable
  :readable(WorkingCopy.read(text) else return :unreadable)
}

view Refusal(text: Str, on.close) {
  <p class="alert danger" role="alert">{text}</p>
  <CloseButton on.close={on.close()}/>
}

view CloseButton(on.close) {
  <footer><button class="outlined" autofocus on.click={on.close()}>{say(:close)}</button></footer>
}

// This follows what's saved, so that another tab's changes show before anything is accepted.
view Outlook(file: WorkingCopy, on.close) {
  var choices: Choices = Map()
  var first_seen = desk.copy_of(file)
  var was_outdated = false
  live outlook = desk.outlook(file, @choices)

  fn accept(shown: Changes) {
    @was_outdated = not desk.accept(file, @choices, shown)
    if @was_outdated { return }
    on.close()
    toasts.show(say(:copy_accepted), kind: :success)
    desk.open(shown.after.id)
    go_to(:form)
  }

  match @outlook {
    :final => <Refusal text={say(:final_here)} on.close={on.close()}/>
    :nothing_new(skipped) => {
      <p class="alert" role="alert">{say(:nothing_new)}</p>
      <NewNames names={skipped} lapses={[]}/>
      <CloseButton on.close={on.close()}/>
    }
    :changes(changes) => {
      <p class="summary" tabindex="-1" autofocus>{summary(changes)}</p>
      <NewNames names={changes.new_names} lapses={changes.lapses}/>
      <Pairs changes={changes} choices={edit @choices}/>
      if changes.after.edition != (changes.before?.edition else 0) {
        <p class="edition">{say(:last_version(changes.after.edition))}</p>
      }
      <footer>
        if @was_outdated or changes.before != @first_seen {
          <p class="alert warning" role="alert">{say(:changed_meanwhile)}</p>
        }
        if not changes.is_decided(@choices) { <small>{say(:choose_first)}</small> }
        <button class="outlined" on.click={on.close()}>{say(:cancel)}</button>
        <button
          class="primary"
          disabled={not changes.is_decided(@choices)}
          on.click={accept(changes)}
        >
          {say(:accept)}
        </button>
      </footer>
    }
  }
}

fn summary(changes: Changes) -> Text {
  before = changes.before else return say(:will_add(title_of(changes.after)))
  is_same = changes.after.looks_like(before)
    and changes.clashes.is_empty()
    and changes.new_names.all(it => it.refusal is not none)
  say(if is_same { :will_note(title_of(before)) } else { :will_merge(title_of(before)) })
}

view Pairs(changes: Changes, edit choices: Choices) {
  live names = changes.all_names
  live directory = Directory(@names)

  for section in Section.all {
    <PairChange
      section={section}
      before={changes.before?.pair(section)}
      after={changes.after.pair(section)}
      directory={@directory}
      clashes={changes.clashes.filter(it => it.section == section)}
      choices={edit @choices}
    />
  }
}

view NewNames(names: [NewName], lapses: [Lapse]) {
  if names.is_empty() { return }

  <section class="names">
    <h3>{say(:names)}</h3>
    <ul>
      for at, new in names key at {
        <li>
          <span lang="en">{new.name.english}</span>" / "<span lang="fr">{new.name.french}</span>" "
          if new.refusal is some(refusal) {
            <span class="badge warning">{say(:name_skipped)}</span>" "
            <small>{say(:name_refused(refusal))}</small>
          } else {
            <span class="badge success">{say(:name_to_add)}</span>
          }
        </li>
      }
    </ul>
    for lapse in lapses key lapse.notice.id {
      <p class="alert warning">
        {say(
          :names_withdraw(title_of(lapse.notice), locale.list(lapse.sections.map(section_name)))
        )}
      </p>
    }
  </section>
}
