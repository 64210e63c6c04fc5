// The button that saves a draft as a file, for someone at another computer.
import icons { Icon }
import widgets/toasts
import ../desk
import ../words { say, title_of }
import ../working_copy { file_name, max_file_size }

pub view SaveCopyButton(id: Int) {
  <button class="outlined" on.click={save_copy(id)}>
    <Icon name={icons.file_down}/>{say(:save_copy)}
  </button>
}

fn save_copy(id: Int) {
  file = desk.working_copy(id) else return
  text = file.as_text()
  Files.download(Files.from_bytes(file_name(title_of(file.notice)), "application/json", text))
  if text.size > max_file_size { toasts.show(say(:too_large), kind: :error) }
}
