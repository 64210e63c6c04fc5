import test_tabs { open_tab }
import ../working_copy { WorkingCopy }
import ./helpers { approve_example, fill }

with test_tabs

test "a working copy is one file that's named for the title, in whichever language has one" {
  tab = open_tab("/")
  tab.click("New notice")
  for (english, french) in [("", ""), ("", "Avis routier"), ("Road notice", "Avis routier")] {
    fill(tab, "Title", english, french)
    tab.click("Save a working copy")
  }

  tab.click("Français")
  tab.click("Enregistrer une copie de travail")
  expect tab.downloads().map(file => file.name)
    == ["Untitled notice.json", "Avis routier.json", "Road notice.json", "Avis routier.json"]
  expect tab.downloads().all(file => WorkingCopy.read(file.text()) is not none)
}

test "a final notice offers no working copy until it's reopened" {
  tab = open_tab("/")
  approve_example(tab)
  tab.click("Finalize both notices")
  tab.click("Form")
  expect not tab.is_visible("Save a working copy")
  tab.click("Reopen")
  tab.click("Reopen both")
  expect tab.is_visible("Save a working copy")
}
