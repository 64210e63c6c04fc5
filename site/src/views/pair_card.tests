import test_tabs { css, open_tab }
import ./helpers { approve_example, compare, fill, reason_field, stage, stages }

with test_tabs

test "each pair of the example says what it needs" {
  tab = open_tab("/")
  expect stages(tab)
    == ["Approved", "Ready for review", "Facts differ", "Facts differ", "French is stale"]
  expect tab.texts(css("aside .stage")) == stages(tab)
  expect not tab.is_disabled("Approve Affected places")
  expect tab.is_disabled("Approve Fees") and tab.is_disabled("Approve Instructions")
}

test "editing either half withdraws that pair's approval, and no other" {
  tab = open_tab("/")
  tab.click("Approve Affected places")
  for (edited, other) in [("English", "French"), ("French", "English")] {
    expect stage(tab, "Title") == "Approved"
    tab.type("Title in {edited}", "Route 134 ({edited})")
    expect stage(tab, "Title") == "{other} is stale" and stage(tab, "Affected places") == "Approved"
    tab.click(css("#pair-title .revision button"))
    tab.click("Approve Title")
  }
}

test "a stale half is shown what changed, which stays while it's brought up to date" {
  tab = open_tab("/")
  expect tab.texts(css(".revision h3")) == ["The English has changed since the French was written"]
  expect tab.texts(css(".revision ins")) == ["Keep the permit in the vehicle."]
  tab.type(
    "Instructions in French",
    "506 555-0142, permits@example.ca, dix jours ouvrables. Gardez-le.",
  )
  expect stage(tab, "Instructions") == "Ready for review"
  expect tab.texts(css(".revision h3")) == ["What changed in the English"]
  tab.click("Approve Instructions")
  expect tab.count(css(".revision")) == 0
}

test "contacts that differ are approved only with a reason, which goes at the next edit" {
  tab = open_tab("/")
  tab.type("Reviewer’s name", " Anne ")
  tab.click("The French is still right")
  tab.type(reason_field, "  ")
  expect stage(tab, "Instructions") == "Needs a reason" and tab.is_disabled("Approve Instructions")
  tab.type(reason_field, "Two inboxes")
  tab.click("Approve Instructions")
  expect stage(tab, "Instructions") == "Approved"
    and tab.is_visible("Accepted because: Two inboxes")
  expect tab.texts(css("#pair-instructions .sign-off small"))[0].starts_with("Anne, ")
  expect tab.count(css("#pair-instructions .difference button")) == 0

  tab.type("Instructions in French", "Écrivez à autre@example.ca")
  expect not tab.is_visible("Accepted because: Two inboxes")
}

test "an approval can be withdrawn" {
  tab = open_tab("/")
  tab.click("Withdraw approval of Title")
  expect stage(tab, "Title") == "Ready for review"
}

test "half a pair can't be approved, and an empty one can be left out unless it's required" {
  tab = open_tab("/")
  fill(tab, "Fees", "", "5 $")
  expect stage(tab, "Fees") == "English is missing" and tab.is_disabled("Approve Fees")
  fill(tab, "Fees", "", "")
  tab.click("Leave out Fees")
  expect stage(tab, "Fees") == "Left out"
  fill(tab, "Title", "", " ")
  expect stage(tab, "Title") == "Empty" and tab.is_disabled("Approve Title")
}

test "a pair that's left out says so, with no sample text, until that's withdrawn" {
  tab = open_tab("/")
  tab.click("New notice")
  tab.click("Leave out Fees")
  expect tab.texts(css("aside .stage")) == ["Empty", "Empty", "Empty", "Left out", "Empty"]
  for language in ["English", "French"] {
    expect tab.attribute("Fees in {language}", "placeholder") == ""
  }

  expect not tab.has_text(css("#pair-fees"), "250")
  tab.click("Français")
  expect stage(tab, "Droits") == "Omis"
  tab.click("Retirer l’approbation\u{a0}: Droits")
  expect tab.attribute("Droits en anglais", "placeholder") == "Such as $1,250.50"
}

test "an edit in one tab withdraws an approval that was given in another" {
  (first, second) = (open_tab("/"), open_tab("/"))
  first.click("Approve Affected places")
  expect stage(second, "Affected places") == "Approved"
  second.type("Affected places in French", "Comté de Kent")
  first.type("Fees in French", "Gratuit")
  expect stage(first, "Affected places") == "English is stale"
  expect second.value("Fees in French") == "Gratuit"
}

test "a double click does one thing" {
  tab = open_tab("/")
  tab.double_click("Approve Affected places")
  expect stage(tab, "Affected places") == "Approved"
  fill(tab, "Fees", "$1, $2", "3 $, 4 $")
  tab.double_click("Change to $3")
  expect tab.value("Fees in English") == "$3, $2"
}

test "a half that has nothing to see is missing" {
  tab = open_tab("/")
  tab.click("New notice")
  fill(tab, "Title", "Road closed", "\u{200b}")
  expect stage(tab, "Title") == "French is missing" and tab.is_disabled("Approve Title")
}

test "a reason that's being typed is still there after a look at the official names" {
  tab = open_tab("/")
  fill(tab, "Affected places", "Moncton", "Dieppe")
  tab.type(reason_field, "Each has its own office")
  tab.click("Official names")
  tab.click("Form")
  expect tab.value(reason_field) == "Each has its own office"
}

test "a reason stays with its own pair until it's used, whatever happens meanwhile" {
  set_time_limit(120s)
  for detour in ["Preview", "All notices", "reload", "stale", "another notice"] {
    tab = open_tab("/", browser: detour)
    fill(tab, "Affected places", "Moncton", "Dieppe")
    tab.type(reason_field, "Two offices")
    match detour {
      "reload" => tab.reload()
      "stale" => fill(tab, "Affected places", "In Moncton", "À Dieppe")
      "another notice" => {
        tab.click("New notice")
        fill(tab, "Affected places", "Moncton", "Dieppe")
        expect tab.value(reason_field) == ""
        tab.click("All notices")
        tab.click("Spring weight restrictions on Route 134")
      }
      else => tab.click(detour)
    }

    tab.click("Form")
    expect (detour, tab.value(reason_field)) == (detour, "Two offices")
    tab.click("Approve Affected places")
    expect tab.is_visible("Accepted because: Two offices")
    fill(tab, "Affected places", "Sussex", "Shediac")
    expect tab.value(reason_field) == ""
  }
}

test "values that have changed places still match, and need a reason" {
  tab = open_tab("/")
  expect compare(tab, "Adults $9, children $5", "Adultes 5 $, enfants 9 $") == "Needs a reason"
  expect tab.texts(css(".matches li")) == ["$9 = 9 $", "$5 = 5 $"]
  expect tab.is_disabled("Approve Fees")
  tab.type(reason_field, "The French is about other tickets")
  tab.click("Approve Fees")
  tab.reload()
  expect stage(tab, "Fees") == "Approved"

  expect compare(
    tab,
    "Opens June 1, 2027 and closes June 30, 2027",
    "Ouvre le 30 juin 2027 et ferme le 1er juin 2027",
  ) == "Needs a reason"
  expect compare(tab, "June 1, 2027 at 2 p.m.", "à 14 h le 1er juin 2027") == "Ready for review"
  expect compare(tab, "Kent County and Albert County", "comté d’Albert et comté de Kent")
    == "Ready for review"
}

test "911 and 811 need a reason to change places, as other phone numbers do" {
  tab = open_tab("/")
  english = "Call 911 in an emergency, or 811 for advice"
  expect compare(tab, english, "Composez le 811 en cas d’urgence, ou le 911 pour des conseils")
    == "Needs a reason"
  expect tab.has_text(css(".caution"), "Phone number: the same values come in a different order.")
  tab.type(reason_field, "The French starts with advice")
  tab.click("Approve Fees")
  expect stage(tab, "Fees") == "Approved"

  expect compare(tab, "Call 911, or 506-555-0101", "Composez le 506-555-0101, ou le 9-1-1")
    == "Needs a reason"
  expect compare(tab, english, "Composez le 9-1-1 en cas d’urgence, ou le 8-1-1 pour des conseils")
    == "Ready for review"
  expect compare(tab, "Routes 134 and 126", "Routes 126 et 134") == "Ready for review"
}

test "a saved draft whose swapped fees were approved with no reason now needs one" {
  tab = open_tab("/")
  approve_example(tab)
  fill(tab, "Fees", "Adults $9, children $5", "Adultes 9 $, enfants 5 $")
  tab.click("Approve Fees")
  saved = tab.stored(:unsent, "cabinet") else panic("it's saved")
  tab.store(:unsent, "cabinet", saved.replace("9 $, enfants 5 $", "5 $, enfants 9 $"))
  tab.reload()
  expect stage(tab, "Fees") == "Needs a reason" and tab.is_disabled("Finalize both notices")
}

test "a stray space or line break leaves a stale half stale" {
  tab = open_tab("/")
  expect compare(tab, "The road is open", "La route est ouverte") == "Ready for review"
  tab.click("Approve Fees")
  tab.type("Fees in English", "The road is closed")
  expect stage(tab, "Fees") == "French is stale"
  for french in ["La route est ouverte ", "La route est ouverte \n", "La route\nest  ouverte"] {
    tab.type("Fees in French", french)
    expect (french, stage(tab, "Fees")) == (french, "French is stale")
    tab.reload()
    expect stage(tab, "Fees") == "French is stale" and tab.value("Fees in French") == french
  }

  tab.type("Fees in French", "La route est fermée")
  expect stage(tab, "Fees") == "Ready for review"
}
