// A form for writing a public notice in English and French, which checks that the two agree.
import ./desk
import ./notice { Section }
import ./views/pair_card { PairCard }
import ./words { say }

view Page() {
  <main class="flow">
    <h1>{say(:page_name)}</h1>
    <label>
      {say(:reviewer)}<input value={desk.reviewer} on.input={desk.set_reviewer(value)}/>
    </label>
    if desk.open_notice is some(notice) {
      for section in Section.all { <PairCard notice={notice} section={section}/> }
    }
  </main>
}
