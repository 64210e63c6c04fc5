// A form for writing a public notice in English and French, which checks that the two agree.
import calls { CallError }
import locale
import ./views/form
import ./views/layout { Layout }
import ./views/names
import ./views/notice_list
import ./views/preview
import ./words { say }

view NotFound(error: CallError) at else in Layout {
  <title>{say(:page_name)}</title>
  <main class="flow">
    <h1>{error.message}</h1>
    <p><a href={locale.link("/")}>{say(:back_to_form)}</a></p>
  </main>
}
