// The frame round every screen.
import icons { Icon }
import locale
import router
import widgets/dialog
import widgets/toasts
import ../words { say }

pub view Layout(children: view()) {
  <div class="shell">
    <header>
      <a class="brand" href={locale.link("/")}><Icon name={icons.languages}/>"Avis · Notice"</a>
      <nav>
        <a href={locale.link("/")} aria-current={current("")}>
          <Icon name={icons.pen_line}/>{say(:form)}
        </a>
        <a href={locale.link("/preview")} aria-current={current("preview")}>
          <Icon name={icons.newspaper}/>{say(:preview)}
        </a>
        <a href={locale.link("/notices")} aria-current={current("notices")}>
          <Icon name={icons.files}/>{say(:all_notices)}
        </a>
        <a href={locale.link("/names")} aria-current={current("names")}>
          <Icon name={icons.book_a}/>{say(:names)}
        </a>
      </nav>
    </header>
    children()
    <dialog.ConfirmDialog/>
    <toasts.ToastList/>
  </div>
}

fn current(screen: Str) -> Text? {
  if (router.segments().first() else "") == screen { "page" } else { none }
}
