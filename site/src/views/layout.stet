// The frame round every screen.
import icons { Icon }
import widgets/dialog
import widgets/toasts
import ../desk
import ../words { page_language, say }
import ./screens { Screen }

pub view Layout(children: view()) {
  // Each screen starts at its top.
  task show_top {
    restart on screens.current

    Window.scroll_to("top")
  }

  <div class="shell" id="top">
    <header>
      <a class="brand" href="#form"><Icon name={icons.languages}/>"Avis · Notice"</a>
      <nav>
        <ScreenLink screen={:form}><Icon name={icons.pen_line}/>{say(:form)}</ScreenLink>
        <ScreenLink screen={:preview}><Icon name={icons.newspaper}/>{say(:preview)}</ScreenLink>
        <ScreenLink screen={:notices}><Icon name={icons.files}/>{say(:all_notices)}</ScreenLink>
        <ScreenLink screen={:names}><Icon name={icons.book_a}/>{say(:names)}</ScreenLink>
      </nav>
      // A static host goes by the file's name, and `stet run` by the query.
      if page_language() == :english {
        <a class="button ghost" lang="fr" href="./index.fr.html?lang=fr#{screens.current.name}">
          "Français"
        </a>
      } else {
        <a class="button ghost" lang="en" href="./index.html?lang=en#{screens.current.name}">
          "English"
        </a>
      }
    </header>
    if desk.is_unreadable {
      <p class="alert danger unreadable" role="alert">{say(:unreadable)}</p>
    }
    children()
    <dialog.ConfirmDialog/>
    <toasts.ToastList/>
  </div>
}

view ScreenLink(screen: Screen, children: view()) {
  <a href="#{screen.name}" aria-current={if screens.current == screen { "page" }}>
    children()
  </a>
}
