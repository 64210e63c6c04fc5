// The screen is named after the # in the address, so that the page works on any host, with no
// rules for rewriting paths.
import router

pub type Screen = form | preview | notices | names

pub live current = Screen.from_name(router.fragment()) else :form

pub fn go_to(screen: Screen) { router.push("#{screen.name}") }
