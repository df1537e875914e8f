// Opens the link in the page's address, and keeps the address in step with the card that's open.
import browser
import ./links
import ./requests { send }
import ./rules/people { Subject }

// Whose card is open, or will be when the next frame comes.
var linked: Subject? = none

// A paste is a "popstate", even if it's of the address that's already there.
task open_links {
  loop {
    if links.subject_of(split().ending) is some(subject) {
      @linked = subject
      send(:open_link(subject))
    }

    write()
    await Window.wait_for(["popstate"])
  }
}

pub fn show(subject: Subject?) {
  if subject == @linked { return }
  @linked = subject
  write()
}

// A browser ignores or refuses changes that come too quickly, so this tries until one is taken.
action write() {
  restart if running

  while window.location.href != link_to(@linked) {
    window.history.replace_state(none, "", link_to(@linked)) catch _ {}
    await sleep(1s)
  }
}

pub fn link_to(subject: Subject?) -> Text { split().page + links.ending(subject) }

data Parts { page: Text, ending: Text }

fn split() -> Parts {
  whole = window.location.href
  at = whole.find('#') else whole.size
  Parts { page: whole[..at], ending: whole[at..] }
}
