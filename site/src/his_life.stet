// The list of the memories that the viewer has read, as the story of his life.
import icons { Icon }
import ./requests { send }
import ./rules/album { Album }
import ./rules/life { Chapter }
import ./rules/people { Person, Subject }
import ./words/names
import ./words/stories

pub var is_open = false

pub fn toggle() { @is_open = not @is_open }

fn close() {
  @is_open = false
  Window.focus("open-life")
}

table heading(chapter: Chapter) -> Str {
  :boyhood      => "A Jamestown boyhood"
  :crewman      => "In his uncle's crew"
  :abroad       => "Five years in Abidjan"
  :first_canoe  => "Sea Never Dry"
  :second_canoe => "Still Grateful"
  :ashore       => "Ashore, mending nets"
  :not_living   => panic("every memory is from his lifetime")
}

// `current` is whose card is open.
pub view HisLife(album: Album, current: Subject?) {
  live entries = album.by_year()

  <section
    class="panel life"
    aria-labelledby="life-title"
    tabindex="-1"
    autofocus
    on.keydown.escape={close()}
  >
    <button class="ghost icon small close" aria-label="Close his life" on.click={close()}>
      <Icon name={icons.x}/>
    </button>
    <h2 id="life-title">"His life"</h2>
    <p class="count">
      "{@entries.size.with_noun("memory", "memories")}, and "
      "{album.saved_count()} of the {life.rescued_count} he saved"
    </p>
    <div class="chapters">
      if @entries.is_empty() {
        <p class="begin">
          "To begin, touch a golden knot or press “A memory”. Each one that you read is kept here."
        </p>
      }
      for chapter in Chapter.all {
        within = @entries.filter(entry => life.chapter(entry.year) == chapter)
        if within.is_empty() { continue }
        <h3>{heading(chapter)}</h3>
        <ol>
          for entry in within {
            <Row
              person={entry.person}
              year={entry.year}
              is_current={current == :person(entry.person)}
            />
          }
        </ol>
      }
    </div>
  </section>
}

view Row(person: Person, year: Int, is_current: Bool) {
  <li>
    <button class="plain" aria-current={is_current} on.click={send(:follow(person))}>
      <b>"{names.of(person)} ({year})"</b>
      <span>{stories.of(person)}</span>
    </button>
  </li>
}
