// The words that lie over the picture.
import icons { Icon }
import ./requests { send }
import ./rules/life
import ./words/cards { Card }
import ./world { Status }

pub view Title(status: Status) {
  <header class="panel">
    <h1>"The Fisherman’s Last Net"</h1>
    <p class="dates">"{life.name}, {life.born}–{life.died}"</p>
    <p class="tally">
      <b>{status.knots.with_commas()}</b>
      " in the net, "
      <b>{status.on_their_way.with_commas()}</b>
      " on their way"
    </p>
    if status.has_everyone_come {
      <p class="thread" role="status">"All who knew him are here. It’s his finest catch."</p>
    }
  </header>
}

pub view Memory(card: Card?) {
  <aside aria-live="polite">
    if card is some(shown) {
      <article class="panel">
        <button class="ghost icon small" aria-label="Close" on.click={send(:look_away)}>
          <Icon name={icons.x}/>
        </button>
        <h2>{shown.name}</h2>
        <p class="who">{shown.who}</p>
        <p class="story">{shown.story}</p>
        <p class="date">{shown.date}</p>
        <p class="thread">{shown.thread}</p>
      </article>
    } else {
      <p class="hint">
        "Touch a golden knot for a memory."<br/>"Touch a bystander to pass on the news."
      </p>
    }
  </aside>
}
