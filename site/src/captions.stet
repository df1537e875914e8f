// The words that lie over the picture.
import icons { Icon }
import ./address
import ./copier { Copier }
import ./requests { send }
import ./rules/life
import ./rules/people { Person, Subject }
import ./words/cards { Card, Lead }
import ./world { Status }

pub view Title(status: Status) {
  <header class="panel">
    <h1>"The Fisherman’s Last Net"</h1>
    <p class="dates">"{life.name}, {life.born}–{life.died}"</p>
    <p class="tally">
      <b>{status.knots.with_commas()}</b>
      " in the net, "
      <b>{status.on_their_way.with_commas()}</b>
      " on their way"
    </p>
    if status.has_everyone_come {
      <p class="thread" role="status">"All who knew him are here. It’s his finest catch."</p>
    }
  </header>
}

// When one card gives way to the next, the focus falls to the aside, and Tab goes on from there.
pub view Memory(card: Card?) {
  <aside aria-live="polite" tabindex="-1">
    if card is some(shown) {
      <article class="panel" key={shown.subject}>
        <button class="ghost icon small close" aria-label="Close" on.click={send(:look_away)}>
          <Icon name={icons.x}/>
        </button>
        <h2>{shown.name}</h2>
        <p class="who">{shown.who}</p>
        <p class="story">{shown.story}</p>
        <div class="dateline">
          <p class="date">{shown.date}</p>
          <CopyLink subject={shown.subject}/>
        </div>
        <p class="thread">{shown.thread}</p>
        if shown.subject is :person(person) { <Leads card={shown} person={person}/> }
      </article>
    } else {
      <p class="hint">
        "Touch a golden knot for a memory."<br/>"Touch a bystander to pass on the news."
      </p>
    }
  </aside>
}

view CopyLink(subject: Subject) {
  var notice = ""

  action copy_link() {
    restart if running

    is_copied = await Copier.write(address.link_to(subject)) is :copied
    @notice = if is_copied { "Link copied" } else { "Copy the address bar instead." }
  }

  <span role="status">{@notice}</span>
  <button class="ghost small" on.click={copy_link()}><Icon name={icons.link}/>"Copy link"</button>
}

view Leads(card: Card, person: Person) {
  if card.teller is some(teller) {
    <div class="leads" role="group" aria-label="Teller">
      <button class="small" on.click={send(:follow(teller.person))}>
        <Icon name={icons.corner_up_left}/>{teller.name}
      </button>
    </div>
  }
  if not card.companions.is_empty() {
    <div class="leads" role="group" aria-label="Also there">
      <span aria-hidden="true">"Also there"</span>
      for lead in card.companions { <Companion lead={lead} of={person}/> }
    </div>
  }
}

view Companion(lead: Lead, of: Person) {
  <button
    class="small"
    on.click={send(if lead.has_heard { :follow(lead.person) } else { :tell(of, lead.person) })}
  >
    if lead.has_heard { {lead.name} } else { "Tell {lead.name}" }
  </button>
}
