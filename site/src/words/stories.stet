// Each memory, in words.
import ../rules/life
import ../rules/lots
import ../rules/memories { Memory }
import ../rules/people { Person }
import ./friends/ashore
import ./friends/at_sea
import ./friends/band
import ./friends/early
import ./friends/gifts
import ./friends/in_town
import ./friends/peace
import ./friends/storm
import ./names
import ./voice { Character, Voice, canoe }

pub fn of(person: Person) -> Text {
  memory = memories.of(person)
  speaker = Voice(Character { name: names.familiar(person), is_female: names.is_female(person) })
  companion = lots.companion(person) else return own_story(memory, speaker)
  other = Character { name: names.of(companion), is_female: names.is_female(companion) }
  shared_story(memory, speaker, other)
}

// When it happened, as in "1963, aged 20".
pub fn date(person: Person) -> Text {
  memory = memories.of(person)
  "{memory.year}, aged {memory.age}"
}

pub fn obituary() -> Text {
  "Born in Jamestown, he crewed for his uncle, and fished five years from Abidjan to buy a canoe "
    + "of his own. He lost her in the storm of {life.storm_year}, bringing {life.rescued_count} "
    + "people home alive, and called the next one Still Grateful. At 74 he came ashore to mend nets."
}

fn own_story(memory: Memory, speaker: Voice) -> Text {
  Voice { who, whom, whose, they, them, him, his, .. } = speaker
  match memory.deed {
    :courtship => "He left a red snapper at her mother's door every morning, until she came out to complain. That is why the coffin is a snapper."
    :stolen_paddle => "He borrowed their father's paddle to take her round the lighthouse, and took the scolding for them both."
    :letters =>
      "He sent money home from Abidjan every month, with a drawing of the canoe he was saving for."
    :homecoming =>
      "He came home from Abidjan in {canoe(memory)}, and waded ashore to put her on his shoulders."
    :seasick_son => "He saw how seasick the boy was, turned {canoe(memory)} round, and said that the family could use a teacher."
    :lamp_on_beach => "She held a lamp on the beach all through the storm. He always said that he had steered by it."
    :painted_name => "He let {whom} paint {canoe(memory)} on the new canoe, and never had the backward S put right."
    :suitor => "He took {whom} three miles out to sea before asking what his intentions were."
    :first_soup =>
      "He ate three bowls of her first, burnt, palm nut soup, and dared anyone to say a word."
    :taken_in =>
      "He unrolled one more mat when the boy had nowhere to go, and called him son from that night."
    :graduation => "He wore his best kente to her graduation, and told the whole tro-tro that he was with the doctor."
    :handed_canoe => "He gave {whom} the tiller of {canoe(memory)}, lay back, and pretended to sleep all the way home."
    :voice_notes => "He sent her a voice note every morning that she was abroad. Each was only the sound of the sea."
    :goalkeeper =>
      "He went in goal at {memory.year - life.born}, and dived the wrong way on purpose."
    :shell => "He gave her a shell, and said that she could ring him on it at any time."
    :last_knot =>
      "He showed {whom} how to tie one knot, and said that a net is only that, again and again."
    :paid_in_fish => band.story(memory.version, speaker)
    :rescue => storm.story(memory, speaker)
    :wave => "They never met, but a man in {canoe(memory)} always waved back. So that was him."
    :directions => "They met just once, when {who} asked {him} the way. He walked {them} there."
    :seat => "A stranger once gave {whom} his seat on the tro-tro when {they} was ill. Today {they} learned his name."
    :umbrella =>
      "A stranger shared his umbrella with {whom}, and got by far the wetter. So that was him."
    :tomatoes => "A stranger stopped the traffic to help gather {whose} spilled tomatoes. Now it stops for him."
    :laugh => "They never spoke, but {who} could hear {his} laugh from two lanes away, and used to listen for it."
    :football =>
      "An old man threw {whose} ball back over the wall eleven times in a day. So that was him."
    :best_fish => "They never met, but the best fish that {who} ever ate came off {canoe(memory)}."
    else => friends_story(memory, speaker) else panic("every deed has its words")
  }
}

fn friends_story(memory: Memory, speaker: Voice) -> Text? {
  particulars = early.particulars(memory, speaker)
    else at_sea.particulars(memory, speaker)
    else in_town.particulars(memory, speaker)
    else ashore.particulars(memory, speaker)
  (try particulars).story(memory.version)
}

fn shared_story(memory: Memory, speaker: Voice, other: Character) -> Text {
  sides = gifts.sides(memory, speaker, other)
    else peace.sides(memory, speaker, other)
    else panic("every deed has its words")
  if memory.side == :first { sides.first } else { sides.second }
}
