// How a story refers to the people in it.
import ../rules/life
import ../rules/memories { Memory }

// Someone other than the fisherman. They print as their name.
pub data Character { name: Text, is_female: Bool }

pub Character is Shown {
  fn text(self) -> Text { @name }
}

// This stands for any man whom a story brings in without a name, such as a thief or a landlord.
pub const a_man = Character { name: "a man", is_female: false }

table Form | pronoun: Str | named: Str {
  opening  | "He"         | life.short_name
  subject  | "he"         | life.short_name
  object   | "him"        | life.short_name
  owner    | "his"        | "{life.short_name}'s"
}

// The place where the fisherman comes into a story that began with someone else. It prints as a
// pronoun, unless that could be taken for a man who came before him.
pub type Mention { form: Form, follows_a_man: Bool = false }

pub Mention is Shown {
  fn text(self) -> Text {
    if @follows_a_man { @form.named } else { @form.pronoun }
  }
}

// A Voice has already allowed for its mourner. If a story mentions anyone else before the
// fisherman, it says who, as in `{he.after(other)}` or `{he.after(a_man)}`.
pub fn Mention.after(self, earlier: Character) -> Mention {
  Mention { ..self, follows_a_man: @follows_a_man or not earlier.is_female }
}

// The words for the two who are in every story: the mourner whose memory it is, and the fisherman.
// The defaults are for a woman's memory.
pub data Voice {
  // These are for the mourner's first mention, where a man is named. `mourner` starts a sentence,
  // `whose` needs a noun after it, and `whose_own` stands alone.
  mourner: Text = "She",
  who: Text = "she",
  whom: Text = "her",
  whose: Text = "her",
  whose_own: Text = "hers",
  // These are for the mourner from then on.
  they: Text = "she",
  them: Text = "her",
  their: Text = "her",
  // These are for the fisherman's first mention, and `fisherman` starts a sentence. From then on,
  // or if the story begins with him, he's plain "he".
  fisherman: Mention = Mention { form: :opening },
  he: Mention = Mention { form: :subject },
  him: Mention = Mention { form: :object },
  his: Mention = Mention { form: :owner },
}

const of_a_woman = Voice {}

pub fn Voice.new(mourner: Character) -> Voice {
  if mourner.is_female { return of_a_woman }
  Voice {
    mourner: mourner.name,
    who: mourner.name,
    whom: mourner.name,
    whose: "{mourner}'s",
    whose_own: "{mourner}'s",
    they: "he",
    them: "him",
    their: "his",
    fisherman: of_a_woman.fisherman.after(mourner),
    he: of_a_woman.he.after(mourner),
    him: of_a_woman.him.after(mourner),
    his: of_a_woman.his.after(mourner),
  }
}

pub fn canoe(memory: Memory) -> Text {
  life.canoe(memory.year) else panic("a story names a canoe that he didn't have")
}

// The particulars of one deed. Any of its openings has to read well before any of its endings.
pub data Particulars { openings: [Text; 5], endings: [Text; 5] }

// Each of the first 25 versions has a different opening or ending.
pub fn Particulars.story(self, version: Size) -> Text {
  "{@openings[version % 5]} {@endings[(version + version / 5) % 5]}"
}
