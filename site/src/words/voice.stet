// How a story refers to the person whose memory it is.
import ../rules/life
import ../rules/memories { Memory }

// In a woman's story, "he" can only be the fisherman. In a man's, each of the two is named when
// he's first mentioned, unless the fisherman comes first. So only `they`, `them` and `their` are
// always pronouns. `teller` and `fisherman` start a sentence.
pub data Voice {
  teller: Text = "She",
  who: Text = "she",
  whom: Text = "her",
  whose: Text = "her",
  they: Text = "she",
  them: Text = "her",
  their: Text = "her",
  fisherman: Text = "He",
  he: Text = "he",
  him: Text = "him",
  his: Text = "his",
}

pub fn Voice.new(name: Str, is_female: Bool) -> Voice {
  if is_female { return Voice {} }
  Voice {
    teller: name,
    who: name,
    whom: name,
    whose: "{name}'s",
    they: "he",
    them: "him",
    their: "his",
    fisherman: life.short_name,
    he: life.short_name,
    him: life.short_name,
    his: "{life.short_name}'s",
  }
}

pub fn canoe(memory: Memory) -> Text {
  life.canoe(memory.year) else panic("a story names a canoe that he didn't have")
}

// The particulars of one deed. Any of its openings has to read well before any of its endings.
pub data Particulars { openings: [Text; 5], endings: [Text; 5] }

// Each of the first 25 versions has a different opening or ending.
pub fn Particulars.story(self, version: Size) -> Text {
  "{@openings[version % 5]} {@endings[(version + version / 5) % 5]}"
}
