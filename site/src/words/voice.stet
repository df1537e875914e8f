// How a story refers to the person whose memory it is.
import ../rules/life
import ../rules/memories { Memory }

// "He" is the fisherman. So that a man isn't taken for him, `teller`, `who`, `whom` and `whose`
// give his name, and one of those comes before `they`, `them` or `their`. `teller` starts a
// sentence.
pub data Voice {
  teller: Text,
  who: Text,
  whom: Text,
  whose: Text,
  they: Text,
  them: Text,
  their: Text,
}

pub fn Voice.new(name: Str, is_female: Bool) -> Voice {
  if is_female {
    Voice {
      teller: "She",
      who: "she",
      whom: "her",
      whose: "her",
      they: "she",
      them: "her",
      their: "her",
    }
  } else {
    Voice {
      teller: name,
      who: name,
      whom: name,
      whose: "{name}'s",
      they: "he",
      them: "him",
      their: "his",
    }
  }
}

pub fn canoe(memory: Memory) -> Text {
  life.canoe(memory.year) else panic("a story names a canoe that he didn't have")
}

// The particulars of one deed. Any of its openings has to read well before any of its endings.
pub data Particulars { openings: [Text; 5], endings: [Text; 5] }

// Each of the first 25 versions has a different opening or ending.
pub fn Particulars.story(self, version: Size) -> Text {
  "{@openings[version % 5]} {@endings[(version + version / 5) % 5]}"
}
