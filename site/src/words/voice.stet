// How a story refers to the person whose memory it is.
import ../rules/life
import ../rules/memories { Memory }

// The fisherman is named when he comes into a story, if another man is there before him, and a male
// mourner is named when he's first mentioned. So only `they`, `them` and `their` are always
// pronouns. `mourner` and `fisherman` start a sentence. Where the companion is mentioned first, use
// the forms that end in `after_other`, and after any other man, `life.short_name`. `whose`
// needs a noun after it, and `whose_own` stands alone.
pub data Voice {
  mourner: Text = "She",
  who: Text = "she",
  whom: Text = "her",
  whose: Text = "her",
  whose_own: Text = "hers",
  they: Text = "she",
  them: Text = "her",
  their: Text = "her",
  fisherman: Text = "He",
  he: Text = "he",
  him: Text = "him",
  his: Text = "his",
  fisherman_after_other: Text = "He",
  he_after_other: Text = "he",
}

pub fn Voice.new(name: Str, is_female: Bool, has_male_companion: Bool = false) -> Voice {
  if is_female and not has_male_companion { return Voice {} }
  named_after_other = Voice {
    fisherman_after_other: life.short_name,
    he_after_other: life.short_name,
  }

  if is_female { return named_after_other }
  Voice {
    ..named_after_other,
    mourner: name,
    who: name,
    whom: name,
    whose: "{name}'s",
    whose_own: "{name}'s",
    they: "he",
    them: "him",
    their: "his",
    fisherman: life.short_name,
    he: life.short_name,
    him: life.short_name,
    his: "{life.short_name}'s",
  }
}

pub fn canoe(memory: Memory) -> Text {
  life.canoe(memory.year) else panic("a story names a canoe that he didn't have")
}

// The particulars of one deed. Any of its openings has to read well before any of its endings.
pub data Particulars { openings: [Text; 5], endings: [Text; 5] }

// Each of the first 25 versions has a different opening or ending.
pub fn Particulars.story(self, version: Size) -> Text {
  "{@openings[version % 5]} {@endings[(version + version / 5) % 5]}"
}
