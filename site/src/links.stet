// The ending of an address, from its "#" on, which says whose card it's a link to.
import ./rules/people { Person, Subject }

pub fn ending(subject: Subject?) -> Text {
  match subject {
    none => ""
    some(:fisherman) => "#fisherman"
    some(:person(person)) => "#person={person}"
  }
}

pub fn subject_of(text: Str) -> Subject? {
  // A card has just one link, and any other ending leads nowhere.
  claim if result is not none { text == ending(result) }

  if text == "#fisherman" { return :fisherman }
  digits = try text.strip_prefix("#person=")
  person = try Person.of(try digits.to_int())

  // `to_int` also takes a sign and leading zeros.
  if digits == "{person}" { :person(person) } else { none }
}

pub proof fn a_link_leads_back_to_its_card(subject: Subject?) {
  claim subject_of(ending(subject)) == subject
}
