// The parts that a shared occasion's words are made of. Both sides are written from the same place
// and details, and each of a deed's first 16 versions has a different pair of details.
import ../rules/memories { Memory }

pub data Sides { first: Text, second: Text }

pub table Place | words: Str {
  makola        | "at Makola"
  salaga        | "at Salaga market"
  kaneshie      | "at Kaneshie market"
  lighthouse    | "by the lighthouse"
  bukom         | "in Bukom Square"
  harbour       | "at the harbour"
  lagoon        | "by the lagoon"
  fort          | "outside Ussher Fort"
  post_office   | "outside the post office"
  station       | "at Tema Station"
  roundabout    | "at this roundabout"
  chorkor       | "at Chorkor"
  osu           | "at Osu"
  mamprobi      | "in Mamprobi"
  korle_gonno   | "in Korle Gonno"
  treichville   | "in Treichville"
  vridi         | "at Vridi"
  adjame        | "in Adjamé"
}

pub fn place_of(memory: Memory, places: [Place; 3]) -> Text { places[memory.version % 3].words }

pub fn detail(memory: Memory, choices: [Text; 4]) -> Text { choices[memory.version % 4] }

pub fn other_detail(memory: Memory, choices: [Text; 4]) -> Text { choices[memory.version / 4 % 4] }
