// What the streets are called. They're all invented.
import ../town/streets

const markets: List<Text> = [
  "Harbour Street", "Orange Market", "Cloth Market", "Yam Market", "Pepper Market",
]

const avenues: List<Text> = [
  "Lighthouse Road", "Castle Road", "Liberty Avenue", "Aburi Road", "Station Road",
]

const lanes: List<Text> = [
  "Smokehouse", "Paddle", "Salt", "Net Menders'", "Herring", "Canoe Carvers'", "Lagoon", "Anchor",
  "Kenkey", "Boxers'", "Coconut", "Drummers'", "Kelewele", "Old Well", "Sea Breeze", "Crab",
  "Tailors'", "Indigo", "Bead Makers'", "Barbers'", "Weavers'", "Goldsmiths'", "Thimble", "Almond",
  "Chapel", "Waakye", "School", "Neem Tree", "Fitters'", "Shea Butter", "Kola", "Mosque",
  "Bakers'", "Sign Painters'", "Palm Wine", "Radio", "Mango", "Carpenters'", "Groundnut", "Cinema",
]

pub fn of(street: Size) -> Text {
  district = streets.all[street].district
  in_district = street % streets.streets_per_district
  match streets.all[street].kind {
    :market => markets[district]
    :lane => "{lanes[district * streets.lanes_per_market + in_district - 1]} Lane"
    :plaza => "the Circle"
    :island => "the island"
    // A district's last street runs beside the avenue that follows it.
    :pavement if in_district == streets.streets_per_district - 1 => avenues[district]
    :pavement => avenues[(district - 1).floor_mod(avenues.size)]
  }
}

expect [0, 1, 9, 10, 12, 23, 60, 65].map(street => of(street)) == [
  "Harbour Street", "Smokehouse Lane", "the Circle", "Station Road", "Lighthouse Road",
  "Lighthouse Road", "Cinema Lane", "the island",
]
