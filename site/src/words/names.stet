// What people are called. Accra speaks many languages, and a person's two names come from the same.
import ../rules/family
import ../rules/memories
import ../rules/people { Person, choose }
import ../town/streets
import ./street_names

// These are in the order of `family.kin`.
const relatives: List<Text> = [
  "Naa Dedei", "Auntie Okaikor", "Ataa Okai", "Naa Okailey", "Nii Ayi", "Naa Okaitso", "Nii Armah",
  "Kofi Essel", "Mawusi", "Tawiah", "Dr Ayele", "Ayitey", "Ayorkor", "Paa Kwesi", "Little Dedei",
  "Little Okaija",
]

table Language | women: Str                                | men: Str                                        | surnames: Str {
  ga           | "Adoley Korkor Lamiley Akweley Shormeh Amerley Odarkor Teiko" | "Adotey Kotey Lamptey Oko Sowah Amartey Odartey Tetteh" | "Quartey Ankrah Laryea Nortey Ashong Ablorh Mensah Tagoe Addy Ofori"
  akan         | "Adwoa Abena Akua Yaa Efua Ama Esi Araba" | "Kwadwo Kwabena Kweku Yaw Kofi Kwame Kwesi Ebo" | "Owusu Boateng Asante Appiah Darko Amoah Gyamfi Baidoo Quansah Sarpong"
  ewe          | "Dzifa Enyonam Sena Abla Akpene Esinam"   | "Selorm Edem Mawuli Komla Senyo Elikem"         | "Agbeko Dogbe Amegah Tsikata Fiadzo Kpodo"
  hausa        | "Amina Hawa Zainab Rahina Salma Memuna"   | "Issah Musah Alhassan Fuseini Yakubu Salifu"    | "Iddrisu Abubakar Sulemana Tanko Adamu Seidu"
  english      | "Comfort Patience Grace Mercy Gifty Vida Beatrice Charity" | "Emmanuel Ebenezer Bright Isaac Godfred Prosper Samuel Justice" | "Aryee Kotei Bruce Annan Acquah Nartey Osei Ocansey Allotey Dadzie"
}

type Names = List<Text> where it.size > 0
data Stock { women: Names, men: Names, surnames: Names }

const stocks: List<Stock> = Language.all.map(language => Stock {
  women: listed(language.women),
  men: listed(language.men),
  surnames: listed(language.surnames),
})

fn listed(names: Str) -> Names { names.split(' ').list().map(name => Text(name)) }

pub fn is_female(person: Person) -> Bool {
  family.kin.get(person)?.is_female else (choose(person, :sex, 2) == 0)
}

pub fn relation(person: Person) -> Text? { (try family.kin.get(person)).title }

pub fn of(person: Person) -> Text {
  if relatives.get(person) is some(name) { return name }
  (given, surname) = plain_name(person)
  initial = middle_initials.get(person) else return "{given} {surname}"
  "{given} {initial}. {surname}"
}

fn plain_name(person: Person) -> (Text, Text) {
  stock = stocks[choose(person, :language, Language.all.size)]
  given_names = if is_female(person) { stock.women } else { stock.men }
  (one_of(given_names, person, :given_name), one_of(stock.surnames, person, :surname))
}

// Namesakes of the same age and street are told apart by an initial, or they'd seem to be one
// person with two memories.
const middle_initials: Map<Person, Char> = give_initials()

fn give_initials() -> Map<Person, Char> {
  var initials = Map<Person, Char>(), counts = Map<((Text, Text), Int, Text), Int>()
  for person in people.family_size..people.population {
    street = street_names.of(streets.street_of(person))
    age = memories.of(person).age_today()
    edit earlier = counts.get_or_insert((plain_name(person), age, street), 0)
    if earlier > 0 { initials[person] = Char("KANEOY"[earlier - 1]) }
    earlier += 1
  }

  initials
}

// What someone is called by those who know them.
pub fn familiar(person: Person) -> Text {
  name = of(person)
  if person < relatives.size { name } else { name.cut(' ').0 }
}

fn one_of(names: Names, person: Person, about: people.Trait) -> Text {
  names[choose(person, about, names.size)]
}

expect relatives.size == people.family_size
