// What people are called. Accra speaks many languages, and a person's two names come from the same.
import ../rules/people { Person, choose }

data Relative { name: Text, relation: Text, is_female: Bool }

fn woman(name: Str, relation: Str) -> Relative { Relative { name, relation, is_female: true } }
fn man(name: Str, relation: Str) -> Relative { Relative { name, relation, is_female: false } }

// These are in the same order as the family's deeds.
const family: List<Relative> = [
  woman("Naa Dedei", "his widow"),
  woman("Auntie Okaikor", "his sister"),
  man("Ataa Okai", "his brother"),
  woman("Naa Okailey", "his eldest daughter"),
  man("Nii Ayi", "his son"),
  woman("Naa Okaitso", "his second daughter"),
  man("Nii Armah", "his youngest son"),
  man("Kofi Essel", "his son-in-law"),
  woman("Mawusi", "his daughter-in-law"),
  man("Tawiah", "his nephew"),
  woman("Dr Ayele", "his granddaughter"),
  man("Ayitey", "his grandson"),
  woman("Ayorkor", "his granddaughter"),
  man("Paa Kwesi", "his grandson"),
  woman("Little Dedei", "his great-granddaughter"),
  man("Little Okaija", "his great-grandson"),
]

table Language | women: Str                                | men: Str                                        | surnames: Str {
  ga           | "Adoley Korkor Lamiley Akweley Shormeh Amerley Odarkor Teiko" | "Adotey Kotey Lamptey Oko Sowah Amartey Odartey Tetteh" | "Quartey Ankrah Laryea Nortey Ashong Ablorh Mensah Tagoe Addy Ofori"
  akan         | "Adwoa Abena Akua Yaa Efua Ama Esi Araba" | "Kwadwo Kwabena Kweku Yaw Kofi Kwame Kwesi Ebo" | "Owusu Boateng Asante Appiah Darko Amoah Gyamfi Baidoo Quansah Sarpong"
  ewe          | "Dzifa Enyonam Sena Abla Akpene Esinam"   | "Selorm Edem Mawuli Komla Senyo Elikem"         | "Agbeko Dogbe Amegah Tsikata Fiadzo Kpodo"
  hausa        | "Amina Hawa Zainab Rahina Salma Memuna"   | "Issah Musah Alhassan Fuseini Yakubu Salifu"    | "Iddrisu Abubakar Sulemana Tanko Adamu Seidu"
  english      | "Comfort Patience Grace Mercy Gifty Vida Beatrice Charity" | "Emmanuel Ebenezer Bright Isaac Godfred Prosper Samuel Justice" | "Aryee Kotei Bruce Annan Acquah Nartey Osei Ocansey Allotey Dadzie"
}

pub fn is_female(person: Person) -> Bool {
  family.get(person)?.is_female else (choose(person, :sex, 2) == 0)
}

pub fn relation(person: Person) -> Text? { family.get(person)?.relation }

pub fn of(person: Person) -> Text {
  if family.get(person) is some(relative) { return relative.name }
  language = Language.all[choose(person, :language, Language.all.size)]
  given_names = if is_female(person) { language.women } else { language.men }
  "{one_of(given_names, person, :given_name)} {one_of(language.surnames, person, :surname)}"
}

// What someone is called by those who know them.
pub fn familiar(person: Person) -> Text {
  name = of(person)
  if person < family.size { name } else { name.cut(' ').0 }
}

fn one_of(names: Str, person: Person, about: people.Trait) -> Text {
  choices = names.split(' ').list()
  choices[choose(person, about, choices.size)]
}

expect family.size == people.family_size
