// What people are called. Accra speaks many languages, and a person's two names come from the same.
import ../rules/family
import ../rules/people { Person, choose }

// These are in the order of `family.kin`.
const relatives: List<Text> = [
  "Naa Dedei", "Auntie Okaikor", "Ataa Okai", "Naa Okailey", "Nii Ayi", "Naa Okaitso", "Nii Armah",
  "Kofi Essel", "Mawusi", "Tawiah", "Dr Ayele", "Ayitey", "Ayorkor", "Paa Kwesi", "Little Dedei",
  "Little Okaija",
]

table Language | women: Str                                | men: Str                                        | surnames: Str {
  ga           | "Adoley Korkor Lamiley Akweley Shormeh Amerley Odarkor Teiko" | "Adotey Kotey Lamptey Oko Sowah Amartey Odartey Tetteh" | "Quartey Ankrah Laryea Nortey Ashong Ablorh Mensah Tagoe Addy Ofori"
  akan         | "Adwoa Abena Akua Yaa Efua Ama Esi Araba" | "Kwadwo Kwabena Kweku Yaw Kofi Kwame Kwesi Ebo" | "Owusu Boateng Asante Appiah Darko Amoah Gyamfi Baidoo Quansah Sarpong"
  ewe          | "Dzifa Enyonam Sena Abla Akpene Esinam"   | "Selorm Edem Mawuli Komla Senyo Elikem"         | "Agbeko Dogbe Amegah Tsikata Fiadzo Kpodo"
  hausa        | "Amina Hawa Zainab Rahina Salma Memuna"   | "Issah Musah Alhassan Fuseini Yakubu Salifu"    | "Iddrisu Abubakar Sulemana Tanko Adamu Seidu"
  english      | "Comfort Patience Grace Mercy Gifty Vida Beatrice Charity" | "Emmanuel Ebenezer Bright Isaac Godfred Prosper Samuel Justice" | "Aryee Kotei Bruce Annan Acquah Nartey Osei Ocansey Allotey Dadzie"
}

pub fn is_female(person: Person) -> Bool {
  family.kin.get(person)?.is_female else (choose(person, :sex, 2) == 0)
}

pub fn relation(person: Person) -> Text? { (try family.kin.get(person)).title }

pub fn of(person: Person) -> Text {
  if relatives.get(person) is some(name) { return name }
  language = Language.all[choose(person, :language, Language.all.size)]
  given_names = if is_female(person) { language.women } else { language.men }
  "{one_of(given_names, person, :given_name)} {one_of(language.surnames, person, :surname)}"
}

// What someone is called by those who know them.
pub fn familiar(person: Person) -> Text {
  name = of(person)
  if person < relatives.size { name } else { name.cut(' ').0 }
}

fn one_of(names: Str, person: Person, about: people.Trait) -> Text {
  choices = names.split(' ').list()
  choices[choose(person, about, choices.size)]
}

expect relatives.size == people.family_size
