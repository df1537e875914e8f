// The fisherman's life, which every memory has to agree with. He is invented.

pub const name = "Ataa Nii Okaija"
pub const short_name = "Nii Okaija"
pub const born = 1938
pub const died = 2026
pub const funeral_year = 2027
pub const engine_year = 1979
pub const storm_year = 1988

// He pulled this many out of the sea in the storm, and lost his first canoe doing it.
pub const rescued_count = 5

pub type Chapter = boyhood | crewman | abroad | first_canoe | second_canoe | ashore | not_living

pub table chapter(year: Int) -> Chapter {
  1938..=1955 => :boyhood
  1956..=1965 => :crewman
  1966..=1970 => :abroad
  1971..=1988 => :first_canoe
  1989..=2012 => :second_canoe
  2013..=2026 => :ashore
  else        => :not_living
}

pub fn canoe(year: Int) -> Str? {
  match chapter(year) {
    :first_canoe => "Sea Never Dry"
    :second_canoe => "Still Grateful"
    else => none
  }
}

// What has to be true of him for a story to have happened.
pub type Need =
  | boy
  | crewing
  | in_abidjan
  | grown_at_home
  | own_canoe
  | own_engine
  | storm
  | retired

pub fn allows(need: Need, year: Int) -> Bool {
  has_canoe = chapter(year) is :first_canoe | :second_canoe
  match need {
    :boy => chapter(year) == :boyhood
    :crewing => chapter(year) == :crewman
    :in_abidjan => chapter(year) == :abroad
    :grown_at_home => has_canoe or chapter(year) is :crewman | :ashore
    :own_canoe => has_canoe
    :own_engine => has_canoe and year >= engine_year
    :storm => has_canoe and year == storm_year
    :retired => chapter(year) == :ashore
  }
}

expect canoe(storm_year) == "Sea Never Dry" and canoe(storm_year + 1) == "Still Grateful"
expect not allows(:grown_at_home, 1968) and not allows(:own_engine, 1978)
