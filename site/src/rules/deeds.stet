// The things that he is remembered for. Each could have happened from one year to another, to
// someone who was then within a range of ages. words/stories.stet puts them into words, and
// agreement.stet holds each row against what its story says.
import ./life { Need }

pub table Deed  | need: Need     | from: Int | to: Int | youngest: Int | oldest: Int {
  // Each of these belongs to one member of the family, in the order that they walk.
  courtship     | :crewing       | 1963      | 1963    | 20            | 20
  stolen_paddle | :boy           | 1950      | 1950    | 9             | 9
  letters       | :in_abidjan    | 1968      | 1968    | 22            | 22
  homecoming    | :own_canoe     | 1971      | 1971    | 6             | 6
  seasick_son   | :own_canoe     | 1984      | 1984    | 12            | 12
  lamp_on_beach | :storm         | 1988      | 1988    | 13            | 13
  painted_name  | :own_canoe     | 1989      | 1989    | 11            | 11
  suitor        | :own_canoe     | 1991      | 1991    | 28            | 28
  first_soup    | :grown_at_home | 1999      | 1999    | 24            | 24
  taken_in      | :grown_at_home | 1980      | 1980    | 7             | 7
  graduation    | :retired       | 2016      | 2016    | 23            | 23
  handed_canoe  | :own_canoe     | 2012      | 2012    | 17            | 17
  voice_notes   | :retired       | 2021      | 2021    | 20            | 20
  goalkeeper    | :retired       | 2014      | 2014    | 9             | 9
  shell         | :retired       | 2024      | 2024    | 5             | 5
  last_knot     | :retired       | 2026      | 2026    | 6             | 6

  // The band all tell of one deed, and so do those whom he saved.
  paid_in_fish  | :own_canoe     | 2009      | 2009    | 16            | 45
  rescue        | :storm         | 1988      | 1988    | 17            | 40

  // His friends remember these from before he had a canoe,
  crabs         | :boy           | 1948      | 1955    | 6             | 10
  bully         | :boy           | 1950      | 1955    | 5             | 9
  dancing       | :crewing       | 1957      | 1962    | 17            | 22
  first_wages   | :crewing       | 1956      | 1965    | 7             | 16
  cinema        | :crewing       | 1958      | 1965    | 7             | 14
  homesick      | :in_abidjan    | 1966      | 1970    | 18            | 28
  interpreter   | :in_abidjan    | 1967      | 1970    | 17            | 28
  fare_home     | :in_abidjan    | 1966      | 1970    | 18            | 28

  // these from the beach and the canoes,
  swimming      | :grown_at_home | 1971      | 2015    | 6             | 12
  engine        | :own_engine    | 1979      | 2012    | 20            | 42
  hungry_year   | :own_canoe     | 1983      | 1983    | 8             | 40
  stars         | :own_canoe     | 1971      | 2012    | 14            | 28
  wedding_fish  | :own_canoe     | 1984      | 2012    | 21            | 34
  first_basin   | :own_canoe     | 1984      | 2012    | 17            | 30
  hauling_song  | :own_canoe     | 1971      | 2012    | 10            | 30
  turtle        | :own_canoe     | 1975      | 2012    | 12            | 35
  first_trip    | :own_canoe     | 1972      | 2012    | 15            | 24
  tow           | :own_engine    | 1979      | 2012    | 22            | 45
  kept_share    | :own_canoe     | 1977      | 2012    | 20            | 45
  dolphins      | :own_canoe     | 1971      | 2012    | 8             | 16
  small_fry     | :own_canoe     | 1971      | 2012    | 6             | 12
  signboard     | :own_canoe     | 1973      | 2012    | 16            | 26
  tuesdays      | :own_canoe     | 1974      | 2012    | 25            | 42
  smoke_oven    | :own_canoe     | 1984      | 2012    | 20            | 45
  outdooring    | :own_canoe     | 1984      | 2012    | 21            | 38
  steering      | :own_canoe     | 1975      | 2012    | 16            | 28

  // these from the town,
  school_fees   | :grown_at_home | 1975      | 2010    | 11            | 17
  fare          | :grown_at_home | 1980      | 2018    | 18            | 35
  lost_child    | :grown_at_home | 1975      | 2015    | 4             | 7
  roof          | :grown_at_home | 1972      | 2005    | 24            | 38
  clinic        | :grown_at_home | 1971      | 2000    | 5             | 10
  radio         | :grown_at_home | 1982      | 1982    | 8             | 40
  greeting      | :grown_at_home | 1995      | 2022    | 20            | 55
  pushed_taxi   | :grown_at_home | 1985      | 2010    | 22            | 45
  shirt         | :grown_at_home | 1980      | 2015    | 15            | 21
  sitting_up    | :grown_at_home | 1985      | 2025    | 25            | 50
  coconut       | :grown_at_home | 1975      | 2010    | 6             | 14
  pepper        | :grown_at_home | 1990      | 2026    | 20            | 50
  bicycle       | :grown_at_home | 1972      | 2008    | 7             | 13
  boxing        | :grown_at_home | 1975      | 2012    | 15            | 22
  flood         | :grown_at_home | 1975      | 2010    | 22            | 42
  haircut       | :grown_at_home | 1978      | 2022    | 15            | 22
  rent          | :grown_at_home | 1980      | 2020    | 24            | 48
  homowo        | :grown_at_home | 1984      | 2024    | 19            | 45
  visits        | :grown_at_home | 1982      | 2003    | 25            | 50
  results       | :grown_at_home | 1978      | 2016    | 15            | 19
  water         | :grown_at_home | 1975      | 2012    | 7             | 13
  choir         | :grown_at_home | 1980      | 2022    | 16            | 40

  // and these from his years ashore.
  net_mending   | :retired       | 2013      | 2026    | 8             | 25
  draughts      | :retired       | 2013      | 2026    | 55            | 75
  toy_canoe     | :retired       | 2015      | 2026    | 5             | 9
  whale         | :retired       | 2013      | 2026    | 6             | 14
  rain          | :retired       | 2013      | 2026    | 18            | 60
  reading       | :retired       | 2013      | 2025    | 9             | 15
  kite          | :retired       | 2013      | 2025    | 6             | 12
  phone         | :retired       | 2015      | 2025    | 11            | 22
  lantern       | :retired       | 2013      | 2016    | 9             | 17
  seedling      | :retired       | 2013      | 2022    | 20            | 65
  minding       | :retired       | 2013      | 2026    | 20            | 55
  walks         | :retired       | 2013      | 2025    | 50            | 75
  tooth         | :retired       | 2013      | 2026    | 6             | 8
  lullaby       | :retired       | 2013      | 2026    | 21            | 40
  advice        | :retired       | 2013      | 2026    | 19            | 45
  portrait      | :retired       | 2014      | 2026    | 17            | 30

  // Two friends share each of these. The ages here are those of the first side.
  oranges       | :grown_at_home | 1985      | 2024    | 18            | 48
  bread         | :grown_at_home | 1984      | 2022    | 20            | 45
  ice           | :grown_at_home | 1984      | 2020    | 17            | 35
  spectacles    | :grown_at_home | 1990      | 2024    | 45            | 55
  puppy         | :grown_at_home | 1980      | 2012    | 14            | 40
  cloth         | :grown_at_home | 1984      | 2024    | 22            | 48
  bench         | :retired       | 2013      | 2025    | 20            | 45
  letter        | :grown_at_home | 1975      | 2005    | 11            | 15
  tutor         | :grown_at_home | 1985      | 2022    | 19            | 25
  apprentice    | :grown_at_home | 1978      | 2015    | 30            | 45
  recipe        | :retired       | 2013      | 2025    | 58            | 78
  suit          | :crewing       | 1958      | 1965    | 19            | 24
  lodging       | :in_abidjan    | 1966      | 1970    | 22            | 30
  crossing      | :own_canoe     | 1972      | 2010    | 24            | 40
  quarrel       | :grown_at_home | 1990      | 2024    | 25            | 50
  window        | :grown_at_home | 1980      | 2020    | 8             | 13
  goat          | :grown_at_home | 1980      | 2022    | 18            | 45
  purse         | :grown_at_home | 1978      | 2022    | 7             | 13
  debt          | :grown_at_home | 1985      | 2022    | 24            | 48
  race          | :grown_at_home | 1975      | 2022    | 6             | 11
  breakdown     | :grown_at_home | 1982      | 2018    | 24            | 45
  fire          | :grown_at_home | 1984      | 2020    | 22            | 48
  ladder        | :grown_at_home | 1976      | 2008    | 6             | 10
  serenade      | :retired       | 2013      | 2025    | 12            | 20
  tangle        | :own_canoe     | 1974      | 2012    | 22            | 42
  drummer       | :grown_at_home | 1978      | 2020    | 17            | 35
  parcel        | :grown_at_home | 1980      | 2020    | 20            | 45
  shelter       | :retired       | 2013      | 2025    | 19            | 35

  // Even a stranger, once told, finds that their paths had crossed.
  wave          | :own_canoe     | 1980      | 2012    | 5             | 14
  directions    | :grown_at_home | 1990      | 2026    | 16            | 40
  seat          | :grown_at_home | 1995      | 2020    | 18            | 40
  umbrella      | :grown_at_home | 2000      | 2026    | 8             | 35
  tomatoes      | :grown_at_home | 2000      | 2024    | 14            | 35
  laugh         | :retired       | 2013      | 2026    | 6             | 30
  football      | :retired       | 2016      | 2026    | 6             | 12
  best_fish     | :own_canoe     | 1990      | 2012    | 12            | 35
}

// Each of two friends has one side of their occasion. Everyone else has the first.
pub type Side = first | second

// The youngest and the oldest that someone on this side could have been.
pub fn Deed.ages(self, side: Side) -> (Int, Int) {
  if side == :second and second_ages(self) is some(ages) { ages } else { (@youngest, @oldest) }
}

table second_ages(deed: Deed) -> (Int, Int)? {
  :oranges    => (6, 11)
  :bread      => (15, 24)
  :ice        => (8, 13)
  :spectacles => (9, 14)
  :puppy      => (35, 48)
  :cloth      => (6, 12)
  :bench      => (66, 80)
  :letter     => (30, 42)
  :tutor      => (10, 14)
  :apprentice => (15, 19)
  :recipe     => (18, 28)
  :suit       => (18, 24)
  :lodging    => (17, 25)
  :crossing   => (5, 11)
  :quarrel    => (25, 50)
  :window     => (30, 48)
  :goat       => (20, 48)
  :purse      => (25, 46)
  :debt       => (28, 50)
  :race       => (6, 11)
  :breakdown  => (18, 40)
  :fire       => (22, 48)
  :ladder     => (22, 44)
  :serenade   => (62, 80)
  :tangle     => (22, 42)
  :drummer    => (12, 19)
  :parcel     => (20, 45)
  :shelter    => (19, 35)
  else        => none
}
