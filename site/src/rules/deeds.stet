// The things that he is remembered for. Each could have happened from one year to another, to
// someone who was then within a range of ages. words/stories.stet puts them into words, and
// agreement.stet holds each row against what its story says.
import ./life { Need }

// The youngest and the oldest that someone could have been.
pub type Ages = (Int, Int)

pub table Deed  | need: Need     | from: Int | to: Int | first_ages: Ages | second_ages: Ages? {
  // Each of these belongs to one member of the family, in the order that they walk.
  courtship     | :crewing       | 1963      | 1963    | (20, 20)         | none
  stolen_paddle | :boy           | 1950      | 1950    | (9, 9)           | none
  letters       | :in_abidjan    | 1968      | 1968    | (22, 22)         | none
  homecoming    | :own_canoe     | 1971      | 1971    | (6, 6)           | none
  seasick_son   | :own_canoe     | 1984      | 1984    | (12, 12)         | none
  lamp_on_beach | :storm         | 1988      | 1988    | (13, 13)         | none
  painted_name  | :own_canoe     | 1989      | 1989    | (11, 11)         | none
  suitor        | :own_canoe     | 1991      | 1991    | (28, 28)         | none
  first_soup    | :grown_at_home | 1999      | 1999    | (24, 24)         | none
  taken_in      | :grown_at_home | 1980      | 1980    | (7, 7)           | none
  graduation    | :retired       | 2016      | 2016    | (23, 23)         | none
  handed_canoe  | :own_canoe     | 2012      | 2012    | (17, 17)         | none
  voice_notes   | :retired       | 2021      | 2021    | (20, 20)         | none
  goalkeeper    | :retired       | 2014      | 2014    | (9, 9)           | none
  shell         | :retired       | 2024      | 2024    | (5, 5)           | none
  last_knot     | :retired       | 2026      | 2026    | (6, 6)           | none

  // The band all tell of one deed, and so do those whom he saved.
  paid_in_fish  | :own_canoe     | 2009      | 2009    | (16, 45)         | none
  rescue        | :storm         | 1988      | 1988    | (17, 40)         | none

  // His friends remember these from before he had a canoe,
  crabs         | :boy           | 1948      | 1955    | (6, 10)          | none
  bully         | :boy           | 1950      | 1955    | (5, 9)           | none
  dancing       | :crewing       | 1957      | 1962    | (17, 22)         | none
  first_wages   | :crewing       | 1956      | 1965    | (7, 16)          | none
  cinema        | :crewing       | 1958      | 1965    | (7, 14)          | none
  homesick      | :in_abidjan    | 1966      | 1970    | (18, 28)         | none
  interpreter   | :in_abidjan    | 1967      | 1970    | (17, 28)         | none
  fare_home     | :in_abidjan    | 1966      | 1970    | (18, 28)         | none

  // these from the beach and the canoes,
  swimming      | :grown_at_home | 1971      | 2015    | (6, 12)          | none
  engine        | :own_engine    | 1979      | 2012    | (20, 42)         | none
  hungry_year   | :own_canoe     | 1983      | 1983    | (8, 40)          | none
  stars         | :own_canoe     | 1971      | 2012    | (14, 28)         | none
  wedding_fish  | :own_canoe     | 1984      | 2012    | (21, 34)         | none
  first_basin   | :own_canoe     | 1984      | 2012    | (17, 30)         | none
  hauling_song  | :own_canoe     | 1971      | 2012    | (10, 30)         | none
  turtle        | :own_canoe     | 1975      | 2012    | (12, 35)         | none
  first_trip    | :own_canoe     | 1972      | 2012    | (15, 24)         | none
  tow           | :own_engine    | 1979      | 2012    | (22, 45)         | none
  kept_share    | :own_canoe     | 1977      | 2012    | (20, 45)         | none
  dolphins      | :own_canoe     | 1971      | 2012    | (8, 16)          | none
  small_fry     | :own_canoe     | 1971      | 2012    | (6, 12)          | none
  signboard     | :own_canoe     | 1973      | 2012    | (16, 26)         | none
  tuesdays      | :own_canoe     | 1974      | 2012    | (25, 42)         | none
  smoke_oven    | :own_canoe     | 1984      | 2012    | (20, 45)         | none
  outdooring    | :own_canoe     | 1984      | 2012    | (21, 38)         | none
  steering      | :own_canoe     | 1975      | 2012    | (16, 28)         | none

  // these from the town,
  school_fees   | :grown_at_home | 1975      | 2010    | (11, 17)         | none
  fare          | :grown_at_home | 1980      | 2018    | (18, 35)         | none
  lost_child    | :grown_at_home | 1975      | 2015    | (4, 7)           | none
  roof          | :grown_at_home | 1972      | 2005    | (24, 38)         | none
  clinic        | :grown_at_home | 1971      | 2000    | (5, 10)          | none
  radio         | :grown_at_home | 1982      | 1982    | (8, 40)          | none
  greeting      | :grown_at_home | 1995      | 2022    | (20, 55)         | none
  pushed_taxi   | :grown_at_home | 1985      | 2010    | (22, 45)         | none
  shirt         | :grown_at_home | 1980      | 2015    | (15, 21)         | none
  sitting_up    | :grown_at_home | 1985      | 2025    | (25, 50)         | none
  coconut       | :grown_at_home | 1975      | 2010    | (6, 14)          | none
  pepper        | :grown_at_home | 1990      | 2026    | (20, 50)         | none
  bicycle       | :grown_at_home | 1972      | 2008    | (7, 13)          | none
  boxing        | :grown_at_home | 1975      | 2012    | (15, 22)         | none
  flood         | :grown_at_home | 1975      | 2010    | (22, 42)         | none
  haircut       | :grown_at_home | 1978      | 2022    | (15, 22)         | none
  rent          | :grown_at_home | 1980      | 2020    | (24, 48)         | none
  homowo        | :grown_at_home | 1984      | 2024    | (19, 45)         | none
  visits        | :grown_at_home | 1982      | 2003    | (25, 50)         | none
  results       | :grown_at_home | 1978      | 2016    | (15, 19)         | none
  water         | :grown_at_home | 1975      | 2012    | (7, 13)          | none
  choir         | :grown_at_home | 1980      | 2022    | (16, 40)         | none

  // and these from his years ashore.
  net_mending   | :retired       | 2013      | 2026    | (8, 25)          | none
  draughts      | :retired       | 2013      | 2026    | (55, 75)         | none
  toy_canoe     | :retired       | 2015      | 2026    | (5, 9)           | none
  whale         | :retired       | 2013      | 2026    | (6, 14)          | none
  rain          | :retired       | 2013      | 2026    | (18, 60)         | none
  reading       | :retired       | 2013      | 2025    | (9, 15)          | none
  kite          | :retired       | 2013      | 2025    | (6, 12)          | none
  phone         | :retired       | 2015      | 2025    | (11, 22)         | none
  lantern       | :retired       | 2013      | 2016    | (9, 17)          | none
  seedling      | :retired       | 2013      | 2022    | (20, 65)         | none
  minding       | :retired       | 2013      | 2026    | (20, 55)         | none
  walks         | :retired       | 2013      | 2025    | (50, 75)         | none
  tooth         | :retired       | 2013      | 2026    | (6, 8)           | none
  lullaby       | :retired       | 2013      | 2026    | (21, 40)         | none
  advice        | :retired       | 2013      | 2026    | (19, 45)         | none
  portrait      | :retired       | 2014      | 2026    | (17, 30)         | none

  // Two friends share each of these, and each side has its own ages.
  oranges       | :grown_at_home | 1985      | 2024    | (18, 48)         | (6, 11)
  bread         | :grown_at_home | 1984      | 2022    | (20, 45)         | (15, 24)
  ice           | :grown_at_home | 1984      | 2020    | (17, 35)         | (8, 13)
  spectacles    | :grown_at_home | 1990      | 2024    | (45, 55)         | (9, 14)
  puppy         | :grown_at_home | 1980      | 2012    | (14, 40)         | (35, 48)
  cloth         | :grown_at_home | 1984      | 2024    | (22, 48)         | (6, 12)
  bench         | :retired       | 2013      | 2025    | (20, 45)         | (66, 80)
  letter        | :grown_at_home | 1975      | 2005    | (11, 15)         | (30, 42)
  tutor         | :grown_at_home | 1985      | 2022    | (19, 25)         | (10, 14)
  apprentice    | :grown_at_home | 1978      | 2015    | (30, 45)         | (15, 19)
  recipe        | :retired       | 2013      | 2025    | (58, 78)         | (18, 28)
  suit          | :crewing       | 1958      | 1965    | (19, 24)         | (18, 24)
  lodging       | :in_abidjan    | 1966      | 1970    | (22, 30)         | (17, 25)
  crossing      | :own_canoe     | 1972      | 2010    | (24, 40)         | (5, 11)
  quarrel       | :grown_at_home | 1990      | 2024    | (25, 50)         | (25, 50)
  window        | :grown_at_home | 1980      | 2020    | (8, 13)          | (30, 48)
  goat          | :grown_at_home | 1980      | 2022    | (18, 45)         | (20, 48)
  purse         | :grown_at_home | 1978      | 2022    | (7, 13)          | (25, 46)
  debt          | :grown_at_home | 1985      | 2022    | (24, 48)         | (28, 50)
  race          | :grown_at_home | 1975      | 2022    | (6, 11)          | (6, 11)
  breakdown     | :grown_at_home | 1982      | 2018    | (24, 45)         | (18, 40)
  fire          | :grown_at_home | 1984      | 2020    | (22, 48)         | (22, 48)
  ladder        | :grown_at_home | 1976      | 2008    | (6, 10)          | (22, 44)
  serenade      | :retired       | 2013      | 2025    | (12, 20)         | (62, 80)
  tangle        | :own_canoe     | 1974      | 2012    | (22, 42)         | (22, 42)
  drummer       | :grown_at_home | 1978      | 2020    | (17, 35)         | (12, 19)
  parcel        | :grown_at_home | 1980      | 2020    | (20, 45)         | (20, 45)
  shelter       | :retired       | 2013      | 2025    | (19, 35)         | (19, 35)

  // Even a stranger, once told, finds that their paths had crossed.
  wave          | :own_canoe     | 1980      | 2012    | (5, 14)          | none
  directions    | :grown_at_home | 1990      | 2026    | (16, 40)         | none
  seat          | :grown_at_home | 1995      | 2020    | (18, 40)         | none
  umbrella      | :grown_at_home | 2000      | 2026    | (8, 35)          | none
  tomatoes      | :grown_at_home | 2000      | 2024    | (14, 35)         | none
  laugh         | :retired       | 2013      | 2026    | (6, 30)          | none
  football      | :retired       | 2016      | 2026    | (6, 12)          | none
  best_fish     | :own_canoe     | 1990      | 2012    | (12, 35)         | none
}

// Each of two friends has one side of their occasion. Everyone else has the first.
pub type Side = first | second

pub fn Deed.ages(self, side: Side) -> Ages {
  if side == :second and @second_ages is some(ages) { ages } else { @first_ages }
}
