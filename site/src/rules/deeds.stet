// The things that he is remembered for. Each could have happened from one year to another, to
// someone who was then within a range of ages. words/stories.stet puts them into words, and
// agreement.stet holds each row against what its story says.
import ./life { Need }

// Who is dealt a deed. The numbers of each kind run from 0, and give the order of dealing, so the
// order of the rows doesn't matter.
//
// Links that have been sent rely on everyone keeping their memory. Changing a slot breaks them, and
// so does adding or removing a deed, since that changes how the rest of its kind are dealt. A row's
// years and ages settle its people's dates too. words/stories.tests holds a digest of all that.
pub type Slot = relative(Int) | band | saved | friend(Int) | pair(Int) | stranger(Int)

// The bound spares the page a check for overflow in each sum of ages.
pub type Age = Int where 0 <= it < 100

// The youngest and the oldest that someone could have been.
pub type Ages = (Age, Age)

pub table Deed | slot: Slot | need: Need | from: Int | to: Int | first_ages: Ages
    | second_ages: Ages? {
  // Each of these belongs to the member of the family who has that number.
  courtship     | :relative(0)  | :crewing       | 1963 | 1963 | (20, 20) | none
  stolen_paddle | :relative(1)  | :boy           | 1950 | 1950 | (9, 9)   | none
  letters       | :relative(2)  | :in_abidjan    | 1968 | 1968 | (22, 22) | none
  homecoming    | :relative(3)  | :own_canoe     | 1971 | 1971 | (6, 6)   | none
  seasick_son   | :relative(4)  | :own_canoe     | 1984 | 1984 | (12, 12) | none
  lamp_on_beach | :relative(5)  | :storm         | 1988 | 1988 | (13, 13) | none
  painted_name  | :relative(6)  | :own_canoe     | 1989 | 1989 | (11, 11) | none
  suitor        | :relative(7)  | :own_canoe     | 1991 | 1991 | (28, 28) | none
  first_soup    | :relative(8)  | :grown_at_home | 1999 | 1999 | (24, 24) | none
  taken_in      | :relative(9)  | :grown_at_home | 1980 | 1980 | (7, 7)   | none
  graduation    | :relative(10) | :retired       | 2016 | 2016 | (23, 23) | none
  handed_canoe  | :relative(11) | :own_canoe     | 2012 | 2012 | (17, 17) | none
  voice_notes   | :relative(12) | :retired       | 2021 | 2021 | (20, 20) | none
  goalkeeper    | :relative(13) | :retired       | 2014 | 2014 | (9, 9)   | none
  shell         | :relative(14) | :retired       | 2024 | 2024 | (5, 5)   | none
  last_knot     | :relative(15) | :retired       | 2026 | 2026 | (6, 6)   | none

  // The band all tell of one deed, and so do those whom he saved.
  paid_in_fish  | :band         | :own_canoe     | 2009 | 2009 | (16, 45) | none
  rescue        | :saved        | :storm         | 1988 | 1988 | (17, 40) | none

  // His friends remember these from before he had a canoe,
  crabs         | :friend(0)    | :boy           | 1948 | 1955 | (6, 10)  | none
  bully         | :friend(1)    | :boy           | 1950 | 1955 | (5, 9)   | none
  dancing       | :friend(2)    | :crewing       | 1957 | 1962 | (17, 22) | none
  first_wages   | :friend(3)    | :crewing       | 1956 | 1965 | (7, 16)  | none
  cinema        | :friend(4)    | :crewing       | 1958 | 1965 | (7, 14)  | none
  homesick      | :friend(5)    | :in_abidjan    | 1966 | 1970 | (18, 28) | none
  interpreter   | :friend(6)    | :in_abidjan    | 1967 | 1970 | (17, 28) | none
  fare_home     | :friend(7)    | :in_abidjan    | 1966 | 1970 | (18, 28) | none

  // these from the beach and the canoes,
  swimming      | :friend(8)    | :grown_at_home | 1971 | 2015 | (6, 12)  | none
  engine        | :friend(9)    | :own_engine    | 1979 | 2012 | (20, 42) | none
  hungry_year   | :friend(10)   | :own_canoe     | 1983 | 1983 | (8, 40)  | none
  stars         | :friend(11)   | :own_canoe     | 1971 | 2012 | (14, 28) | none
  wedding_fish  | :friend(12)   | :own_canoe     | 1984 | 2012 | (21, 34) | none
  first_basin   | :friend(13)   | :own_canoe     | 1984 | 2012 | (17, 30) | none
  hauling_song  | :friend(14)   | :own_canoe     | 1971 | 2012 | (10, 30) | none
  turtle        | :friend(15)   | :own_canoe     | 1975 | 2012 | (12, 35) | none
  first_trip    | :friend(16)   | :own_canoe     | 1972 | 2012 | (15, 24) | none
  tow           | :friend(17)   | :own_engine    | 1979 | 2012 | (22, 45) | none
  kept_share    | :friend(18)   | :own_canoe     | 1977 | 2012 | (20, 45) | none
  dolphins      | :friend(19)   | :own_canoe     | 1971 | 2012 | (8, 16)  | none
  small_fry     | :friend(20)   | :own_canoe     | 1971 | 2012 | (6, 12)  | none
  signboard     | :friend(21)   | :own_canoe     | 1973 | 2012 | (16, 26) | none
  tuesdays      | :friend(22)   | :own_canoe     | 1974 | 2012 | (25, 42) | none
  smoke_oven    | :friend(23)   | :own_canoe     | 1984 | 2012 | (20, 45) | none
  outdooring    | :friend(24)   | :own_canoe     | 1984 | 2012 | (21, 38) | none
  steering      | :friend(25)   | :own_canoe     | 1975 | 2012 | (16, 28) | none

  // these from the town,
  school_fees   | :friend(26)   | :grown_at_home | 1975 | 2010 | (11, 17) | none
  fare          | :friend(27)   | :grown_at_home | 1980 | 2018 | (18, 35) | none
  lost_child    | :friend(28)   | :grown_at_home | 1975 | 2015 | (4, 7)   | none
  roof          | :friend(29)   | :grown_at_home | 1972 | 2005 | (24, 38) | none
  clinic        | :friend(30)   | :grown_at_home | 1971 | 2000 | (5, 10)  | none
  radio         | :friend(31)   | :grown_at_home | 1982 | 1982 | (8, 40)  | none
  greeting      | :friend(32)   | :grown_at_home | 1995 | 2022 | (20, 55) | none
  pushed_taxi   | :friend(33)   | :grown_at_home | 1985 | 2010 | (22, 45) | none
  shirt         | :friend(34)   | :grown_at_home | 1980 | 2015 | (15, 21) | none
  sitting_up    | :friend(35)   | :grown_at_home | 1985 | 2025 | (25, 50) | none
  coconut       | :friend(36)   | :grown_at_home | 1975 | 2010 | (6, 14)  | none
  pepper        | :friend(37)   | :grown_at_home | 1990 | 2026 | (20, 50) | none
  bicycle       | :friend(38)   | :grown_at_home | 1972 | 2008 | (7, 13)  | none
  boxing        | :friend(39)   | :grown_at_home | 1975 | 2012 | (15, 22) | none
  flood         | :friend(40)   | :grown_at_home | 1975 | 2010 | (22, 42) | none
  haircut       | :friend(41)   | :grown_at_home | 1978 | 2022 | (15, 22) | none
  rent          | :friend(42)   | :grown_at_home | 1980 | 2020 | (24, 48) | none
  homowo        | :friend(43)   | :grown_at_home | 1984 | 2024 | (19, 45) | none
  visits        | :friend(44)   | :grown_at_home | 1982 | 2003 | (25, 50) | none
  results       | :friend(45)   | :grown_at_home | 1978 | 2016 | (15, 19) | none
  water         | :friend(46)   | :grown_at_home | 1975 | 2012 | (7, 13)  | none
  choir         | :friend(47)   | :grown_at_home | 1980 | 2022 | (16, 40) | none

  // and these from his years ashore.
  net_mending   | :friend(48)   | :retired       | 2013 | 2026 | (8, 25)  | none
  draughts      | :friend(49)   | :retired       | 2013 | 2026 | (55, 75) | none
  toy_canoe     | :friend(50)   | :retired       | 2015 | 2026 | (5, 9)   | none
  whale         | :friend(51)   | :retired       | 2013 | 2026 | (6, 14)  | none
  rain          | :friend(52)   | :retired       | 2013 | 2026 | (18, 60) | none
  reading       | :friend(53)   | :retired       | 2013 | 2025 | (9, 15)  | none
  kite          | :friend(54)   | :retired       | 2013 | 2025 | (6, 12)  | none
  phone         | :friend(55)   | :retired       | 2015 | 2025 | (11, 22) | none
  lantern       | :friend(56)   | :retired       | 2013 | 2016 | (9, 17)  | none
  seedling      | :friend(57)   | :retired       | 2013 | 2022 | (20, 65) | none
  minding       | :friend(58)   | :retired       | 2013 | 2026 | (20, 55) | none
  walks         | :friend(59)   | :retired       | 2013 | 2025 | (50, 75) | none
  tooth         | :friend(60)   | :retired       | 2013 | 2026 | (6, 8)   | none
  lullaby       | :friend(61)   | :retired       | 2013 | 2026 | (21, 40) | none
  advice        | :friend(62)   | :retired       | 2013 | 2026 | (19, 45) | none
  portrait      | :friend(63)   | :retired       | 2014 | 2026 | (17, 30) | none

  // Two friends share each of these, and each side has its own ages.
  oranges       | :pair(0)      | :grown_at_home | 1985 | 2024 | (18, 48) | (6, 11)
  bread         | :pair(1)      | :grown_at_home | 1984 | 2022 | (20, 45) | (15, 24)
  ice           | :pair(2)      | :grown_at_home | 1984 | 2020 | (17, 35) | (8, 13)
  spectacles    | :pair(3)      | :grown_at_home | 1990 | 2024 | (45, 55) | (9, 14)
  puppy         | :pair(4)      | :grown_at_home | 1980 | 2012 | (14, 40) | (35, 48)
  cloth         | :pair(5)      | :grown_at_home | 1984 | 2024 | (22, 48) | (6, 12)
  bench         | :pair(6)      | :retired       | 2013 | 2025 | (20, 45) | (66, 80)
  letter        | :pair(7)      | :grown_at_home | 1975 | 2005 | (11, 15) | (30, 42)
  tutor         | :pair(8)      | :grown_at_home | 1985 | 2022 | (19, 25) | (10, 14)
  apprentice    | :pair(9)      | :grown_at_home | 1978 | 2015 | (30, 45) | (15, 19)
  recipe        | :pair(10)     | :retired       | 2013 | 2025 | (58, 78) | (18, 28)
  suit          | :pair(11)     | :crewing       | 1958 | 1965 | (19, 24) | (18, 24)
  lodging       | :pair(12)     | :in_abidjan    | 1966 | 1970 | (22, 30) | (17, 25)
  crossing      | :pair(13)     | :own_canoe     | 1972 | 2010 | (24, 40) | (5, 11)
  quarrel       | :pair(14)     | :grown_at_home | 1990 | 2024 | (25, 50) | (25, 50)
  window        | :pair(15)     | :grown_at_home | 1980 | 2020 | (8, 13)  | (30, 48)
  goat          | :pair(16)     | :grown_at_home | 1980 | 2022 | (18, 45) | (20, 48)
  purse         | :pair(17)     | :grown_at_home | 1978 | 2022 | (7, 13)  | (25, 46)
  debt          | :pair(18)     | :grown_at_home | 1985 | 2022 | (24, 48) | (28, 50)
  race          | :pair(19)     | :grown_at_home | 1975 | 2022 | (6, 11)  | (6, 11)
  breakdown     | :pair(20)     | :grown_at_home | 1982 | 2018 | (24, 45) | (18, 40)
  fire          | :pair(21)     | :grown_at_home | 1984 | 2020 | (22, 48) | (22, 48)
  ladder        | :pair(22)     | :grown_at_home | 1976 | 2008 | (6, 10)  | (22, 44)
  serenade      | :pair(23)     | :retired       | 2013 | 2025 | (12, 20) | (62, 80)
  tangle        | :pair(24)     | :own_canoe     | 1974 | 2012 | (22, 42) | (22, 42)
  drummer       | :pair(25)     | :grown_at_home | 1978 | 2020 | (17, 35) | (12, 19)
  parcel        | :pair(26)     | :grown_at_home | 1980 | 2020 | (20, 45) | (20, 45)
  shelter       | :pair(27)     | :retired       | 2013 | 2025 | (19, 35) | (19, 35)

  // Even a stranger, once told, finds that their paths had crossed.
  wave          | :stranger(0)  | :own_canoe     | 1980 | 2012 | (5, 14)  | none
  directions    | :stranger(1)  | :grown_at_home | 1990 | 2026 | (16, 40) | none
  seat          | :stranger(2)  | :grown_at_home | 1995 | 2020 | (18, 40) | none
  umbrella      | :stranger(3)  | :grown_at_home | 2000 | 2026 | (8, 35)  | none
  tomatoes      | :stranger(4)  | :grown_at_home | 2000 | 2024 | (14, 35) | none
  laugh         | :stranger(5)  | :retired       | 2013 | 2026 | (6, 30)  | none
  football      | :stranger(6)  | :retired       | 2016 | 2026 | (6, 12)  | none
  best_fish     | :stranger(7)  | :own_canoe     | 1990 | 2012 | (12, 35) | none
}

// Each of two friends has one side of their occasion. Everyone else has the first.
pub type Side = first | second

pub fn Deed.ages(self, side: Side) -> Ages {
  if side == :second and @second_ages is some(ages) { ages } else { @first_ages }
}
