// How each person looks. It agrees with their story in sex and age.
import shading { Rgb, random, srgb }
import ../rules/memories
import ../rules/people { Person }
import ../words/names
import ./cloth { Cloth, Pattern }
import ./palette { blue, bright, ink, ivory }

pub type Load = nothing | oranges | basin | trumpet | sousaphone | drum

// `crown` is the color of a woman's head tie, or of a man's hair or cap.
pub data Look { cloth: Cloth, skin: Rgb, crown: Rgb, size: F32, is_female: Bool, load: Load }

pub const darkest_skin = srgb(0x3d2216)
pub const lightest_skin = srgb(0x7d4a2b)
const mourning_red = srgb(0xc01828)

pub fn of(person: Person) -> Look {
  (age, is_female) = (memories.of(person).age_today(), names.is_female(person))
  seed = 200_000 + person * 5
  cloth = Cloth {
    pattern: Pattern.all[person / 7 % Pattern.all.size],
    ground: bright(random(seed)),
    print: bright(random(seed) + 0.1),
  }

  look = Look {
    cloth,
    skin: darkest_skin.mix(lightest_skin, random(seed + 1)),
    crown: if is_female { cloth.print } else if age > 64 { ivory * 0.6 } else { ink },
    size: min(0.45 + F32(age) * 0.035, 1) * (0.94 + random(seed + 2) * 0.12),
    is_female,
    load: if age > 15 { headload(random(seed + 3)) } else { :nothing },
  }

  match people.role(person) {
    // White and black are for someone who lived to a great age.
    :family => Look { ..look, cloth: Cloth { ..cloth, ground: ivory, print: ink }, load: :nothing }
    :band => Look {
      ..look,
      cloth: Cloth { pattern: :smock, ground: palette.turquoise, print: blue },
      crown: ivory,
      load: instrument(person - people.family_size),
    }
    :friend | :stranger => look
  }
}

// Those who step out to join put down their loads, and wrap themselves in red and black.
pub fn in_procession(person: Person) -> Look {
  look = of(person)
  if person < people.retinue_size { return Look { ..look, size: look.size * 1.2 } }
  (ground, print) = if random(person + 7) < 0.6 { (mourning_red, ink) } else { (ink, mourning_red) }
  Look { ..look, cloth: Cloth { ..look.cloth, ground, print }, load: :nothing }
}

fn headload(chance: F32) -> Load {
  if chance < 0.08 { :oranges } else if chance < 0.17 { :basin } else { :nothing }
}

table instrument(player: Int) -> Load {
  0..=7               => :trumpet
  8 or 11 or 12 or 15 => :sousaphone
  else                => :drum
}
