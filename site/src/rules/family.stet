// How his relatives are related to him. Their ages follow from their memories, and have to make one
// family.
import ./life
import ./memories
import ./people { family_size }

pub table Kin         | title: Str                | is_female: Bool {
  widow               | "his widow"               | true
  sister              | "his sister"              | true
  brother             | "his brother"             | false
  eldest_daughter     | "his eldest daughter"     | true
  second_daughter     | "his second daughter"     | true
  son                 | "his son"                 | false
  youngest_son        | "his youngest son"        | false
  son_in_law          | "his son-in-law"          | false
  daughter_in_law     | "his daughter-in-law"     | true
  nephew              | "his nephew"              | false
  granddaughter       | "his granddaughter"       | true
  grandson            | "his grandson"            | false
  great_granddaughter | "his great-granddaughter" | true
  great_grandson      | "his great-grandson"      | false
}

pub type Relative = Int where 0 <= it < family_size

// These go by a relative's number, as the family's deeds do.
pub const kin: [Kin; family_size] = [
  :widow, :sister, :brother, :eldest_daughter, :son, :second_daughter, :youngest_son, :son_in_law,
  :daughter_in_law, :nephew, :granddaughter, :grandson, :granddaughter, :grandson,
  :great_granddaughter, :great_grandson,
]

spec fn born(relative: Relative) -> Int { memories.of(relative).year - memories.of(relative).age }

spec fn is_child(relative: Relative) -> Bool {
  kin[relative] is :eldest_daughter | :second_daughter | :son | :youngest_son
}

spec fn is_grandchild(relative: Relative) -> Bool { kin[relative] is :granddaughter | :grandson }

spec fn could_be_parent(parent: Relative, child: Relative) -> Bool {
  18 <= born(child) - born(parent) <= 45
}

// Each child was born after the courtship, and never the year after one that he spent in Abidjan.
pub proof fn his_children_could_be_theirs(mother: Relative, child: Relative) {
  claim if kin[mother] == :widow and is_child(child) {
    could_be_parent(mother, child)
      and born(child) - life.born >= 18
      and born(child) > memories.of(mother).year
      and not (1967 <= born(child) <= 1971)
  }
}

pub proof fn the_eldest_and_the_youngest_are_so(elder: Relative, younger: Relative) {
  claim if (kin[elder], kin[younger]) is (:eldest_daughter, :second_daughter)
      | (:son, :youngest_son) {
    born(elder) < born(younger)
  }
}

pub proof fn the_young_have_a_parent_in_the_family(young: Relative) {
  claim if is_grandchild(young) {
    any parent: Relative { is_child(parent) and could_be_parent(parent, young) }
  }

  claim if kin[young] is :great_granddaughter | :great_grandson {
    any parent: Relative { is_grandchild(parent) and could_be_parent(parent, young) }
  }

  claim if kin[young] == :nephew {
    any parent: Relative {
      kin[parent] is :sister | :brother and could_be_parent(parent, young)
    }
  }
}

// When each in-law came into the family, he had a grown child for them to marry.
pub proof fn in_laws_had_someone_to_marry(in_law: Relative) {
  claim if kin[in_law] is :son_in_law | :daughter_in_law {
    any spouse: Relative {
      is_child(spouse)
        and kin[spouse].is_female != kin[in_law].is_female
        and memories.of(in_law).year - born(spouse) >= 18
    }
  }
}

pub proof fn his_own_generation_is_near_his_age(relative: Relative) {
  claim if kin[relative] is :widow | :sister | :brother { (born(relative) - life.born).abs() <= 20 }
}

// The news starts with her, so she has to be the one whom the cards call his widow.
pub proof fn he_has_one_widow(relative: Relative) {
  claim (kin[relative] == :widow) == (relative == people.widow)
  claim (kin[relative] == :widow) == (memories.of(relative).deed == :courtship)
}
