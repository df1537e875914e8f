// Shared occasions when he passed something from one person to another.
import ../../rules/memories { Memory }
import ../occasion { Sides, detail, other_detail, place_of }
import ../voice { Character, Voice, a_man }

// `other` is the companion.
pub fn sides(memory: Memory, speaker: Voice, other: Character) -> Sides? {
  Voice { mourner, whom, whose, they, them, their, fisherman, he, .. } = speaker
  match memory.deed {
    :oranges => {
      place = place_of(memory, [:makola, :station, :roundabout])
      excuse = detail(memory, [
        "he had no change",
        "he couldn't count",
        "they looked rare",
        "it was his birthday",
      ])
      holder = other_detail(memory, [
        "a shirt front",
        "a satchel",
        "an upturned umbrella",
        "a borrowed bucket",
      ])
      Sides {
        first: "He paid double for {whose} oranges {place}, saying that {excuse}. Then he tipped them all into {holder}, for a barefoot child called {other}.",
        second: "{mourner} was barefoot and hungry {place} when {he} overpaid {other} for oranges, saying that {excuse}. They were all for {whom}, and went home in {holder}.",
      }
    }
    :bread => {
      place = place_of(memory, [:salaga, :bukom, :mamprobi])
      fault = detail(memory, ["burnt", "flat", "salted twice", "shaped like feet"])
      filling = other_detail(memory, ["sardines", "fried eggs", "hot pepper", "ripe avocado"])
      Sides {
        first: "{mourner} was in tears {place}, over a batch of loaves that came out {fault}. {fisherman} bought every one, and fed {other} and the other porters, with {filling}.",
        second: "{mourner} was a porter {place}, two days without a meal, when {he} came with {other}'s loaves, all {fault}, and {filling}. No bread has been as good since.",
      }
    }
    :ice => {
      place = place_of(memory, [:bukom, :lighthouse, :korle_gonno])
      trouble =
        detail(memory, ["a punctured cart", "a cracked cooler", "a lost lid", "a power cut"])
      score = other_detail(memory, [
        "nine nil",
        "to the infants",
        "by an own goal",
        "to a side with no shoes",
      ])
      Sides {
        first: "Thanks to {trouble}, {whose} ice cream was melting {place}. {fisherman} bought it all for {other}'s team, who had just lost {score}, and called it the trophy.",
        second: "{mourner} and {their} team had just lost {score}, {place}. {fisherman} presented them with all of {other}'s ice cream, which was melting thanks to {trouble}. They did a lap of honor.",
      }
    }
    :spectacles => {
      place = place_of(memory, [:post_office, :fort, :osu])
      frames = detail(memory, ["tortoiseshell", "bright green", "wire-rimmed", "enormous"])
      sight = other_detail(memory, [
        "the leaves on a tree",
        "a ship on the horizon",
        "the ants on a wall",
        "the hands of a clock",
      ])
      Sides {
        first: "He talked {whom} out of {their} spare {frames} glasses {place}, and set them on a squinting child, {other}. All three of them stood and admired {sight}.",
        second: "{mourner} thought that the world was meant to be blurred, until {he} borrowed {other}'s {frames} glasses for {them} {place}. The first thing that {they} saw was {sight}.",
      }
    }
    :puppy => {
      place = place_of(memory, [:chorkor, :mamprobi, :harbour])
      dog = detail(memory, ["three-legged", "one-eared", "spotted", "very loud"])
      errand = other_detail(memory, [
        "until Friday",
        "while he found his keys",
        "until the rain stopped",
        "for five minutes",
      ])
      Sides {
        first: "Nobody wanted the last of {whose} puppies, the {dog} one. {fisherman} took it to {other}, newly widowed {place}, to be held just {errand}. He never went back for it.",
        second: "{mourner} was newly widowed {place} when {he} brought {other}'s {dog} puppy, to be held just {errand}. It stayed for fourteen years, as he had intended.",
      }
    }
    :cloth => {
      place = place_of(memory, [:kaneshie, :makola, :salaga])
      print = detail(memory, ["guinea fowl", "electric fans", "swallows", "sugar cane"])
      feast =
        other_detail(memory, ["the end of term", "a cousin's wedding", "a prize day", "a birthday"])
      Sides {
        first: "{mourner} couldn't sell a cloth printed with {print}, {place}. {fisherman} bought it, and had {them} sew it up for little {other}, who had nothing to wear for {feast}.",
        second: "{mourner} had nothing to wear for {feast}, until {he} marched {them} to {other}'s stall {place}. {mourner} came away dressed in {print}, and wouldn't take it off to sleep.",
      }
    }
    :bench => {
      place = place_of(memory, [:lighthouse, :post_office, :lagoon])
      timber = detail(memory, ["a broken canoe", "an old door", "driftwood", "fish crates"])
      habit = other_detail(memory, [
        "wait for the post", "watch the sunset", "catch some breath", "hear the gossip",
      ])
      Sides {
        first: "Work was slack, until he had {whom} make a bench out of {timber}. They set it down {place}, just where old {other} always stopped to {habit}.",
        second: "{mourner} used to stop {place} to {habit}, on aching legs. One day a bench was there, made by {other} out of {timber}, and {he.after(other)} was patting the seat.",
      }
    }
    :letter => {
      place = place_of(memory, [:post_office, :harbour, :bukom])
      kin = detail(memory, [
        "a brother in Hamburg",
        "a daughter in Lagos",
        "a mother in Tamale",
        "a twin in London",
      ])
      fee = other_detail(memory, [
        "a smoked eel", "a new pencil", "two boiled eggs", "a bag of toffees",
      ])
      Sides {
        first: "He hired {whom} {place}, for {fee}, to write down {other}'s letter to {kin}. It was the first time that {their} handwriting had mattered.",
        second: "{mourner} couldn't write, and had {kin}. {fisherman.after(a_man)} found a child {place}, {other}, who took it all down for {fee}. The answer came in a month.",
      }
    }
    :tutor => {
      place = place_of(memory, [:fort, :lagoon, :korle_gonno])
      subject = detail(memory, ["fractions", "spelling", "long division", "geography"])
      desk =
        other_detail(memory, ["an upturned canoe", "an oil drum", "a fish crate", "a kerosene tin"])
      Sides {
        first: "{mourner} was a penniless student, so {he} paid {them} to teach {other} {subject}, at {desk} {place}. He told each that it was a favor to the other.",
        second: "{mourner} was hopeless at {subject}, until {he} sat {them} at {desk} {place} with a student, {other}. He said that the student needed the practice.",
      }
    }
    :apprentice => {
      place = place_of(memory, [:osu, :mamprobi, :kaneshie])
      trade = detail(memory, ["welding", "shoemaking", "radio repair", "bead making"])
      price = other_detail(memory, [
        "a basket of crabs",
        "a year of Friday fish",
        "a live turkey",
        "his own wristwatch",
      ])
      Sides {
        first: "{mourner} wanted no apprentice, until {he} turned up {place} with {other} and {price}. The youngster took to {trade} at once, and runs the workshop now.",
        second: "{mourner} was idling into trouble, so {he} walked {them} to {other}'s workshop {place}, and paid {price} to have {them} taught {trade}. It has fed {them} ever since.",
      }
    }
    :recipe => {
      place = place_of(memory, [:chorkor, :osu, :salaga])
      dish = detail(memory, ["okra stew", "groundnut soup", "shito", "garden egg stew"])
      secret = other_detail(memory, [
        "one burnt onion", "a crab's claw", "a pinch of cloves", "an extra hour",
      ])
      Sides {
        first: "{mourner} had nobody to leave {their} {dish} to, so {he} brought {other} to {their} kitchen {place}. He stopped his ears for the secret, which is {secret}.",
        second: "He took {whom} to old {other}, {place}, to learn {dish} before the recipe was lost. The secret is {secret}. He stayed on, in case anything needed tasting.",
      }
    }
    :suit => {
      place = place_of(memory, [:bukom, :osu, :lighthouse])
      outfit = detail(memory, ["white suit", "best kente", "new shoes", "lace finery"])
      event = other_detail(memory, [
        "a job interview",
        "a first dance",
        "meeting the in-laws",
        "an audition",
      ])
      Sides {
        first: "He charmed {whom} into lending {their} {outfit} to {other}, {place}, for {event}. He left his paddle as security. The two have been friends ever since.",
        second: "{mourner} had nothing fit for {event}, so {he} borrowed {other}'s {outfit}, {place}, against his own paddle. He walked behind {them} the whole way, watching for puddles.",
      }
    }
    :lodging => {
      place = place_of(memory, [:treichville, :vridi, :adjame])
      bed = detail(memory, ["half a mat", "two chairs", "a heap of nets", "the top of a trunk"])
      luggage = other_detail(memory, ["a guitar", "one yam", "a cooking pot", "a wrong address"])
      Sides {
        first: "He knocked at {whose} room {place} at midnight, with {other}, who had landed in Abidjan with nothing but {luggage}. {mourner} offered {bed}, and gained a friend for life.",
        second: "{mourner} landed in Abidjan with nothing but {luggage}. {fisherman} knocked on doors {place} until {other} offered {bed}, and came back next morning with breakfast for three.",
      }
    }
    :crossing => {
      place = place_of(memory, [:lagoon, :chorkor, :korle_gonno])
      illness = detail(memory, ["measles", "a snakebite", "a high fever", "a bad chest"])
      light = other_detail(memory, [
        "a hurricane lamp", "a bicycle lamp", "a candle in a jar", "a palm torch",
      ])
      Sides {
        first: "{mourner} was a nurse, and the road was under water, so {he} lit {light} and paddled {them} to a house {place}. Little {other} had {illness}, and they were just in time.",
        second: "{mourner} lay with {illness} in a house {place}, cut off by floods. Then {light} came over the water: {he} had fetched the nurse, {other}, by canoe.",
      }
    }
    else => none
  }
}
