// Shared occasions when he put something right between two people.
import ../../rules/memories { Memory }
import ../occasion { Sides, detail, other_detail, place_of }
import ../voice { Character, Voice }

// `other` is the companion.
pub fn sides(memory: Memory, speaker: Voice, other: Character) -> Sides? {
  Voice { mourner, whom, whose, they, them, their, fisherman, he, .. } = speaker
  match memory.deed {
    :quarrel => {
      place = place_of(memory, [:chorkor, :mamprobi, :osu])
      cause = detail(memory, [
        "a borrowed ladder", "a boundary wall", "a football result", "a crowing cockerel",
      ])
      supper = other_detail(memory, ["crab soup", "fried yam", "grilled tilapia", "banku"])
      Sides {
        first: "{mourner} hadn't spoken to {other} for years, over {cause}. {fisherman.after(other)} invited both to {supper} {place}, telling neither, and sat in front of the door.",
        second: "{mourner} came for {supper} {place}, found {other} at the table, and would have left, but {he.after(other)} was blocking the door. By midnight, {cause} had become funny.",
      }
    }
    :window => {
      place = place_of(memory, [:bukom, :osu, :korle_gonno])
      missile =
        detail(memory, ["a football", "a catapult stone", "a spinning top", "a green mango"])
      penance = other_detail(memory, [
        "sweep the yard",
        "feed the parrot",
        "water the ferns",
        "fetch the newspaper",
      ])
      Sides {
        first: "{mourner} put {missile} through {other}'s window {place}. {fisherman.after(other)} held {their} hand to go and own up, and got the sentence down to having to {penance}.",
        second: "He came to {whose} broken window {place} with a pane of glass, {missile} and a trembling child. {other} was to {penance} for a week, and kept coming for years.",
      }
    }
    :goat => {
      place = place_of(memory, [:salaga, :kaneshie, :makola])
      goods = detail(memory, ["cabbages", "straw hats", "paper flowers", "lottery tickets"])
      ruling = other_detail(memory, [
        "a cup of milk daily",
        "the next kid born",
        "a sack of manure",
        "a public apology",
      ])
      Sides {
        first: "There was uproar {place} when {whose} goat ate {other}'s {goods}. {fisherman.after(other)} held a trial on the spot, spoke movingly for the goat, and fixed the damages at {ruling}.",
        second: "{mourner} lost a morning's {goods} to {other}'s goat, {place}, and was ready for war. {fisherman.after(other)} had {them} laughing so hard that {they} settled for {ruling}.",
      }
    }
    :purse => {
      place = place_of(memory, [:station, :makola, :post_office])
      contents =
        detail(memory, ["a month's wages", "the rent", "a wedding ring", "the hospital money"])
      clue = other_detail(memory, [
        "a bus ticket", "a hymn number", "a tailor's receipt", "a smell of camphor",
      ])
      Sides {
        first: "{mourner} found a purse {place}, with {contents} in it. {fisherman} walked with {them} all day, going by {clue}, and let {them} be the one to hand it to {other}.",
        second: "{mourner} lost a purse {place}, and {contents} with it. At dusk {he} brought a child, {other}, who had traced {them} by {clue}. He stood well back from the thanks.",
      }
    }
    :debt => {
      place = place_of(memory, [:harbour, :salaga, :fort])
      loan = detail(memory, ["a coffin", "a fridge", "a pair of oars", "roofing sheets"])
      token = other_detail(memory, [
        "a knot in a cord", "a chalk mark", "a cowrie in a jar", "a notch on a post",
      ])
      Sides {
        first: "{mourner} owed {other} for {loan}, and was crossing streets to hide. {fisherman.after(other)} brought them together {place}, and had them agree on a little each week, with {token} for every payment.",
        second: "{mourner} had given up on the money that {other} owed for {loan}. {fisherman.after(other)} arranged it {place}: a little weekly, and {token} each time. {mourner} got back every pesewa, and a friend.",
      }
    }
    :race => {
      place = place_of(memory, [:lighthouse, :lagoon, :chorkor])
      contest = detail(memory, ["sack race", "hopping race", "tyre race", "backward race"])
      prize = other_detail(memory, [
        "a pineapple",
        "a meat pie",
        "a stick of sugar cane",
        "a bar of chocolate",
      ])
      Sides {
        first: "{mourner} is certain that {they} beat {other} in the {contest} {place}. {fisherman.after(other)} was the judge, and declared a dead heat, and cut {prize} exactly in two.",
        second: "{mourner} fell at the end of the {contest} {place}, a yard behind {other}. {fisherman.after(other)} had somehow blinked, so it was a dead heat, with half {prize} each.",
      }
    }
    :breakdown => {
      place = place_of(memory, [:roundabout, :station, :kaneshie])
      part = detail(memory, ["gear stick", "door", "back wheel", "exhaust pipe"])
      event = other_detail(memory, [
        "a final examination",
        "a court hearing",
        "a ship's sailing",
        "a sister's wedding",
      ])
      Sides {
        first: "The {part} came off {whose} tro-tro {place}, with {other} aboard and late for {event}. {fisherman.after(other)} stopped the shouting, and had it lashed back on in five minutes.",
        second: "{mourner} was late for {event} when the {part} fell off {other}'s tro-tro, {place}. {fisherman.after(other)} got down, tied it on with net twine, and told the driver to fly.",
      }
    }
    :fire => {
      place = place_of(memory, [:makola, :kaneshie, :salaga])
      goods = detail(memory, ["sandals", "buckets", "beads", "wigs"])
      divider =
        other_detail(memory, ["a chalk line", "a length of rope", "a row of tins", "a paddle"])
      Sides {
        first: "The morning after {whose} stall burned {place}, {he} talked {their} rival, {other}, into sharing a table. They sold {goods} on either side of {divider}, and are partners now.",
        second: "When fire took {other}'s stall {place}, {he.after(other)} asked {whom} how much table one person needs. He laid {divider} between their {goods}, and within a month they had taken it away.",
      }
    }
    :ladder => {
      place = place_of(memory, [:lagoon, :fort, :mamprobi])
      tree = detail(memory, ["mango", "neem", "flame", "tamarind"])
      work = other_detail(memory, [
        "painting a chapel",
        "hanging a banner",
        "fixing a streetlight",
        "thatching a bar",
      ])
      Sides {
        first: "{mourner} was stuck up a {tree} tree {place}. {fisherman} climbed up to keep {them} company, and stuck too, until {other} left off {work} and brought a ladder.",
        second: "{mourner} was {work} {place} when a {tree} tree called for {their} ladder. {fisherman} was up there with little {other}, so that the child shouldn't be stuck alone.",
      }
    }
    :serenade => {
      place = place_of(memory, [:korle_gonno, :osu, :bukom])
      instrument = detail(memory, ["trombone", "accordion", "guitar", "bamboo flute"])
      tune =
        other_detail(memory, ["an old highlife", "a wedding hymn", "a lullaby", "a sailors' waltz"])
      Sides {
        first: "Nobody could stand {whose} {instrument} practice, so {he} moved it under a window {place}. Old {other} was bedridden there, and asked every day for {tune}.",
        second: "{mourner} was bedridden {place}, and the days were long. {fisherman} stationed young {other} under the window, to practice {tune} on the {instrument}. They got better together.",
      }
    }
    :tangle => {
      place = place_of(memory, [:harbour, :chorkor, :lighthouse])
      haul =
        detail(memory, ["one barracuda", "a single lobster", "a drowned bicycle", "six sardines"])
      wait = other_detail(memory, [
        "moonrise",
        "the tide turned",
        "the church bell rang",
        "the lamps were lit",
      ])
      Sides {
        first: "{mourner} fouled nets with {other} {place}, and they were coming to blows over {haul}. {fisherman.after(other)} gave each an end to hold, and unpicked it until {wait}.",
        second: "{mourner} was about to cut {other}'s net off {their} own, {place}, for the sake of {haul}. {fisherman.after(other)} asked to borrow the knife, and kept it until {wait}. They fish together now.",
      }
    }
    :drummer => {
      place = place_of(memory, [:bukom, :lighthouse, :roundabout])
      drum =
        detail(memory, ["a talking drum", "a biscuit tin", "a cracked conga", "a pair of bells"])
      dance = other_detail(memory, ["kpanlogo", "adowa", "agbadza", "gome"])
      Sides {
        first: "{mourner} was playing {drum} to nobody, {place}. {fisherman} coaxed a shy youngster, {other}, into dancing the {dance}, and then took his hat round the crowd that came.",
        second: "{mourner} had only ever danced the {dance} in secret. {fisherman} began it so badly, {place}, to {other} on {drum}, that {they} had to step out and show him.",
      }
    }
    :parcel => {
      place = place_of(memory, [:station, :post_office, :harbour])
      lost = detail(memory, [
        "a wedding veil",
        "a set of false teeth",
        "a judge's wig",
        "a christening gown",
      ])
      found = other_detail(memory, ["live snails", "spark plugs", "dried shrimps", "rubber stamps"])
      Sides {
        first: "{mourner} opened {their} bag {place}, and found {found} instead of {lost}. {fisherman} tracked down {other}, who had the opposite trouble, and conducted the exchange like a treaty.",
        second: "{mourner} had picked up the wrong bag {place}, and was staring at {lost}, when {he} arrived with {other} and {their} own {found}. He made them shake hands twice.",
      }
    }
    :shelter => {
      place = place_of(memory, [:fort, :roundabout, :lagoon])
      roof = detail(memory, ["a tarpaulin", "a beach umbrella", "a sheet of tin", "a spare sail"])
      snack = other_detail(memory, ["roast corn", "groundnuts", "fried plantain", "coconut toffee"])
      Sides {
        first: "In a cloudburst {place}, he pulled {whom} under {roof} beside {other}, and gave them one paper of {snack} to share. They have talked every day since.",
        second: "{mourner} hadn't a friend in Accra, until it poured {place}. {fisherman} was holding up {roof}, with {other} under it and some {snack}, and called that there was room.",
      }
    }
    else => none
  }
}
