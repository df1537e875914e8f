// What his friends remember of the beach and the canoes.
import ../../rules/memories { Memory }
import ../voice { Particulars, Voice, a_man, canoe }

pub fn particulars(memory: Memory, speaker: Voice) -> Particulars? {
  Voice { mourner, who, whom, whose, whose_own, they, them, their, fisherman, he, his, .. } =
    speaker
  match memory.deed {
    :swimming => Particulars {
      openings: [
        "He taught {whom} to swim behind the breakwater, with one hand under {their} back.",
        "He taught {whom} to swim in the lagoon, with an empty gallon tied under each arm.",
        "He taught {whom} to swim by walking backward through the shallows, holding out a toffee.",
        "{mourner} was afraid of the surf, so {he} spent a month of evenings teaching {them} to float.",
        "He taught {whom} to swim on the end of a net rope, paying it out a foot each day.",
      ],
      endings: [
        "He never said when he had let go.",
        "At the first ten strokes he cheered so loudly that the gulls went up.",
        "He said that the water would carry anyone who was polite to it.",
        "{mourner} still hears him counting, whenever the water is deep.",
        "Afterward there was hot corn, and his own cloth for a towel.",
      ],
    }
    :engine => Particulars {
      openings: [
        "He lent {whom} the engine from {canoe(memory)} for a week, and said that he felt like paddling.",
        "When {whose} engine seized at the height of the herring, {he} carried his own across the beach.",
        "A thief took {whose} engine. By dawn {he.after(a_man)} had bolted his own on in its place.",
        "He lent {whom} his engine until {they} could buy one, and claimed that its noise annoyed him.",
        "{mourner} dropped an engine in the harbour. {fisherman} lent {them} his, with a stronger rope.",
      ],
      endings: [
        "He would take nothing for it but one small fish.",
        "The tank was full, which he swore was an oversight.",
        "It only started if you sang to it, so he taught {whom} the song.",
        "Nobody on the beach heard of it from him.",
        "{mourner} came home that first day loaded to the rim, and he was there to help haul.",
      ],
    }
    :hungry_year => Particulars {
      openings: [
        "In the hungry year he sold nothing from {canoe(memory)}. There was a fish at {whose} door each week.",
        "In the hungry year he kept hanging herring on {whose} gate, and blaming the cat.",
        "{mourner} fainted in a bread queue in the hungry year. From then on {he} sent soup.",
        "In the hungry year he asked {whom} to taste his fish every evening, in case it was off.",
        "In the hungry year he paid {whom} a mackerel a day to guard a paddle.",
      ],
      endings: [
        "His own belt had three new holes by Christmas.",
        "Nobody in that house was lost.",
        "He always said that he had just eaten.",
        "When the rains came back, he wouldn't hear a word about it.",
        "{mourner} has never since left food on a plate.",
      ],
    }
    :stars => Particulars {
      openings: [
        "He took {whom} out at night in {canoe(memory)}, and showed {them} which star means home.",
        "He put out the lantern, five miles offshore, so that {who} could see the whole sky.",
        "He laid pebbles on the sand to teach {whom} the stars, and moved them as the night went on.",
        "On a night with no wind, he had {whom} lie back on the nets and learn the stars.",
        "He woke {whom} at three to see the morning star come up out of the water.",
      ],
      endings: [
        "He had his own names for them, mostly after aunts.",
        "{mourner} has never felt properly lost since.",
        "One small one had no name, so he gave it {whose_own}.",
        "He said that they were the only things in Accra that came on time.",
        "{mourner} will go outside tonight and look for them.",
      ],
    }
    :wedding_fish => Particulars {
      openings: [
        "He brought all the fish for {whose} wedding, in a line of basins that stopped the traffic.",
        "The caterer ran off before {whose} wedding, so {he.after(a_man)} fished all night and fried all morning.",
        "{mourner} couldn't afford a wedding feast, until {he} reported catching too many lobsters by mistake.",
        "He came to {whose} wedding with a barracuda over his shoulder, tied with a ribbon.",
        "{mourner} invited forty to the wedding, and two hundred came. {fisherman} slipped out and emptied his smokehouse.",
      ],
      endings: [
        "He was the last to stop dancing.",
        "His speech was one sentence, and everyone cried.",
        "He is in every photograph, holding a ladle.",
        "He stayed behind to wash the pots.",
        "He asked only for the first slice of cake, and gave that to a child.",
      ],
    }
    :first_basin => Particulars {
      openings: [
        "He gave {whom} a first basin of fish on credit, when nobody else would.",
        "{mourner} came to the beach with an empty basin and no money. {fisherman} filled it, and said to pay on a good day.",
        "He started {whom} in trade with a tray of herring, and lessons in shouting.",
        "The big traders kept elbowing {whom} aside, so {he} took to selling to {them} first.",
        "{mourner} let {their} first basin of fish spoil in the sun. {fisherman} gave {them} another, and some ice.",
      ],
      endings: [
        "Now {who} has a cold store.",
        "He kept the account in the sand, below the tide line.",
        "{mourner} now does the same for one beginner every season.",
        "That fish has since built a house, with a room that he was always welcome to.",
        "When {who} came to settle up, he couldn't remember any of it.",
      ],
    }
    :hauling_song => Particulars {
      openings: [
        "He put {whom} on the rope to haul in {canoe(memory)}, and let {them} lead the song.",
        "He heard {whom} humming at the back of the hauling line, and hushed forty men to listen.",
        "He made up a verse about {whom} for the hauling song, and the whole rope sang it.",
        "{mourner} was too slight to pull, so {he} gave {them} the bell that keeps the haulers in time.",
        "{mourner} forgot the words of the hauling song, so {he} roared out some worse ones.",
      ],
      endings: [
        "He swore that the load had never felt lighter.",
        "{mourner} was paid a full share, like anyone else.",
        "They still sing it that way on the beach.",
        "{mourner} was hoarse for two days, and happy for a week.",
        "From then on he called {whom} the bandmaster.",
      ],
    }
    :turtle => Particulars {
      openings: [
        "He cut his best net to free a turtle, while {who} held its flipper.",
        "He sat up all night with {whom} beside a turtle's nest, to keep the dogs off.",
        "He bought a turtle that was meant for the pot, and had {whom} help wheel it back to the surf.",
        "He and {who} carried hatchling turtles down the beach in his hat, a dozen at a time.",
        "He worked a hook out of a turtle's jaw, while {who} kept it wet with a bucket.",
      ],
      endings: [
        "He made {whom} promise not to tell his wife.",
        "He said that turtles had once helped his people, and he was only paying it back.",
        "Afterward he stood in the shallows, waving.",
        "He claimed for years that turtles nodded to him.",
        "{mourner} has never let anyone harm one since.",
      ],
    }
    :first_trip => Particulars {
      openings: [
        "{mourner} was sick over {his} feet on {their} first trip in {canoe(memory)}.",
        "On a first morning in his crew, {who} threw the anchor over with no rope on it.",
        "He took {whom} out to sea for the first time, and it cost him a paddle, a bucket and the whole crew's lunch.",
        "He trusted {whom} with a first night's watch, and woke to find the net halfway to Tema.",
        "He gave {whom} a first try with the cast net, and {they} caught the cook.",
      ],
      endings: [
        "He said that he had done the same, and twice.",
        "He told the beach that {who} was a natural, and in time it was true.",
        "All he said was to come at four tomorrow.",
        "He laughed until he had to sit down, and then shared out the catch as usual.",
        "Anyone who brought it up had to bail for a week.",
      ],
    }
    :tow => Particulars {
      openings: [
        "He left a fine shoal to tow {whose} canoe home, with a split plank.",
        "{mourner} ran out of fuel beyond sight of land. {fisherman} had noticed who wasn't back, and came looking.",
        "He found {whose} canoe circling in the harmattan haze, and led it in by banging a pot.",
        "When {whose} rudder oar snapped, {he} lashed the two canoes together and brought both in.",
        "He spent a whole tide dragging {whose} canoe off a sandbar.",
      ],
      endings: [
        "Near the beach he dropped behind, so that nobody would know.",
        "He said that he had wanted the company.",
        "He passed half his kenkey across on a paddle.",
        "They had been rivals until then.",
        "The price was having to hear all his jokes.",
      ],
    }
    :kept_share => Particulars {
      openings: [
        "{mourner} broke a leg and missed a whole season in {his} crew. A share still came every evening.",
        "While {who} lay ill with fever, {he} went on counting {them} in the crew.",
        "{mourner} left the crew for three months to nurse {their} mother, and {he} sent {their} share by lorry.",
        "A hook laid open {whose} hand, so {he} paid {them} to sit on the beach and criticize.",
        "When {whose} back gave out, {he} made {them} keeper of the crew's lunch, on full pay.",
      ],
      endings: [
        "It came out of his own share, as {who} learned only today.",
        "He said that a canoe doesn't drop a plank for creaking.",
        "Nobody was allowed to sit in {whose} place.",
        "He brought all the gossip as well, with the voices.",
        "He did the work of two, and said that it kept him young.",
      ],
    }
    :dolphins => Particulars {
      openings: [
        "He took {whom} out in {canoe(memory)} to see the dolphins, and introduced them one by one.",
        "He showed {whom} how to call dolphins, by drumming on the hull.",
        "He held {whom} over the bow by the belt, so that a dolphin could have a look.",
        "{mourner} didn't believe in dolphins, so {he} paddled {them} out to argue with one.",
        "He stopped hauling when the dolphins came, and lifted {whom} up to count them.",
      ],
      endings: [
        "They caught nothing that day, and he called it a good trip.",
        "One blew spray in his face, and he thanked it.",
        "{mourner} drew nothing else for a year.",
        "He said that they were fishermen too, but better dressed.",
        "Nobody at home believed it, so he came round to testify.",
      ],
    }
    :small_fry => Particulars {
      openings: [
        "He put {whom} in charge of throwing the smallest fish back.",
        "He had {whom} measure each fish against a thumb, and run the short ones down to the water.",
        "He bought {whose} whole jar of baby fish, and then asked for help in letting them go.",
        "He showed {whom} that a finger could pass through his mesh, so that the young fish could too.",
        "He found {whom} crying over a tiny snapper in the net, and they carried it back together.",
      ],
      endings: [
        "He told each one to come back when it was married.",
        "He said that those were for {whose} grandchildren.",
        "{mourner} was given the title of Minister for Small Fish.",
        "Whenever he landed a big one afterward, he said that it was one of {whose_own}.",
        "The other crews laughed, but some of them do it now.",
      ],
    }
    :signboard => Particulars {
      openings: [
        "He gave {whom} a first job as a painter: an eye on each side of {canoe(memory)}.",
        "Nobody would hire {whom} to paint signs, so {he} ordered a proverb for every paddle.",
        "He had {whom} paint a rooster on his fish box. It came out like a goat, and he ordered another.",
        "He saw {whom} drawing in the sand, and came back with three tins of boat paint.",
        "He asked {whom} to paint a flag for his canoe, with anything on it but a fish.",
      ],
      endings: [
        "Within a month the whole beach wanted the same.",
        "He paid in advance, and called {whom} Master.",
        "{mourner} has lived by the brush ever since.",
        "He swore that it doubled his catch.",
        "He made everyone who passed stop and admire the brushwork.",
      ],
    }
    :tuesdays => Particulars {
      openings: [
        "Nobody fishes on a Tuesday, so he spent his Tuesdays laying blocks for {whose} house.",
        "He gave up six Tuesdays, his only day ashore, to dig {whose} well.",
        "Every Tuesday, when the sea rests, he came to weed {whose} cassava.",
        "He spent his Tuesdays ashore building {whom} a kiosk out of old planks.",
        "On his one free day, he moved all {whose} furniture across town by handcart.",
      ],
      endings: [
        "He said that resting made him tired.",
        "His fee was a cup of water and the right to give advice.",
        "He sang throughout, and the neighbors came to help so that it would end sooner.",
        "He tied everything that could be tied, and none of it has come loose.",
        "At dusk he left by the back way, to avoid being thanked.",
      ],
    }
    :smoke_oven => Particulars {
      openings: [
        "When the rains melted {whose} smoking oven, {he} trod the clay for a new one himself.",
        "He saw the smoke reddening {whose} eyes, and built {them} an oven with a proper draught.",
        "{mourner} had fish to smoke and no firewood, until {he} came up the lane dragging half a tree.",
        "He turned {whose} smoking racks all night, so that {they} could sleep for once.",
        "He rewired every one of {whose} smoking trays, between one tide and the next.",
      ],
      endings: [
        "He said that he couldn't have good herring insulted.",
        "The next batch came out like gold.",
        "He went home black to the elbows, and very pleased.",
        "{mourner} kept the best fish of each batch for him, ever after.",
        "The smell of smoke still brings him to mind.",
      ],
    }
    :outdooring => Particulars {
      openings: [
        "He came straight from his canoe to the naming of {whose} first child, at dawn and dripping.",
        "{mourner} had no elder in town to name {their} baby, so {he} put on his cloth and stood in.",
        "For the naming of {whose} twins, {he} brought two snappers of exactly the same size.",
        "When {whose} baby was named, {he} brought a little hammock that he had knotted at sea.",
        "{mourner} had nothing to serve at {their} baby's naming, until {he} arrived with a sack of crabs.",
      ],
      endings: [
        "He wept more than anyone in a cradle.",
        "He never afterward missed a birthday.",
        "His blessing went on until the sun was well up.",
        "From that day the family called him Grandfather, and he answered to it.",
        "He whispered something about tides, and said that it would be useful later.",
      ],
    }
    :steering => Particulars {
      openings: [
        "He taught {whom} to bring a canoe through the surf, by counting the waves aloud.",
        "He taught {whom} to find fish by watching where the terns dive.",
        "He had {whom} steer {canoe(memory)} with {their} eyes shut, to learn the feel of the swell.",
        "He taught {whom} to taste the water, and tell how far off the river was.",
        "He showed {whom} how to hear a shoal, with one ear against a paddle.",
      ],
      endings: [
        "He never raised his voice, except to say well done.",
        "When {who} at last got it right, he took off his hat.",
        "{mourner} has since taught a dozen others, in the very same words.",
        "He said that his uncle had shown him, and that it was only on loan.",
        "Years later he would ask {whose} opinion, and take it.",
      ],
    }
    else => none
  }
}
