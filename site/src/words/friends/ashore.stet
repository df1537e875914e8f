// What his friends remember of his old age.
import ../../rules/memories { Memory }
import ../voice { Particulars, Voice }

pub fn particulars(memory: Memory, speaker: Voice) -> Particulars? {
  Voice { mourner, who, whom, whose, they, them, their, fisherman, he, him, his, .. } = speaker
  match memory.deed {
    :net_mending => Particulars {
      openings: [
        "He taught {whom} to mend a net, and quietly did {their} knots again after dark.",
        "He whittled {whom} a netting needle from a toothbrush, and showed {them} how to mend.",
        "He tore a good net on purpose, so that {who} would have something easy to mend.",
        "In a first lesson at mending, {who} netted {their} own foot. {fisherman} admired the knot.",
        "{mourner} is left-handed, so {he} learned to mend nets backward, in order to teach {them}.",
      ],
      endings: [
        "He said that a net is mostly holes, and the art is in choosing which.",
        "{mourner} can do it in the dark now.",
        "He showed {whose} first good patch to everyone who passed.",
        "They got through whole afternoons on a dozen words.",
        "{mourner} has one of his twine knives, and keeps it sharp.",
      ],
    }
    :draughts => Particulars {
      openings: [
        "He lost to {whom} at draughts under the neem tree, every day for a year.",
        "He played draughts with {whom} on a board missing three pieces, and used groundnuts, and ate them.",
        "When {whose} sight was failing, {he} cut notches in the black draughts so that they could play on.",
        "He spent forty minutes on one move against {whom} at draughts, and turned out to be asleep.",
        "The day {who} retired, {he} appeared at the gate with a draughts board, and no explanation.",
      ],
      endings: [
        "He blamed every defeat on the wind.",
        "He kept the score on a wall, in his own favor.",
        "{mourner} suspects now that he could have won whenever he liked.",
        "He slapped each piece down as if it owed him money.",
        "{mourner} has left the board just as it was.",
      ],
    }
    :toy_canoe => Particulars {
      openings: [
        "He carved {whom} a canoe as long as a hand, and painted {their} name on the side.",
        "He made {whom} a boat from a sardine tin, with a sail cut from his handkerchief.",
        "He turned {whose} broken sandal into a ship, with a crew of bottle tops.",
        "He hollowed a coconut husk into a boat for {whom}, and gave it an anchor.",
        "When {whose} paper boat sank, {he} built {them} one of cork that couldn't.",
      ],
      endings: [
        "They launched it in a puddle, with a speech.",
        "He always asked afterward how the fishing had been.",
        "It stands beside {whose} bed to this day.",
        "He saluted, and asked if there might be a place in the crew.",
        "One morning there was a real sprat in it.",
      ],
    }
    :whale => Particulars {
      openings: [
        "He told {whom} about the whale that he had once mistaken for an island.",
        "He told {whom} about the octopus that stole his hat, and wore it.",
        "He told {whom} about the swordfish that towed him to Togo and back before breakfast.",
        "He told {whom} about the mermaid who had asked him the way to the post office.",
        "He told {whom} about the wave so tall that he had to duck under the moon.",
      ],
      endings: [
        "It was longer every time, and {who} never minded.",
        "For proof he showed a scar, though not always the same one.",
        "If he left a word out, {who} made him start again.",
        "{mourner} wrote it down for class, and was marked wrong.",
        "{mourner} has decided to go on believing it.",
      ],
    }
    :rain => Particulars {
      openings: [
        "He smelled the rain coming, and had {whose} washing in and folded before {they} got home.",
        "Out of a clear sky, he told {whom} to cover {their} drying pepper. It poured within the hour.",
        "He advised {whom} to hold the party on Friday instead. Saturday's rain took the canopy away.",
        "He hung his umbrella on {whose} door one cloudless morning, and by noon {they} needed it.",
        "He had {whom} move ten bags of cement indoors, on the word of his left knee.",
      ],
      endings: [
        "{mourner} never bothered with the forecast again.",
        "He tried hard not to look pleased.",
        "He said that the ants had been talking of nothing else.",
        "They watched it come down together, from his doorway.",
        "He had promised a dry day for his funeral, too.",
      ],
    }
    :reading => Particulars {
      openings: [
        "He had {whom} read him the newspaper every day, until the stammer went.",
        "He kept losing his glasses, so that {who}, who hated reading, had to read him the football.",
        "He paid {whom} a toffee a page to read him a book about pirates.",
        "{mourner} was bottom of the class in reading, so {he} needed help with every signboard in Jamestown.",
        "He had {whom} read him the tide tables aloud, with feeling.",
      ],
      endings: [
        "His eyes were perfect.",
        "He never once finished a word for {whom}.",
        "{mourner} read the lesson in church that Easter, straight through.",
        "At the hard words, he said that he had often wondered about that one.",
        "{mourner} now goes nowhere without a book.",
      ],
    }
    :kite => Particulars {
      openings: [
        "He made {whom} a kite out of a rice sack and two broom straws.",
        "He flew {whose} kite on his longest fishing line, until it was only a dot.",
        "He got {whose} kite down from the mast of a canoe, with one cast of a hand line.",
        "He made {whom} a kite in the shape of a ray, with a tail of old neckties.",
        "{mourner} had a kite that wouldn't fly, until {he} took one look and moved the knot.",
      ],
      endings: [
        "He said that he was fishing for clouds.",
        "He had to be asked twice to give {whom} a turn.",
        "They sent a message up the string, for whoever was there.",
        "It stayed up until the lighthouse came on.",
        "{mourner} looked round, and he was running too.",
      ],
    }
    :phone => Particulars {
      openings: [
        "{mourner} taught {him} to use a phone, and received forty pictures of his ear.",
        "He asked {whom} how to make a video call, and then held the phone up to the sea.",
        "{mourner} showed {him} his own roof on a phone's map, and he went outside to wave.",
        "He had {whom} teach him to send a message. It said Fish, and took an hour.",
        "{mourner} put {their} number in {his} phone, and he rang from across the yard to say thank you.",
      ],
      endings: [
        "He introduced {whom} to everyone as his professor.",
        "He insisted on paying for the lesson, in smoked herring.",
        "He said that it was a fine thing, but you couldn't bail with it.",
        "{mourner} will never delete his number.",
        "After that he rang every Sunday, to check that it still worked.",
      ],
    }
    :lantern => Particulars {
      openings: [
        "When the power went off, he brought his old fishing lantern for {whose} homework.",
        "He found {whom} doing sums under a streetlight, and carried out a table and chair.",
        "All through the power cuts, he held a torch over {whose} exercise book.",
        "He rigged a bulb to a boat battery, so that {who} could study through the blackouts.",
        "{mourner} was studying by a candle stub, until {he} left a solar lamp on the step.",
      ],
      endings: [
        "He said that he knew what one light could do.",
        "He sat by, and dealt with the mosquitoes.",
        "{mourner} is an electrician now.",
        "He sat in the dark himself, and said that he knew where everything was.",
        "He asked to be told one new thing each night, as rent.",
      ],
    }
    :seedling => Particulars {
      openings: [
        "He planted a coconut at {whose} gate, and said that he would be back for the first nut.",
        "He brought {whom} a mango seedling in a milk tin, for a yard with no shade.",
        "He nursed {whose} dying lime tree back to life, with fish heads.",
        "He grew {whom} an almond tree from a seed that had washed up.",
        "When the goats ate {whose} young pawpaw, {he} planted another, and put a net round it.",
      ],
      endings: [
        "He used to stop by and have a word with it.",
        "It's higher than the wall now.",
        "He said that at his age one should only start long jobs.",
        "He carried a can of water to it, all through the dry season.",
        "{mourner} tied a red ribbon on it this morning.",
      ],
    }
    :minding => Particulars {
      openings: [
        "He minded {whose} stall for ten minutes, and sold everything, including the stool.",
        "He kept {whose} shop for a week, so that {they} could go home to the village.",
        "He minded {whose} tomatoes while {they} saw the dentist, and arranged them by temperament.",
        "He found {whom} asleep at {their} stall, and served the customers in whispers.",
        "He took over {whose} stall for an afternoon, so that {they} could see {their} niece's play.",
      ],
      endings: [
        "The takings were over, and he couldn't think why.",
        "Customers still ask when the old man is coming back.",
        "He kept the accounts in knots, and they were exact.",
        "He said that it was like fishing, but the fish argued.",
        "He took one boiled sweet as his wages.",
      ],
    }
    :walks => Particulars {
      openings: [
        "After {whose} stroke {he} walked with {them} every morning, one lamp post farther each week.",
        "{mourner} wouldn't be seen with a walking stick, so {he} took to using one too.",
        "He strung a rope from {whose} bed to the gate, so that {they} could walk it hand over hand.",
        "When {whose} hip was mending, {he} challenged {them} to a race to the corner.",
        "He cut down a paddle to make {whom} a crutch, and came daily to see it used.",
      ],
      endings: [
        "By Christmas they had reached the sea.",
        "He was always the one who needed a rest, just in time.",
        "They were overtaken by hens, and he shouted at them for speeding.",
        "{mourner} is walking the whole way today.",
        "He called it their deep-sea voyage, and packed a lunch.",
      ],
    }
    :tooth => Particulars {
      openings: [
        "He drew {whose} loose tooth with a thread of fishing line, while asking about something else.",
        "{mourner} was ashamed of a missing tooth, so {he} grinned and showed {them} five gaps of his own.",
        "He traded {whom} a shark's tooth for a milk tooth, and said that he had the better bargain.",
        "{mourner} lost a milk tooth in the sand, and {he} sieved half the beach for it.",
        "He lifted {whom} up to throw a milk tooth onto the roof, for luck.",
      ],
      endings: [
        "Then he taught {whom} to whistle through the gap.",
        "He inspected the new one weekly, as it came in.",
        "He prescribed ice cream, and took some himself to be safe.",
        "He said that sharks go through it all the time, and never complain.",
        "He announced to the lane that {who} had been extremely brave.",
      ],
    }
    :lullaby => Particulars {
      openings: [
        "{mourner} had a baby who wouldn't sleep, until {he} rocked it like a canoe at anchor.",
        "He walked {whose} colicky baby up and down the lane at two in the morning.",
        "He slung a scrap of net from {whose} rafters, and the baby slept in it at once.",
        "He quieted {whose} screaming baby by reciting the names of fish.",
        "He took {whose} baby on his knee each noon, so that {they} could eat with both hands.",
      ],
      endings: [
        "He said that it was only a matter of finding the right swell.",
        "{mourner} slept four hours together, and could have kissed him.",
        "The child's first word was Ataa.",
        "When {who} next looked, they were both snoring.",
        "He told {whom} that {they} was doing well, which nobody else had.",
      ],
    }
    :advice => Particulars {
      openings: [
        "{mourner} asked {him} whether to go abroad. He handed {them} a tangled line, and let {them} talk.",
        "{mourner} came to {him} with a broken heart, and he took {them} to watch the tide come back.",
        "{mourner} brought {him} an angry letter to approve. He used it to wrap a fish.",
        "{mourner} asked {him} whether to marry. He asked who it was that {they} wanted to tell about the day.",
        "{mourner} had two job offers, so {he} tossed a shell, and asked which way {they} had hoped it would fall.",
      ],
      endings: [
        "By sunset {who} knew what to do.",
        "He always said that he never gave advice.",
        "{mourner} has not regretted it for a day.",
        "Then he said that thinking was hungry work, and bought the kelewele.",
        "{mourner} still asks him things, and can usually guess the answer.",
      ],
    }
    :portrait => Particulars {
      openings: [
        "He sat for {whose} first portrait, and held a fish up for three hours.",
        "{mourner} had a camera and no customers, so {he} posed in each of his hats.",
        "He let {whom} draw his hands, and told {them} where each scar came from.",
        "{mourner} asked to photograph {him} at his nets. He went home and came back in kente.",
        "He kept laughing while {who} tried to paint him, so that is how {they} painted him.",
      ],
      endings: [
        "He said that it made him look like someone who owned a lorry.",
        "The picture won a prize, and he took half the credit.",
        "He hung the picture in his shed, and wished it good morning.",
        "It was the first work that {who} was ever paid for.",
        "{mourner} has brought a copy for the family.",
      ],
    }
    else => none
  }
}
