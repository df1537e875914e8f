// What his friends remember of him in the lanes and the markets.
import ../../rules/memories { Memory }
import ../voice { Particulars, Voice, a_man }

pub fn particulars(memory: Memory, speaker: Voice) -> Particulars? {
  Voice { mourner, who, whom, whose, they, them, their, fisherman, he, him, his, .. } = speaker
  match memory.deed {
    :school_fees => Particulars {
      openings: [
        "He paid {whose} school fees in secret, but the envelope smelled of smoked fish.",
        "{mourner} was sent home from school for want of fees. {fisherman} walked {them} back, with the money in his hat.",
        "{mourner} won a Fishermen's Scholarship, which turned out to be just {him}.",
        "He found {whom} selling water in school hours, bought the lot, and paid the term's fees.",
        "He paid {whose} examination fees as A Friend, but left a fish scale on the receipt.",
      ],
      endings: [
        "He denied it to the end of his life.",
        "He asked only to see each report, and read it twice.",
        "{mourner} came top that year, out of sheer gratitude.",
        "On prize day he stood at the back, in a clean shirt.",
        "{mourner} has paid for three other children since.",
      ],
    }
    :fare => Particulars {
      openings: [
        "He paid {whose} fare to the interview, and was waiting at the station when {they} got back.",
        "The night before {whose} interview, {he} played the manager, from behind an upturned basin.",
        "He lent {whom} his own good shoes for an interview, and went about barefoot all day.",
        "{mourner} needed a reference for a job, and {he} dictated four pages.",
        "{mourner} lost {their} nerve outside an interview, so {he} took {them} in by the elbow.",
      ],
      endings: [
        "When the job came through, he told the whole market.",
        "That job went to someone else, so he did it all again the next week.",
        "{mourner} is in charge of the place now.",
        "He refused the first pay packet, but accepted a cold drink.",
        "His only advice was to stand as if the floor were moving.",
      ],
    }
    :lost_child => Particulars {
      openings: [
        "He found {whom} lost at Makola, and held {them} up high until {their} mother saw.",
        "{mourner} followed a brass band and got lost. {fisherman} tried every lane until one looked like home.",
        "He found {whom} asleep under a stall at closing time, and went calling through the market.",
        "{mourner} got on the wrong tro-tro, all alone. {fisherman} rode with {them} to the end of the line and back.",
        "He found {whom} lost in the festival crowd, and had the drummers beat out {their} name.",
      ],
      endings: [
        "He said that it was the grown-ups who had wandered off.",
        "By then {who} was wearing his hat, and didn't want to leave.",
        "{mourner} remembers mostly the doughnut.",
        "He said that it was the smallest catch he had ever handed back.",
        "Whenever they met afterward, he asked if {who} knew the way.",
      ],
    }
    :roof => Particulars {
      openings: [
        "He patched {whose} roof in the rains, and said that he had just been passing with a ladder.",
        "The wind took {whose} roof off. {fisherman} fetched it back from the next lane, and nailed it down.",
        "He counted the buckets on {whose} floor, said nothing, and came back with a pot of tar.",
        "He stretched an old sail over {whose} leaking room, at midnight, in a downpour.",
        "{mourner} woke to footsteps on the roof. It was {him}, with a mouthful of nails.",
      ],
      endings: [
        "It hasn't let in a drop since.",
        "He said that a house is only a canoe upside down.",
        "He wouldn't come in for tea, being too wet for the chairs.",
        "While he was up there, he threw down four lost footballs.",
        "{mourner} thinks of him whenever it rains.",
      ],
    }
    :clinic => Particulars {
      openings: [
        "He ran all the way to Korle Bu with {whom} on his back, the night of the fever.",
        "When {who} trod on a broken bottle, {he} bound the foot in his shirt and ran for the clinic.",
        "No taxi would stop when {who} couldn't breathe, so {he} stood in the road until one took them to the doctor.",
        "He wheeled {whom} to the hospital in a fish barrow, with a broken arm, making ambulance noises.",
        "{mourner} was scalded by a cooking pot, and {he} carried {them} through the rain to the nurse.",
      ],
      endings: [
        "He was still on the bench outside in the morning.",
        "He told a story the whole way, and saved the end for when {who} was better.",
        "The bill had been paid before anyone thought to ask.",
        "He missed the best tide of the month, and never said so.",
        "At the sight of the needle, it was he who had to sit down.",
      ],
    }
    :radio => Particulars {
      openings: [
        "{mourner} slept through the cup final with malaria, so {he} came round and acted out every penalty.",
        "{mourner} was upcountry for the cup final, far from any radio. {fisherman} had learned the commentary by heart for {them}.",
        "{mourner} missed the cup final to fetch a midwife, so {he} replayed it for {them} next day, with bottle tops.",
        "The batteries died in {whose} radio during the cup final. That Sunday {he} staged it again in {their} yard.",
        "{mourner} had been too nervous to listen to the cup final, so {he} told it to {them} afterward, kick by kick.",
      ],
      endings: [
        "He was both goalkeepers, and the crowd.",
        "Ghana won by rather more, in his version.",
        "At the last kick he hugged {whom} clean off the ground.",
        "It took longer than the match.",
        "A water pot was broken, and he put it down to Libya.",
      ],
    }
    :greeting => Particulars {
      openings: [
        "He greeted {whom} by name in {their} first week in Accra, when nobody else knew it.",
        "{mourner} came from the north knowing nobody. {fisherman} learned good morning in {their} language, and used it daily.",
        "When {who} moved into the lane, {he} took {them} to every door and made the introductions.",
        "He found {whom} at the lorry park with one bag and a wrong address, and took {them} home to supper.",
        "{mourner} was new in town and ate alone, until {he} brought his bowl over and sat down.",
      ],
      endings: [
        "{mourner} had been meaning to go home that Friday, and never went.",
        "By the month's end he was calling {whom} an old Accra hand.",
        "He said that everybody here had washed up from somewhere.",
        "He taught {whom} three words of Ga, one of them unsuitable.",
        "{mourner} now looks out for newcomers in the same way.",
      ],
    }
    :pushed_taxi => Particulars {
      openings: [
        "He pushed {whose} stalled taxi twice round this very roundabout.",
        "When {whose} taxi sank to the axles, {he} fetched his crew and hauled it out like a canoe.",
        "He replaced the fan belt of {whose} taxi with a length of net rope.",
        "He held up {whose} taxi with a paddle and a rock, while {they} changed the wheel.",
        "{mourner} locked the keys in {their} taxi, and {he} fished them out with a hook and line.",
      ],
      endings: [
        "He sang the whole time.",
        "Then he refused a lift, because he was in a hurry.",
        "He was on his way to church, and in white.",
        "{mourner} never let him pay a fare again, though he hid coins in the seat.",
        "He said that it was a fine vessel, but no good on land.",
      ],
    }
    :shirt => Particulars {
      openings: [
        "He was {whose} first customer, and wore the shirt proudly, though one sleeve was longer.",
        "The first trousers that {who} ever sewed had the pockets upside down. {fisherman} bought them.",
        "{mourner} was learning to sew, and made {him} a cap two sizes too small. He wore it to a wedding.",
        "Nobody would trust {whom} with good cloth, so {he} brought six yards and said to be bold.",
        "{mourner} sewed {his} new smock shut at the neck. He cut it open, and ordered two more.",
      ],
      endings: [
        "He told everyone that it was the fashion in Paris.",
        "{mourner} has a shop now, with five apprentices.",
        "He paid the full price, and something for the thread.",
        "He came back for something new every Christmas.",
        "Years later {who} begged to have it back, and he wouldn't sell.",
      ],
    }
    :sitting_up => Particulars {
      openings: [
        "He sat up with {whom} the night {their} father died, and knew not to say anything.",
        "After {whose} mother's funeral, when everyone else had gone, {he} stayed to stack the chairs.",
        "For forty days after {whose} brother died, {he.after(a_man)} came by each evening and sat on the step.",
        "When {who} couldn't face clearing {their} late father's room, {he.after(a_man)} came and held the boxes.",
        "He walked {whom} up and down the beach all night, the week {their} sister died.",
      ],
      endings: [
        "When at last {who} could eat, he had soup ready.",
        "He had brought a net to mend, so that there was no need to talk.",
        "He was the first to make {whom} laugh again.",
        "A year later, to the day, he knocked again.",
        "{mourner} has come today to return the favor.",
      ],
    }
    :coconut => Particulars {
      openings: [
        "He caught {whom} stealing his coconuts, and pointed out the riper ones.",
        "He caught {whom} with a shirt full of his mangoes, and fetched {them} a bag.",
        "He found {whom} under his smoking rack with both cheeks full, and asked if it needed salt.",
        "{mourner} was up {his} guava tree, so he stood underneath and remarked loudly on the size of the birds.",
        "He met {whom} leaving his yard with a sugar cane, and held the gate.",
      ],
      endings: [
        "Not a word of it ever reached {whose} mother.",
        "The next day he appointed {whom} watchman.",
        "{mourner} never stole anything again. There seemed no point.",
        "After that, there was always a little something left on his wall.",
        "He brought it up whenever they met, with a wink.",
      ],
    }
    :pepper => Particulars {
      openings: [
        "He told everyone that {whose} kenkey was the best in Accra, until the queue made it true.",
        "Nobody came to {whose} new chop bar, so {he} sat in the doorway and ate with loud delight.",
        "He joined the queue for {whose} waakye three times in a morning, so that there would be a queue.",
        "He wept at {whose} pepper sauce, in the open street, and called for more.",
        "{mourner} was about to give up frying plantain, when {he} ordered enough for the whole beach.",
      ],
      endings: [
        "{mourner} has sold out by noon ever since.",
        "There is a stool there that nobody else sits on.",
        "He never once accepted a free plate.",
        "His portrait is on the signboard now.",
        "He said that he was only reporting the facts.",
      ],
    }
    :bicycle => Particulars {
      openings: [
        "He taught {whom} to ride a bicycle, running behind with a fist in {their} collar.",
        "He built {whom} a bicycle out of three dead ones, and taught {them} to ride it.",
        "He taught {whom} to ride a bicycle on the wet sand, where falling was free.",
        "He tied cork floats to {whose} knees and elbows, and launched {them} on a borrowed bicycle.",
        "He hired a bicycle by the hour, every Saturday, until {who} could stay on.",
      ],
      endings: [
        "He had never learned to ride one himself.",
        "He forgot to mention the brakes.",
        "All his directions were to do with the wind.",
        "{mourner} looked back, and he was far away, with both arms in the air.",
        "The bell was his present, and {who} has it still.",
      ],
    }
    :boxing => Particulars {
      openings: [
        "{mourner} lost a first boxing match in one round. {fisherman} carried {them} home on his shoulders anyway.",
        "He sewed {whom} a punching bag out of sailcloth, and filled it with half the beach.",
        "When {who} was training to box, {he} ran alongside every dawn, in his rubber sandals.",
        "He was the only one who came to see {whom} box, so he cheered from several places.",
        "He bought {whom} boxing gloves, on condition that {they} never hit anyone without them.",
      ],
      endings: [
        "He called {whom} Champion for the rest of his life.",
        "He couldn't bear to watch the punches, and had to be told about them.",
        "{mourner} coaches the little ones in Bukom now.",
        "He prescribed fish soup for everything, and brought it.",
        "He said that getting up was the only part that counted.",
      ],
    }
    :flood => Particulars {
      openings: [
        "When the gutters burst, he waded out of {whose} house with the sewing machine on his head.",
        "He paddled up {whose} flooded lane on a door, and took off the hens.",
        "After the flood he dug the mud out of {whose} room, and dried every photograph on a line.",
        "He woke {whom} an hour before the flood came, and they got everything onto the roof.",
        "The flood carried off {whose} savings tin. {fisherman} dragged the drain with a net until he had it.",
      ],
      endings: [
        "His own floor was under water at the time.",
        "He said that it was good of the sea to visit him for once.",
        "Then he went on to the next house.",
        "Somehow he had kept a loaf dry, and they shared it.",
        "By the next rains he had built {whom} a higher doorstep.",
      ],
    }
    :haircut => Particulars {
      openings: [
        "He let {whom} practice barbering on him, when no other head would volunteer.",
        "{mourner} was a new barber, and nervous, and took off one of {his} eyebrows.",
        "He fell asleep during {whose} very first haircut, to show his confidence.",
        "{mourner} had clippers but no shop, so {he} set a stool under his own tree and sat down first.",
        "The power failed halfway through {whose} first haircut, and {he} went about like that until Monday.",
      ],
      endings: [
        "He looked in the mirror, and said that he felt faster.",
        "He sent his nephews and neighbors along, one by one.",
        "He came back every fortnight, long after there was anything to cut.",
        "He tipped as if it had gone well.",
        "{mourner} has shaved ministers since, and none sat so well.",
      ],
    }
    :rent => Particulars {
      openings: [
        "He found {whose} bed put out in the street, and had a long talk with the landlord.",
        "When {who} fell behind with the rent, {he} kept the landlord quiet with fish.",
        "{mourner} couldn't raise two years' rent in advance. {fisherman} went round the beach with a bailing tin.",
        "When {who} had nowhere to live, {he} cleared out his net shed and whitewashed it.",
        "No landlord would take {whom} without a guarantor, so {he.after(a_man)} put his thumb to the paper.",
      ],
      endings: [
        "{mourner} slept indoors that night, and has ever since.",
        "He turned up afterward with a curtain and a pot.",
        "He said that even a crab gets a hole.",
        "{mourner} has a house now, and never hurries a tenant.",
        "When they next met, he talked only about the weather.",
      ],
    }
    :homowo => Particulars {
      openings: [
        "{mourner} had no family house to go to at Homowo, so {he} announced that {they} had one now.",
        "At Homowo he carried a bowl of palm nut soup across town, because {who} was on night duty.",
        "{mourner} was ill in bed at Homowo, so {he} brought the drummers to {their} window.",
        "{mourner} had quarreled with everyone by Homowo. {fisherman} came with the festival food and two spoons.",
        "At Homowo he gave {whom} the fish head from his own bowl, in front of all the elders.",
      ],
      endings: [
        "He said that hunger can't be hooted at by one person alone.",
        "He did the same the next year, and every year.",
        "It was the first time that {who} had felt at home in Accra.",
        "He watched until the last mouthful was gone.",
        "{mourner} will set a bowl out for him this August.",
      ],
    }
    :visits => Particulars {
      openings: [
        "{mourner} was three months in hospital, and {he} came every Sunday with a flask of light soup.",
        "He told the ward sister that he was {whose} uncle, and on other days {their} pastor.",
        "{mourner} couldn't see the sea from the hospital bed, so {he} brought some in a bottle.",
        "The morning of {whose} operation, {he} was at the hospital gate before the surgeon.",
        "When {who} needed blood, {he} was first at the hospital, with his sleeve already rolled.",
      ],
      endings: [
        "By the end, the whole ward thought that he had come for them.",
        "He gave the nurses a full report on the tides.",
        "On the day {who} was let out, he had a taxi waiting.",
        "He ate the oranges that he had brought, and apologized.",
        "The doctor said that something had done {whom} good.",
      ],
    }
    :results => Particulars {
      openings: [
        "{mourner} failed every paper, and hid on the beach. {fisherman} sat down beside {them} and listed his own failures.",
        "{mourner} didn't dare read the examination results, so {he} went and looked, and came back dancing.",
        "He knocked on {whose} shutter at four every morning, so that {they} could study.",
        "{mourner} meant to give up after failing mathematics. {fisherman} asked who gives up after one empty net.",
        "He heard {whom} recite chemistry for a month, understanding none of it, and saying amen.",
      ],
      endings: [
        "He kept a copy of the certificate, when it came, in his Bible.",
        "{mourner} is a teacher now, and patient with the slow ones.",
        "He called {whom} Professor from that day on.",
        "He gave {whom} a pen, still in its box.",
        "When {who} left for college, he carried the trunk.",
      ],
    }
    :water => Particulars {
      openings: [
        "{mourner} spilled a whole bucket at {their} own gate. {fisherman} went back to the standpipe and queued for {them}.",
        "He used to take the bucket off {whose} head at the foot of the hill, and put it back at the top.",
        "He soldered the hole in {whose} bucket, which had been arriving half empty all year.",
        "He made {whom} a little cart for the water cans, with net floats for wheels.",
        "When grown men pushed ahead of {whom} at the standpipe, {he.after(a_man)} cleared his throat until they stopped.",
      ],
      endings: [
        "He said that he was used to water.",
        "That left time for an hour's play, which he said was the point.",
        "At home they never found out.",
        "He asked {whose} views on the government, and listened.",
        "{mourner} still can't pass a child with a bucket.",
      ],
    }
    :choir => Particulars {
      openings: [
        "{mourner} was too shy to sing in church, so {he} sang beside {them}, so badly that it seemed safe.",
        "{mourner} dried up in a first solo, and {he} gave {them} the line from the back pew.",
        "He overheard {whom} singing over the washing, and went straight to the choirmaster.",
        "He let {whom} practice hymns in his net shed, after the neighbors complained.",
        "{mourner} couldn't afford a choir robe, so {he} sent one, in a parcel tied with fishing line.",
      ],
      endings: [
        "He never missed a Sunday when {who} was singing.",
        "{mourner} leads the choir now.",
        "He clapped after the anthem, which isn't done.",
        "He asked {whom} to sing at his funeral, but not soon.",
        "He said that a voice like that would bring fish to the surface.",
      ],
    }
    else => none
  }
}
