// What his oldest friends remember, from before he had a canoe.
import ../../rules/memories { Memory }
import ../voice { Particulars, Voice, a_man }

pub fn particulars(memory: Memory, speaker: Voice) -> Particulars? {
  Voice { mourner, who, whom, whose, them, their, fisherman, he, .. } = speaker
  match memory.deed {
    :crabs => Particulars {
      openings: [
        "He showed {whom} where the crabs hide under the jetty, a secret worth a fortune.",
        "He and {who} raced crabs on the lighthouse steps, and he always took the lame one.",
        "When a crab had {whom} by the thumb, {he} talked it into letting go.",
        "He let {whom} carry the lantern when the big children went crabbing.",
        "He made {whom} a crab trap out of a milk tin and his own bootlace.",
      ],
      endings: [
        "They sold the day's catch for a penny, and he let {whom} hold the penny.",
        "He had the same laugh even then.",
        "They were both late home, and he said that it was his doing.",
        "At eighty he still greeted {whom} with two fingers, like a claw.",
        "It was the first time that anyone bigger had been kind to {whom}.",
      ],
    }
    :bully => Particulars {
      openings: [
        "A bully took {whose} marbles, so {he.after(a_man)} won them back, one at a time.",
        "He walked {whom} past the bullies' corner every day, pretending that it was on his way.",
        "When the others mocked {whose} limp, {he} picked {them} first for his side.",
        "He told the whole lane that {who} was his cousin, and the teasing stopped.",
        "The big children put {whose} cap on a roof. {fisherman} climbed up, and bowed from the top.",
      ],
      endings: [
        "He was all knees and ears, and afraid of nobody.",
        "By Christmas he had made friends of the other lot too.",
        "{mourner} followed him about for a year, and he never seemed to mind.",
        "He went on calling {whom} Small Boss for seventy years.",
        "His own shirt got torn in the business, and he never said how.",
      ],
    }
    :dancing => Particulars {
      openings: [
        "He taught {whom} the highlife, in borrowed shoes that were two sizes too large.",
        "They couldn't afford the dance hall, so he taught {whom} the steps outside, under its window.",
        "He found {whom} hiding behind a pillar at the dance, and wouldn't hear of it.",
        "He taught {whom} to dance on wet sand, so that they could go back and check the footprints.",
        "{mourner} fell flat in the middle of the dance floor, so {he} fell too, and called it the new step.",
      ],
      endings: [
        "He smelled of herring and his uncle's hair oil.",
        "They kept on after the band had packed up.",
        "He went straight from there to the canoe, still humming.",
        "{mourner} means to do those steps today, stick or no stick.",
        "He counted out loud, and always got to five.",
      ],
    }
    :first_wages => Particulars {
      openings: [
        "Out of a crewman's pay, he bought {whom} a first pair of sandals.",
        "He saw {whom} looking at a mouth organ in a shop window, and spent a week's share on it.",
        "He spent the coins from a whole night's fishing on a slate and pencil for {whom}.",
        "He bought {whom} a first ice cream, with the money meant for his own supper.",
        "He gave a month of his crewman's pay for a football, and left it on {whose} mat.",
      ],
      endings: [
        "He owned two shirts at the time.",
        "He said that money only got wet if he kept it.",
        "His uncle called him a fool, and then gave him extra.",
        "{mourner} has had finer presents since, and forgotten them all.",
        "He ran off before {who} could say anything.",
      ],
    }
    :cinema => Particulars {
      openings: [
        "{mourner} had no sixpence for the cinema, so {he} came out and acted the whole film.",
        "He stood an hour with {whom} on his shoulders, to see a film over the cinema wall.",
        "He took {whom} to a first film, and explained that the train couldn't get out.",
        "He paid for {whose} seat at the cinema with a string of fish.",
        "When the cinema's projector broke, he finished the story for {whom} in hand shadows.",
      ],
      endings: [
        "He did the horses all the way home.",
        "In his opinion the hero should have bought a canoe.",
        "{mourner} saw that film again years later, and it wasn't as good.",
        "For weeks they greeted each other as cowboys.",
        "He cried at the ending, and blamed the dust.",
      ],
    }
    :homesick => Particulars {
      openings: [
        "He found {whom} homesick in Abidjan, and spoke Ga with {them} until morning.",
        "He searched every market in Abidjan for corn dough, to make {whom} kenkey from home.",
        "In a hot room in Abidjan, he walked {whom} through Accra from memory, door by door.",
        "On {whose} first Christmas in Abidjan, {he} arrived with a chicken and a paper hat.",
        "He took {whom} to the shore in Abidjan, and pointed out that it was the same water as at home.",
      ],
      endings: [
        "He was homesick himself, but that came out only later.",
        "{mourner} unpacked the next day, and stayed six years.",
        "They made it a custom, on the last Sunday of the month.",
        "It ended in hymns, and a neighbor banging on the wall.",
        "Back in Accra, he always greeted {whom} with a grand bonjour.",
      ],
    }
    :interpreter => Particulars {
      openings: [
        "He talked {whom} past a gendarme in Abidjan, with eleven words of French.",
        "He went with {whom} to a doctor in Abidjan, and mimed the symptoms.",
        "He got {whom} a job in Abidjan, by praising {them} to a foreman in dreadful French.",
        "When a landlord in Abidjan kept {whose} deposit, {he.after(a_man)} went along to interpret.",
        "He bargained for {whose} sewing machine in Abidjan, using only the French for fish and friend.",
      ],
      endings: [
        "The man laughed so much that he did all they asked.",
        "He believed to the end that he was fluent.",
        "It took two hours, and they were asked to stay for lunch.",
        "{mourner} learned the language properly later, and never told him what he had said.",
        "He had put on a tie for it, over his singlet.",
      ],
    }
    :fare_home => Particulars {
      openings: [
        "Word reached {whom} in Abidjan that {their} mother was ill. {fisherman} opened his savings tin for the fare home.",
        "{mourner} was robbed of everything in Abidjan. {fisherman} put {them} on the Accra lorry, with the fare and a loaf.",
        "{mourner} was stranded in Abidjan, and too proud to say so. {fisherman} hid a ticket home in {their} shoe.",
        "He paid {whose} way home for a sister's wedding, while he stayed in Abidjan and worked.",
        "When {whose} trade failed in Abidjan, {he} paid for the journey home, and for presents to arrive with.",
      ],
      endings: [
        "That money was meant for his canoe.",
        "It set him back a season, and he never mentioned it.",
        "He asked only that {who} greet the lighthouse for him.",
        "{mourner} tried for fifty years to pay it back.",
        "He ran beside the lorry as far as the bridge.",
      ],
    }
    else => none
  }
}
