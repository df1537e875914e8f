// What each of the band remembers of its first year, in the order that they march.
import ../voice { Voice }

pub fn story(player: Size, speaker: Voice) -> Text {
  Voice { mourner, whom, whose, they, them, their, fisherman, he, .. } = speaker
  stories: List<Text> = [
    "He bought the band its first horns with a season's herring, and asked {whom} for just one thing: to play loudly today.",
    "{mourner} had pawned {their} trumpet years before. {fisherman} found out where, and left it on the step, polished.",
    "He rowed {whom} out past the breakwater to practice the high notes, where only the fish could object.",
    "He freed {whose} sticking trumpet valve with shark liver oil. Cats followed the band for a month.",
    "He asked {whom} for the same highlife every time they met, and was surprised by it every time.",
    "He taught {whom} to blow a conch first. After that, he said, a trumpet would be a holiday.",
    "{mourner} split a lip the week of the first parade. {fisherman} came with shea butter, and hummed {their} part meanwhile.",
    "{mourner} was told at home that the trumpet was no career. {fisherman} called round with a large fish, and it became one.",
    "He knotted {whom} a harness out of net rope, so that the sousaphone wouldn't bruise. It's holding today.",
    "He cured a goatskin for {whose} drum on his own roof, and put up with the smell for three weeks.",
    "{mourner} kept rushing the beat, so {he} sat {them} by the surf with the drum until {they} slowed down.",
    "No taxi would take {whose} sousaphone, so {he} wheeled it to every engagement in his fish barrow.",
    "He hammered the dents out of {whose} sousaphone with a cork float, and swore that it now sounded like a whale.",
    "He carved {whose} drumsticks from a broken paddle, and said that they already knew how to keep time.",
    "{mourner} couldn't afford the uniform. {fisherman} paid for it, and chose the color of shallow water.",
    "{mourner} played one great wrong note, alone, in a silence. {fisherman} stood up and called for it again.",
  ]

  stories[player]
}
