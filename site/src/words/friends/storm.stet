// The five sides of the storm, in the order that he reached them. Naa Okaitso has the sixth.
import ../../rules/life
import ../../rules/memories { Memory }
import ../names
import ../voice { Voice, canoe }

pub fn story(memory: Memory, speaker: Voice) -> Text {
  Voice { whom, whose, them, their, .. } = speaker
  lamp = "{names.of(memories.lamp_holder)}'s lamp on the beach"
  stories: List<Text> = [
    "He turned {canoe(memory)} back into the storm and pulled {whom} from the sea, one of {life.rescued_count} that night. Then he handed {them} a tin to bail with, and steered for {lamp}.",
    "In the storm he pulled {whom} from the sea by the collar, just as {their} fingers were giving up. He pointed to {lamp}, and said that supper was that way.",
    "He threw his whole catch overboard to make room, and pulled {whom} from the sea. For the rest of the storm, {whose} one job was to keep sight of {lamp}.",
    "He heard {whom} singing a hymn in the storm, steered for the sound, and pulled {them} from the sea. He had {them} keep it up, all the way to {lamp}.",
    "He pulled {whom} from the sea last of all. The storm broke {canoe(memory)} in the surf, just short of {lamp}. He said that it was only wood, and counted them all again.",
  ]

  stories[memory.version]
}
