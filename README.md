# The Fisherman's Last Net

This is a funeral to watch and explore in a browser. Six dancing bearers carry Ataa Nii Okaija, an invented fisherman, into an Accra roundabout in a coffin carved as a red snapper, and his family and a brass band follow. Word spreads through a town of 27,000 people, and the 2,279 who knew him step out, each tied by a golden thread to whoever told them. The threads become a net, which takes four lanes from the traffic and coils round the island as dusk falls. Left alone, that takes about ten and a half minutes. Everyone has one small memory of him, and you piece his life together by reading them.

## Read a first memory

You need Stet, and a browser that has WebGPU. Run this in the project's folder:

    stet run

Then open <http://127.0.0.1:8080/#person=5>. The picture finds his daughter, and a panel opens:

> **Naa Okaitso**
>
> 52, his second daughter
>
> She held a lamp on the beach all through the storm. He always said that he had steered by it.
>
> 1988, aged 13
>
> Told by Naa Dedei herself.

That panel is her *card*. Naa Dedei, his widow, is her *teller*, the one who gave her the news. The ringed point of light above her is her *knot*, where her thread is tied into the net. The storm is an *occasion*, which is an event that several people remember, so her card has a button for each of the five whom he saved that night. Press "Tell Senyo Kpodo" to hear his side of it.

## What you can do

- **Touch a knot** to open that person's card. Their thread lights up, all the way back to his widow.
- **Touch a bystander** to pass on the news. The nearest person who knows calls it across, the street waves white handkerchiefs, and his friends there set out. Even a stranger turns out to have a memory, and joins.
- **Touch the fish** to read his obituary.
- **Press a name on a card** to go to the teller, or to someone else from the occasion. The picture follows them until their card goes. A button that says "Tell" sends them the news from the card's person, once that person's own thread has landed.
- **Open "His life"** to see every memory that you've read, by year, under the chapters of his life, and choose one to go to that person. The list lasts until the page is reloaded.
- **Drag, pinch or scroll** to look around, or use the arrow keys, +, - and 0. Enter or Space touches the middle of the picture. The fleet is in the bay, to the west.
- **Press "A memory"** to have a knot picked for you.
- **Press "Tell a far street"** to send word beyond the plaza, to where fewest have heard. The picture goes there, and stays when they set out.
- **Press "Fish"** to follow the coffin, "Roundabout" to watch the whole scene, or "Band" to start the highlife.

The tally under the title counts someone as in the net once they've reached their place, and everyone else who has heard as on their way. The afternoon waits while the tab is hidden, or while the browser has taken its GPU away.

Everyone who knew him has a story of their own, of at most 45 words. His friends tell of more than 90 *deeds*, or kinds of thing that he did, such as lending an engine. Over a third of them share an occasion with one other friend. Wherever another man is mentioned before the fisherman, a story names him when he comes into it. Namesakes of the same age and street are told apart by an initial.

### Links

While a person's card is open, the address ends in `#person=` and their number, from 0 for the widow to 26999. It ends in `#fisherman` for his obituary, and has no ending when no card is open. None of this adds a step for Back. "Copy link" copies the whole address, and if the browser refuses, the card says to copy the address bar instead.

- Opening or reloading a link starts the afternoon from its beginning. The card opens, and the picture follows the fish, or marks and follows the person, whose memory counts as read. If they haven't heard yet, they're told, as if you had touched them.
- Pasting a link into a running page does the same, but the afternoon carries on, and "His life" keeps its entries. The browser makes a paste a step of its own, and going Back or Forward to an address counts as pasting it.
- A link holds only who it's for, so their teller may differ from the one that the sender saw.
- Any other ending is ignored, including a number that's out of range, or has a sign, a leading zero or a `%` escape. A new page starts with no card, a running one keeps its card, and the address goes back to match.
- While there's no picture, as in a browser without WebGPU, a link waits in the address bar.

### Windows and fonts

The page supports a mouse or a touch screen, with a default font size of 16 to 24, in any window of at least 360 by 560 or 667 by 320. At the usual size of 16, it also supports 320 by 454.

- All nine buttons, counting the three that zoom, are wholly on screen and uncovered. The panels have the room that's left, and scroll if they need more. In a small window, "His life" takes the title's place, and so does a card if the font is too large for one row of buttons.
- At the usual font size, no panel hides what the picture was sent to show, whether or not "His life" is open. That's the fish and its bearers, a followed person and their ring, or whoever is told in a far street and their neighbors. The picture gets there within 3 seconds, and pulls back or looks past the edge of town if it has to. Moving or zooming it frees it.
- In high contrast, the chosen entry of "His life" and any pressed button have your own highlight colors.

## Its limits

- The page is for one sitting. Its clock is a 32-bit float, so after about 8 hours on screen the coffin's steps vary by a centimeter. After 2 days it misses some steps, and after a month it jumps by up to 2 meters. A reload starts the afternoon again.
- The fish is always painted side on. Where it turns from east to west or back, it narrows a little and flips, as the people do.
- The picture never pulls back further than the whole town, so in a window that's about 20 times as long as it's broad, what it shows may not fit between the panels.
- The island's black star stays clear of everyone who knew him, but enough strangers will wind the net's tail over it.
- People make way for the coffin, but may pass through one another.
- The net is paid out at its own pace. If the whole town is told at once, some stand waiting for over two minutes.
- The band has the bearers' tempo, but may start off their beat.
- With a user name and password in the address, the address doesn't follow the card, though "Copy link" is right.
- If a right click's release never arrives, the picture follows the mouse until the next click. That has only been seen with simulated events.
- Nobody has listened to the music, and the page has only been run in Chromium, on a software GPU.

## What is proved

Stet proves that the rules in this section hold in every case, while a test only tries some. The proofs cover what the page records, and not what reaches the screen. Nothing proves that it can't stop with an error.

**Nobody joins before the news reaches them.**
- Those who step out are just those who have heard, and nobody has a card or an entry in "His life" before then. Someone has heard once their thread sets off.
- Everyone but the widow has one teller, who heard before them. Nobody has two places in the net, and nobody's teller or place ever changes.
- Word sent by a touch always arrives, and nobody who has heard is refused a place. "Tell" passes on the news if the teller's thread has landed and the listener hasn't heard, and otherwise tells nobody.
- A woven thread joins a person's knot to their teller's without a break. A line such as "Told by Ebo Appiah, 10 threads from his widow" is right for the person it's written for.
- The tally's figures are right, and "All who knew him are here" is due just when each of them is in the net.

**Each person keeps one memory, which agrees with the others.**
- A card's name, story and date follow from the person's number alone. Everyone who knew him is dealt a different memory, and at most 30 of them tell of any one deed.
- Each deed falls in a year that his life allows. He never lends an engine before 1979, teaches swimming at home while he's in Abidjan, or sells fish in the year when he sold nothing. Everyone was at least 4 at the time, and is at most 95 now.
- Just the five whom he saved remember being rescued, just the strangers have a stranger's memory, and nobody shares a relative's.
- Those who share an occasion agree on the year and on who was there, and nobody is at two. A pair remember the two sides of one event, at ages that suit their parts, and the storm has Naa Okaitso and the five. A card leads to the teller and to everyone else at the occasion.
- His children were born after the courtship, when their mother was 18 to 45, and the eldest daughter and youngest son are so. Each grandchild, great-grandchild and nephew has a relative of an age to be their parent, and each in-law had a grown child of his to marry.

**"His life" keeps what you've read.**
- The open card's person is listed, nobody is listed twice, and no entry is dropped. The list goes by year and then by first opening, and counts those who remember being saved.
- "A memory" is offered only knots whose deed you haven't read. Failing that, it's offered only unread knots, and failing that, all of them.

**A link always leads to the same person.**
- Each card has just one ending, which leads back to it, and no other ending leads anywhere.
- A link chooses its person or the fisherman, and sets the picture to follow them. The fisherman adds nothing to "His life". The clock stays where it was, and a link to him or to someone who has heard changes nothing in the town.

**Vehicles always stop for people.**
- The road is divided into *cells*, each about a vehicle long. No vehicle is in, entering or leaving a cell that people have reserved, and no two vehicles share one.
- Nobody starts over a crossing until all its lanes are reserved, and they keep those for as long as they asked.
- A lane that's yielded to the net stays empty of vehicles all the way round, even for a century. The circle that the procession is laid out in never grows beyond those lanes.

**The coffin travels level and unhindered.**
- All six bearers always hold it at the same height, within their reach.
- For the first 56 seconds, no vehicle is on the stretch of road that's kept for it to cross. The procession's clock never waits for people or vehicles.

## What is only tested

Whatever else this README promises is only tested, including the picture, the layout, the address bar, the music's notes and the words of the stories. So are these rules:

- A touch or a button acts on the right person, each card shows its own person's words, and no record is started afresh partway through. Nothing is listed in "His life" without having been opened.
- Nobody mourns, sets out or passes on the word until their thread has landed, and an early "Tell" happens then. The word reaches every friend by itself, and they all arrive and have their threads woven. The full net's knots keep apart.
- Different memories read differently, and a story's words suit its year and its person. Most of the grammar was only checked by reading.
- No address stops or breaks the afternoon. The page tries again when a browser limits changes of address, which was only checked by hand.
- Feet and wheels keep to their cells, people ask for long enough to cross, and two vehicles never touch.
- The traffic keeps moving, and where two streams meet, the vehicle that has waited longest goes first. Once the procession is across, an afternoon left alone keeps no vehicle in one cell for more than 75 seconds. With nobody crossing, none is kept for more than 30 after the first two minutes.
- The procession keeps to its stretch of road, and is across in time. The coffin moves on at a walk, clear of people and vehicles, and is drawn on the bearers' hands with its eye, fin and tail showing.

## For programmers

    stet prove            # proves the claims
    stet test --scripts   # runs the tests, many of them in Chromium, and the scripts in test/

The code is in site/src, and the layout is in site/style.css. Start with town/funeral.stet, which moves the town 60 ticks a second, and picture/scene.stet, which draws it. The page, its address, the camera and what a touch does are at the top, and the rest is in folders.

- rules/ has the news, the memories, the viewer's list, the road and the bearers, in whole numbers.
- town/ has the streets, the traffic, the gossip and the procession, and draws nothing.
- picture/ has the shaders, which paint every shape without images.
- words/ has the names and the stories, and music/ has the band.
- helpers/ has what the tests share. Read browsing.tests and looking.tests before you write a browser test.

**Links that have been sent rely on everyone keeping their number and memory,** so a change mustn't deal those out afresh. rules/deeds.stet says what would, and a test holds a digest of everyone's name, date, deed and companions.

**To write a story,** read words/voice.stet. A friend's story is one of a deed's five openings with one of its five endings, or one side of a pair's occasion. One that names a new time or a new thing of his needs a line in rules/agreement.stet and in words/stories.tests. Another digest there holds the exact words, and has to be changed with them.

**Some checks look like copies of the code,** such as rules/agreement.stet, `belongs_to` and town/harm.tests. Keep them apart from it, or one slip would change both. The checks in test/ are scripts because a test's tab has no font size or forced colors to set.

**The page uses Stet's look,** its icons, extra/gestures and the buttons of extra/zoomable. It leaves these parts:
- `Zoomable` scales markup, but the GPU draws each view afresh.
- A dialog or a sheet is modal, and would stop you touching the next knot, so a card and "His life" are plain panels.
- Toasts would stack up, and "Link copied" has to go with its card. A tooltip needs an element to rest on.
- "His life" isn't a table, and Tab reaches its plain buttons, so it needs neither extra/data_table nor widgets/list_keys.
- The only other keys are the picture's own, and Escape to close the list, so there's no use for widgets/shortcuts.
- The router decodes its `fragment`, and would take `#person=%35` for a link.
