# The Fisherman's Last Net

A world in the browser, drawn by WebGPU. Six dancing bearers carry Ataa Nii Okaija, an invented fisherman, into an Accra roundabout in a coffin carved as a red snapper. His family and a brass band follow. Word spreads through a town of 27,000 people, and those who knew him step out, each tied by a golden thread to whoever told them. The threads are woven into a net, the traffic gives up four lanes to it, and it coils round the island as the light turns to dusk. Left alone, that takes about ten and a half minutes.

    stet run     # serves it at http://127.0.0.1:8080
    stet prove   # proves the claims
    stet test    # runs the tests, some of them in Chromium. With --scripts, it runs test/ too

- **Touch a knot** for that person's memory. Their thread lights up, all the way back to his widow.
- **Touch a bystander** to pass on the news. The nearest person who knows calls it across, the street waves white handkerchiefs, and his friends there set out. Even a stranger turns out to have a memory, and joins.
- **Follow a card's buttons** to the person's teller, or to anyone else who was at their occasion. The picture keeps that person clear of the panels, until you move or zoom it, or the card goes. A button that says "Tell" sends the news from the card's person, once their own thread has landed.
- **Open "His life"** for every memory that you've read, by year, under the chapters of his life. Choose one to go to that person. The list lasts until the page is reloaded.
- **Touch the fish** for his obituary.
- **Press "Copy link"** on any card, to send it to a friend.
- **Drag, pinch or scroll** to look around, or use the arrow keys, +, - and 0. Enter or Space touches the middle of the picture. The fleet is in the bay, to the west.
- The buttons follow the fish, pick a memory, tell a far street, and start the band's highlife. "A memory" picks an unread knot, with an unread deed if there is one. A far street is one beyond the plaza, where fewest have heard. The picture goes to it, and stays there when they set out.

The tally counts someone as in the net once they've reached their place. Namesakes of the same age and street are told apart by an initial. While the tab is hidden or the browser has taken its GPU away, the procession waits.

Everyone who knew him has a story of their own, of at most 45 words. His friends tell of more than 90 deeds, and no deed is told by more than 30 of them. Over a third share their occasion with one other friend, and the storm is one occasion for six. Wherever another man is mentioned before the fisherman, a story names him when he comes into it.

## Windows and fonts

The page supports a mouse or a touch screen, with a default font size of 16 to 24, in any window of at least 360 by 560 or 667 by 320. At the usual size of 16, it also supports 320 by 454.

- **All nine buttons,** counting zoom, are wholly on screen and uncovered. The panels have the room that's left, and scroll if they need more. In a small window, "His life" takes the title's place, and so does a card if the font is too large for one row of buttons.
- **No panel hides what the picture was sent to show,** at the usual font size, with "His life" open or closed. That's the fish and its bearers, a followed person and their ring, or whoever is told in a far street and the neighbors round them. The picture gets there within 3 seconds, and pulls back or looks past the edge of town if it has to. Moving or zooming it frees it.
- **In high contrast,** the chosen entry of "His life" and any pressed button have the viewer's own highlight colors.

## Links

While a person's card is open, the address ends in `#person=` and their number, from 0 to 26999. The widow is 0, and Naa Okaitso is 5. While his obituary is open it ends in `#fisherman`, and with no card it has no ending. None of this adds a step for Back. "Copy link" copies the whole address, and if the browser refuses, the card says to copy the address bar instead.

- **Opening a link,** or reloading with one, starts the afternoon from its beginning. The person's card opens, they're marked and followed, and their memory counts as read. `#fisherman` opens his obituary and follows the fish.
- **Pasting a link** into a running page does the same, but the afternoon carries on, and "His life" keeps its entries. The browser makes a paste a step of its own, and going Back or Forward to an address counts as pasting it.
- **Someone who hasn't heard yet is told,** as if they'd been touched, since nobody has a card before that. So even a stranger joins.
- **A link holds only who it's for.** The name, story and date are the same for everyone who opens it, but the teller may differ from the sender's.
- **Any other ending is ignored,** including a number that's out of range, or has a sign, a leading zero or a `%` escape. A new page starts with no card, a running one keeps its card, and the address goes back to match.
- While there's no picture, as in a browser without WebGPU, a link waits in the address bar.

## Its limits

- **The page is for one sitting.** Its clock is a 32-bit float, which is good for about 8 hours on screen. By then the coffin's steps vary by a centimeter, after 2 days it misses some ticks, and after a month it moves in jumps of up to 2 meters. A reload starts the afternoon again.
- The fish is always painted side on. Where it turns from east to west or back, it narrows a little and flips, as the people do.
- The picture never pulls back further than the whole town, so in a window that's about 20 times as long as it's broad, what it shows may not fit between the panels.
- The black star stays clear of everyone who knew him. Enough strangers will wind the net's tail over it.
- People make way for the coffin, but may pass through one another.
- The net is paid out at its own pace, however many have come. If the whole town is told at once, some stand waiting for over two minutes.
- The band has the bearers' tempo, but may start off their beat.
- With a user name and password in the address, the address doesn't follow the card, though "Copy link" is right.
- If a right click's release never arrives, the picture follows the mouse until the next click. That has only been seen with simulated events.

## Its rules

Two gaps apply to every rule below:
- **The proofs cover what the page records, and not what reaches the screen.** It's only tested that a touch or a button acts on the right person, that the card on screen is the chosen person's, that the words and the picture match the records, and that the page never starts a record afresh partway through.
- **Nothing proves that the page can't stop with an error.** The proofs say what's true whenever a step finishes.

The town moves in *ticks*, 60 to a second. A *deed* is a kind of thing that he did, such as lending an engine, and many people have their own memory of one deed.

**Nobody joins before the news reaches them** (rules/news.stet, town/funeral.stet, town/weave.stet, world.stet).
- Proved: those who step out are just those who have heard, and each has at most one place in the net. Everyone but the widow has one teller, who heard before them. Nobody's teller or place ever changes. Word that's sent by a touch always arrives, and someone who has heard is never refused a place when they ask for one.
- Proved: once a thread is woven, unbroken strands join that person's knot to their teller's. A line such as "Told by Ebo Appiah, 10 threads from his widow" has the right teller and count for the person it's written for. That each card gets its own person's line is only tested, as is "Told by Naa Dedei herself".
- Proved: nobody has a card, or an entry in "His life", before they've heard. "Tell" passes the news from teller to listener if the teller's own thread has landed and the listener hasn't heard. Otherwise it tells nobody. That an early "Tell" waits, and happens when the thread lands, is only tested.
- Proved: the tally's first figure counts those in the net, and its second counts everyone else who has heard. "All who knew him are here" is due just when each of them is in the net.
- Only tested: that the word reaches every friend by itself, and that they all arrive and have their threads woven. The proofs count someone as having heard when their thread sets off, which is also when their card can open. That they don't mourn, set out or pass the word on by themselves until it lands is only tested.

**Each person keeps one memory, consistent with the others** (rules/memories.stet, rules/lots.stet, rules/agreement.stet, rules/family.stet, words/cards.stet).
- Proved: a card's name, story and date follow from the person's number alone, whoever told them and whatever has happened since.
- Proved: each deed falls in a year that his life allows, so he never lends an engine before 1979, or teaches swimming at home while he's in Abidjan. Nobody buys his fish in the year when he sold nothing. Just the five whom he saved remember being rescued, just the strangers have a stranger's memory, and nobody shares a relative's. Everyone was at least 4 at the time, and is at most 95 now.
- Proved: people who share an occasion agree on who was there and on the year, and nobody is at two occasions. A pair remember the two sides of the same event, at ages that suit their parts. The storm's six are Naa Okaitso and the five he saved. A card leads to the teller and to everyone else at the occasion.
- Proved: everyone who knew him is dealt a different memory, and at most 30 of them tell of any one deed. That different memories read differently is only tested, as are the numbers of deeds and of people who share an occasion.
- Proved: his relatives' ages make one family. His children were born after the courtship, when their mother was 18 to 45, and the eldest daughter and youngest son are so. Each grandchild, great-grandchild and nephew has a relative of an age to be their parent, and each in-law had a grown child of his to marry.
- Only tested: the words. Tests read all 27,000 stories for each number that's in figures, for the teller's sex, and for a list of phrases that date a story, such as "engine", "storm" and the canoes' names. They read all 2,279 without their names, pronouns and figures to see that no two match, and count their words. Each of a pair has to name the other, give the same place, and have more words in common with the other's story than with any other of that deed. They check that the fisherman is named after a male teller or companion, or any of a list of words such as "brother" and "thief", and that a woman's story has "hers" where a man's ends a clause with "Oko's". They read the obituary and the family's cards too, and check that no two cards have the same name, age and street. The grammar and all other words were only checked by reading, so a new story that names a time or a thing of his needs a line in rules/agreement.stet and in words/stories.tests.

**His life has just what the viewer has read** (rules/album.stet, world.stet).
- Proved: the person whose card is open is in the list. Nobody is in it twice, and adding a memory drops no other. It goes by year, and then by first opening, and counts those who remember being saved.
- Proved: "A memory" is offered only knots whose deed you haven't read. If there are none, it's offered only unread knots, and if there are none of those, all the knots.
- Only tested: that the button picks one of those, that nothing is listed without having been opened, and the headings.

**A link always leads to the same person, and no address can stop or break the afternoon** (links.stet, world.stet). Links that have been sent rely on people keeping their numbers and memories, so a change mustn't deal those out afresh. A test holds a digest of everyone's name, date, deed and companions.
- Proved: each card has just one ending for its address, which leads back to it, and no other ending leads anywhere. That they're spelled `#person=5` and `#fisherman` is only tested.
- Proved: opening a link always chooses that person or the fisherman, and sets the picture to follow them. A person is then in "His life", and the fisherman adds nothing to it. The clock stays where it was, no entry is lost, and nobody's teller or place changes. A link to the fisherman, or to someone who has heard, changes nothing in the town.
- Only tested: that the page reads and writes its address, adds no step for Back, copies the link, and has the card open and the person in view within 3 seconds.
- Only tested: that no address stops or breaks the afternoon. The tests try bad endings, and watch for harm for two minutes after opening links to both ends of every street. Trying again when a browser limits changes of address was only checked by hand, in Chromium.

**Vehicles always stop for people** (rules/road.stet, town/traffic.stet, town/mourner.stet). The road is divided into cells, each about a vehicle long, which people and vehicles reserve before they use them.
- Proved: no vehicle is in, entering or leaving a cell that people have reserved, and no two vehicles share one. People's time on a cell is never cut short. A mourner only starts over a crossing once all its lanes are reserved, and whoever is let on has them for as long as they asked.
- Proved: a lane that's yielded to the net stays the people's all the way round, with no vehicle in it, even if the page is left open for a century. The circle that the procession is laid out in never grows beyond those lanes.
- Only tested: that feet and wheels keep to those cells, which includes asking for long enough to cross. On every tick, the tests check that each mourner on the road is on a cell that people have, and measure the gap to each vehicle. They do so through a whole afternoon, with the whole town told at once, and with random touches. Everyone's stroll and way to the kerb are also tried, a pace at a time, against every move that a vehicle can make.
- Only tested: that two vehicles never touch. Every pair of moves that share no cell is tried, at 17 points of each.
- Only tested: that four lanes are yielded, and that the traffic keeps moving. Where two streams meet, the vehicle that has waited longest goes first. The tests time every vehicle, from when the procession is across. In an afternoon left alone, none is kept in one cell for more than 75 seconds. With nobody crossing, none is kept for more than 30 after the first two minutes.

**The coffin travels level and unhindered** (rules/bearers.stet, town/traffic.stet, town/funeral.stet).
- Proved: on every tick all six bearers hold it at the same height, within their reach. For the first 56 seconds, no vehicle is on the stretch of the ring that's kept for it to cross. The procession's clock never waits for people or vehicles.
- Only tested: that the procession keeps to that stretch and is across by then, and that on every tick of an afternoon the coffin moves on at a walk, with people and vehicles clear of it. Other tests see that it's drawn on the bearers' hands, and shows its eye, fin and tail on every tick of a lap.

**Every button can be pressed, and no panel hides whoever the picture was sent to show** (site/style.css, camera.stet, world.stet). The style sheet leaves a *clearing* between the panels, and the camera keeps its target inside that.
- Only tested: the buttons and the clearing. test/layout.py measures them in the smallest windows and in others that are drawn at random, at every font size from 16 to 24, with a mouse and with touch. test/high_contrast.py measures every button's contrast in a light theme and a dark one. They're scripts, since a test's tab has no font size or forced colors to set.
- Only tested: that the target is in the clearing within 3 seconds. The tests send the picture to every far street, the fish and the highest knot, with windows and clearings that are drawn at random, and follow the fish for two laps on three phones.

Nothing about the shaders is proved. Tests look in the picture for the ground, the crowd, the vehicles, the scenery, the fish, its bearers, the threads and the knots, read the page's words, and measure its panels in nine shapes of window. Others measure that the full net's knots keep apart, and off the black star. The music's notes are tested, but nobody has listened to it, and the page has only been run on a software GPU.

## The code

It's all in site/src. Start with town/funeral.stet and picture/scene.stet.

| | |
|-|-|
| rules/ | The news, the memories, the viewer's list, the road and the bearers, in whole numbers |
| town/ | The streets, the traffic, the gossip and the procession. Nothing there draws |
| picture/ | The shaders. There are no images: every shape is painted from its distance to the pixel |
| words/, music/ | The names and stories, and the band's score and sound. A friend's story is one of a deed's five openings with one of its five endings, or one side of a pair's occasion, filled in with its place and details |
| The rest | The page, its address, the camera, and what a touch does |

The page uses Stet's look, icons, extra/gestures and the buttons of extra/zoomable. It leaves `Zoomable` itself, which scales markup, since the GPU draws each view afresh. A memory is in a plain panel, because a dialog would stop you touching the next knot, a toast would stack up as you did, and a tooltip needs an element to rest on. "His life" is a plain panel too, since a sheet from widgets/dialog is modal, and it isn't a table, so it leaves extra/data_table. Its entries are plain buttons that Tab reaches, so it leaves widgets/list_keys. The only other keys are the picture's own, and Escape to close the list, so there's no use for widgets/shortcuts. "Link copied" belongs to its card and goes with it, so it isn't a toast. The address is read without the router, whose `fragment` is decoded and would take `#person=%35` for a link.
