# The Fisherman's Last Net

A world in the browser, drawn by WebGPU. Six dancing bearers carry Ataa Nii Okaija, an invented fisherman, into an Accra roundabout in a coffin carved as a red snapper. His family and a brass band follow. Word spreads through a town of 27,000 people, and those who knew him step out, each tied by a golden thread to whoever told them. The threads are woven into a net, the traffic gives up four lanes to it, and it coils round the island as the light turns to dusk. Left alone, that takes about nine minutes.

    stet run     # serves it at http://127.0.0.1:8080
    stet prove   # proves the claims
    stet test    # runs the tests, some of them in Chromium

- **Touch a knot** for that person's memory. Their thread lights up, all the way back to his widow.
- **Touch a bystander** to pass on the news. The nearest person who knows calls it across, the street waves white handkerchiefs, and his friends there set out. Even a stranger turns out to have a memory, and joins.
- **Touch the fish** for his life.
- **Drag, pinch or scroll** to look around, or use the arrow keys, +, - and 0. The fleet is in the bay, to the west.
- The buttons follow the fish, pick a memory, tell a far street, and start the band's highlife.

## Its rules

**Nobody joins before the news reaches them** (rules/news.stet).
- Proved: everyone in the net has heard, and is in it once. Everyone but the widow has one teller, who heard before them, and that never changes. Someone who has heard is never refused a place.
- Only tested: that the people and threads on the screen are those in that record, that a woven thread runs unbroken to its teller, and that the word reaches every friend by itself.

**Each person keeps one memory, consistent with the others** (rules/memories.stet). A memory is worked out from the person's number alone, so it can't change.
- Proved: each memory falls in a year when his one life allows it, so he never lends an engine before he owns one, or teaches swimming at home while he's in Abidjan. The person was at least 4 then, and is at most 95 now. Just the five whom he saved remember being rescued, and nobody shares a relative's memory.
- Only tested: that everyone has a name and a story, and that a story names the canoe of its year. That a story's other words suit its row in rules/deeds.stet was only checked by reading.

**Vehicles always stop for people** (rules/road.stet, town/traffic.stet). The road is divided into cells.
- Proved: no cell is ever given to a vehicle and to people at once, people's time on a cell is never cut short, and whoever is let onto a crossing has all its lanes for as long as they asked.
- Only tested: that vehicles and people keep to the cells that they were given, and that the traffic keeps moving. The tests measure the gap between mourners and vehicles where they're drawn, through a whole afternoon, with the whole town told at once, and with random touches.

**The coffin travels level and unhindered** (rules/bearers.stet, town/traffic.stet).
- Proved: on every tick all six bearers hold it at the same height, within their reach. No vehicle has a cell of its way across the ring, for the first 56 seconds.
- Only tested: that the procession is across by then, that the coffin never stops, that people and vehicles keep clear of it, and that it's drawn on the bearers' hands.

Nothing about the shaders is proved. Tests look in the picture for the ground, the crowd, the vehicles, the scenery, the fish, its bearers, the threads and the knots, and read the page's words. People on foot can pass through each other, and nothing checks that two vehicles' corners never touch. The music's notes are tested, but nobody has listened to it, and the page has only been run on a software GPU.

## The code

It's all in site/src. Start with town/funeral.stet and picture/scene.stet.

| | |
|-|-|
| rules/ | The proved rules, in whole numbers |
| town/ | The streets, the traffic, the gossip and the procession. Nothing there draws |
| picture/ | The shaders. There are no images: every shape is painted from its distance to the pixel |
| words/, music/ | The names and stories, and the band's score and sound |
| The rest | The page, the camera, and what a touch does |

The page uses Stet's look, icons, extra/gestures and the buttons of extra/zoomable. It leaves `Zoomable` itself, which scales markup, since the GPU draws each view afresh. A memory is in a plain panel, because a dialog would stop you touching the next knot, a toast would stack up as you did, and a tooltip needs an element to rest on. The only keys are those of extra/gestures, so there's no use for widgets/shortcuts.
