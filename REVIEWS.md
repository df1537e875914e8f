# Reviews

## 2027-01-08, at 9a69799

I ran the built page in Chromium, on a software GPU, and tried:
- **Links:** good and bad endings, new and pasted, with Back, reloads, a query string, the clipboard, and 300 cards in a few seconds.
- **The screen:** 21 sizes of window with an emulated touch screen, with and without "His life". Also the keys, huge scrolls, a window of one pixel, and an afternoon to its end, sped up.
- **The words:** I read the openings, endings and both sides of every deed.
- **The town, through `stet eval`:** four runs of 150 seconds with 1 or 5 random people told each second, watching for harm on every tick; an hour of traffic; and following 12 people on a small phone.
- **Proved rules, on all 27,000 people:** a link leads back to its card, companions agree on the year, and ages are in range.

Nothing panicked, nobody came to harm, and no proved rule failed. I didn't try Safari, Firefox, a real tablet or phone, a real GPU, or listening to the band.

### Bugs, worst first

1. **On an upright tablet, the zoom buttons cover "Band", and tapping it zooms.**
   - Input: open the page at 768 by 1024 with a touch screen, and tap the middle of "Band".
   - Right answer: the band starts. README.md says that this button starts the highlife, and there's no other way to.
   - What it did: the band stayed off, and the picture zoomed in and left the "Roundabout" view. "Band" runs from x = 625 to 713, and "Zoom in" and "Zoom out" lie over it from 648 to 716, so its word can't be read. Only its icon and top edge can still be tapped. They overlap at every width that I tried from 761 to 820, and not at 760 or 834. With a mouse, 768 by 1024 is fine.

2. **Five women's memories end in "her" where they need "hers".**
   - Input: open `#person=108`, `#person=3096` or `#person=6084`, and then `#person=8952` or `#person=18648`.
   - Right answer: "he said that it was one of hers", and "One small one had no name, so he gave it hers." A man's story has his name there, with "'s". These are the lines that the stories are told for.
   - What it did: the first three end "he said that it was one of her." The other two end "so he gave it her.", which says that he gave her the star, and not that he named it after her.

3. **If the address has a user name and password, it never follows the card.** This can only matter where the page is shared that way, as a preview might be.
   - Input: put `ann:secret@` before the host, and open `#person=5`. Press "Naa Dedei", wait 5 seconds, and reload.
   - Right answer: the address ends in `#person=0`, and the reload opens Naa Dedei's card, as TICKET.md and README.md say.
   - What it did: the address still ended in `#person=5`, and the reload opened Naa Okaitso's card. "Copy link" did copy the right link.

### For the owner to decide

- **Should `#fisherman` keep the fish clear of his obituary?** At 800 by 390 and at 667 by 320, the card hides the fish's head, which is the first thing that the friend is sent to see. A linked person is kept clear of the panels.
- **Should the black star stay clear after more than about 100 strangers?** With 57 extra places the net's knots keep 9 meters from the middle of the island, with 121 they come within 6, and with 185 they cross it. A viewer who keeps touching bystanders can get there in one sitting.
- **Is the page ever to be left on display?** README.md's limit on the clock is real. After 8 hours the coffin's steps vary from 4.9 to 6.2 centimeters, and after 2 days from 0 to 9.9.

## 2027-01-08, a second review, at d497cbd

The code hasn't changed since the review above, so its bugs still stand. I ran the built page in headless Chromium, on a software GPU, mostly with its frames stepped by a script, and tried:
- **The words as they're dealt:** all 2,279 stories searched for slips, and each of a pair checked against the companion's name and sex.
- **The viewer's settings:** high contrast, larger default fonts, a phone with 3 pixels to the point, a screen 10,240 pixels wide, and the short windows that a phone's toolbars leave.
- **Interruptions:** crashing the GPU and pasting a link meanwhile, leaving the page and coming Back, a drag let go over a button, and a pinch down to one point.
- **A long sitting:** 1,800 presses of "Tell a far street" with "His life" open, until all 4,067 had arrived. In an afternoon left alone, the page's JavaScript heap stayed under 35 MB.
- **Also:** the order of Tab and where the focus goes, 70 seconds of the band rendered offline, with no clipping or gap, and, through `stet eval`, touching every knot in the net at 1, 2 and 3 minutes.

Nothing panicked, nothing was lost, and each knot gave its own person. I didn't try Safari, Firefox, a real device or GPU, a screen reader, or listening to the band.

### Bugs, worst first

1. **In 52 shared memories, "he" comes after another man's name, so the fisherman's deed reads as that man's.**
   - Input: open `#person=1380`, Hawa Adamu, and then her companion, `#person=24912`. Or open `#person=576` and `#person=25716`, or `#person=14604` and `#person=11688`.
   - Right answer: both cards say that the fisherman did it. SPEC.md wants each memory "consistent with all the others", and Komla's card says that "Nii Okaija invited both" and "sat in front of the door".
   - What it did: Hawa "found Komla Fiadzo at the table, and would have left, but he was blocking the door." The fisherman isn't named, so it reads as Komla who kept her in. Likewise 576 fell "a yard behind Issah Tanko. He had somehow blinked", with no judge in the story, and 14604 "was about to cut Godfred Annan's net", and "He asked to borrow the knife".
   - Extent: 52 stories name a male companion before their first "he", and never name the fisherman. In some the sense can be worked out. Fifty are women's, and two are men's, 6396 and 22692. They're in the deeds `quarrel`, `race`, `tangle`, `debt`, `goat`, `breakdown`, `fire`, `window` and `bench`.

2. **In high contrast, the chosen entry of "His life" can't be read.**
   - Input: turn on forced colors, as Windows' contrast themes do (I emulated them), open `#person=5`, and press "His life".
   - Right answer: her entry is as legible as the others, for viewers who chose that setting in order to read.
   - What it did: it's white on cream in a light theme, and black on dark brown in a dark one. Entries that aren't chosen are fine.

3. **With a larger default font, "Band" can't be pressed, even with a mouse.** This is like the first review's bug 1, but moving that one breakpoint wouldn't mend it.
   - Input: set the browser's font size to 24, which is Chrome's "Very large". In a window of 960 by 950, click the middle of "Band".
   - Right answer: the band starts, as README.md says.
   - What it did: the click went to "Zoom out", and the band stayed off. "Band" is also under a zoom button at 1024 by 768, and its middle is off the screen at 800 by 600, and with touch at 390 by 664. At font size 20 it's covered at 800 by 600, and off the screen with touch at 834 by 1100.

4. **On a very small screen, the title hides whoever is followed, once everyone has come.**
   - Input: at 320 by 454 with a touch screen, wait for "All who knew him are here", and paste `#person=24000`.
   - Right answer: README.md says that the picture keeps him clear of the panels.
   - What it did: he and his ring were behind the title, which reaches down to y = 204. At 375 by 553 and 360 by 560, the title stays clear of him.

### To confirm in a real window

- **After a right click, the picture may stick to the mouse.** I sent a right press with no release, and then moves with no button down. They dragged the picture and left the "Roundabout" view, until the next left click. A context menu usually swallows that release, but I had no way to open a real one.

### For the owner to decide

- **Should "Tell a far street" keep that street clear of the card?** At 390 by 664, tap it five times from the start, 2.5 seconds apart. The fifth card is Bright Ocansey's, and it covers him and his waving street, so the picture shows only other lanes, where nothing happens.
