# Reviews

## 2027-01-08, at 9a69799

I ran the built page in Chromium, on a software GPU, and tried:
- **Links:** good and bad endings, new and pasted, with Back, reloads, a query string, the clipboard, and 300 cards in a few seconds.
- **The screen:** 21 sizes of window with an emulated touch screen, with and without "His life". Also the keys, huge scrolls, a window of one pixel, and an afternoon to its end, sped up.
- **The words:** I read the openings, endings and both sides of every deed.
- **The town, through `stet eval`:** four runs of 150 seconds with 1 or 5 random people told each second, watching for harm on every tick; an hour of traffic; and following 12 people on a small phone.
- **Proved rules, on all 27,000 people:** a link leads back to its card, companions agree on the year, and ages are in range.

Nothing panicked, nobody came to harm, and no proved rule failed. I didn't try Safari, Firefox, a real tablet or phone, a real GPU, or listening to the band.

### Bugs, worst first

1. **On an upright tablet, the zoom buttons cover "Band", and tapping it zooms.**
   - Input: open the page at 768 by 1024 with a touch screen, and tap the middle of "Band".
   - Right answer: the band starts. README.md says that this button starts the highlife, and there's no other way to.
   - What it did: the band stayed off, and the picture zoomed in and left the "Roundabout" view. "Band" runs from x = 625 to 713, and "Zoom in" and "Zoom out" lie over it from 648 to 716, so its word can't be read. Only its icon and top edge can still be tapped. They overlap at every width that I tried from 761 to 820, and not at 760 or 834. With a mouse, 768 by 1024 is fine.

2. **Five women's memories end in "her" where they need "hers".**
   - Input: open `#person=108`, `#person=3096` or `#person=6084`, and then `#person=8952` or `#person=18648`.
   - Right answer: "he said that it was one of hers", and "One small one had no name, so he gave it hers." A man's story has his name there, with "'s". These are the lines that the stories are told for.
   - What it did: the first three end "he said that it was one of her." The other two end "so he gave it her.", which says that he gave her the star, and not that he named it after her.

3. **If the address has a user name and password, it never follows the card.** This can only matter where the page is shared that way, as a preview might be.
   - Input: put `ann:secret@` before the host, and open `#person=5`. Press "Naa Dedei", wait 5 seconds, and reload.
   - Right answer: the address ends in `#person=0`, and the reload opens Naa Dedei's card, as TICKET.md and README.md say.
   - What it did: the address still ended in `#person=5`, and the reload opened Naa Okaitso's card. "Copy link" did copy the right link.

### For the owner to decide

- **Should `#fisherman` keep the fish clear of his obituary?** At 800 by 390 and at 667 by 320, the card hides the fish's head, which is the first thing that the friend is sent to see. A linked person is kept clear of the panels.
- **Should the black star stay clear after more than about 100 strangers?** With 57 extra places the net's knots keep 9 meters from the middle of the island, with 121 they come within 6, and with 185 they cross it. A viewer who keeps touching bystanders can get there in one sitting.
- **Is the page ever to be left on display?** README.md's limit on the clock is real. After 8 hours the coffin's steps vary from 4.9 to 6.2 centimeters, and after 2 days from 0 to 9.9.
