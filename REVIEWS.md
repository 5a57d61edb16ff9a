# Reviews

The five bugs below have since been fixed, in the commits that follow d9252db.

## 2027-01-08, at a697cc2

I found two small bugs on the lawn, and none in the rules, the money or the saves.

**What I tried,** on the built page in Chromium:
- 386 random days (12,839 moves) through the page's own controls, with reloads, at 13 sizes from 320 to 1920 pixels wide. A separate model agreed on the time, purse, trust, every tag and slip, the notice, the news of her round, the ending's list and the accounts.
- The ticket's seven cases, and a hold that ends at 6:40, at 6:45 and at sundown.
- Double clicks, two tabs, a dialog that the other tab overtakes, full storage, saves from before her round, impossible saves, a save of 100,000 moves, and sorting the ending's list.

The notice is in Chromium's accessibility tree. I didn't try a real screen reader, another browser, a killed browser, or two tabs saving at the same instant.

### Bugs

1. **A click on a slip can pick the thing below it.**
   - Input: at 1280 × 720 on the first Saturday, wait 6 times. Pick the steamer trunk, and then click the middle of the lemon tree's slip, "Buy $12".
   - Right: the lemon tree's card opens, with "Buy from Theo for $12". That's the thing that the slip belongs to, and it's what the same click does when the trunk isn't picked.
   - Seen: the trunk's card stays, with "Buy for $13.50". The lower half of the slip goes to the trunk, at each of nine sizes from 600 to 1920 pixels wide, but not at 390. With nothing picked, bringing the mouse up from the trunk to the slip's lower half and clicking opens the trunk's card too. The slips of the moon lamp, the percolator and the armchair are caught in the same way by the things below them.

2. **A buyer's time hides the end of an offer's deadline.**
   - Input: at 1024 × 768 on the first Saturday, wait once, and bid $14.75 for the floor lamp.
   - Right: the tag reads "$14.75 till 2:10". README.md has the tag show the deadline, and it matters most when another buyer wants the thing.
   - Seen: Mrs. Vance's "‹ 1:50" covers most of the last digit, so the tag could be for 2:10 or 2:15. It's the same at 590 to 640 pixels wide. The card has the whole deadline.

### For the owner to decide

README.md gives each of these, so they look deliberate.

- **A hold takes the risk out of her round.** Wait 16 times, and bid $1.50 for the percolator, $2.50 for the stool and $2.50 for the lantern. That costs no money or trust, and all three are still there at 7:00. She takes the pot, the cot and the trunk instead. The ticket wants the last half hour to be the tensest, and SPEC.md has him honor every offer. The notice says "the three cheapest things that Amos hasn't sold", so a player who trusts it may think that the pot is safe.
- **A finished day from before her round can lose its ending.** Take a save of 17 waits, a use for the cot, a question about the stool, and the goodbye. The question is now refused, so the clock stops short and the goodbye is left out too. It opens on the lawn at 6:45, and says that 2 moves were left out.
- **The ending's two buttons erase the finished day at one press,** and nothing brings it back.

## 2027-01-09, at a9fa071

This review looked where the one above didn't. I found three small bugs in what the page shows, and none in the rules, the money or the saves. The code hasn't changed, so the two bugs above are still open.

**What I tried,** on the built page in Chromium:
- 113 random days (3,541 moves), each on a different Saturday. The card's sums, hearts, buttons and warnings agreed with what each press then did. The diary repeated all that was said, and the ending put each thing in one place, and recalled which stories and uses had been told.
- Short screens, phones on their side, double taps, large text, dark mode, forced colors, reduced motion, and a room with 16 things in it.
- Tab and Shift+Tab through the page, a held Enter or Space on eight controls, and the slider and a long diary by keyboard.
- Blocked storage, storage cleared during a day, Back to a page that another tab had overtaken, a killed browser, and two tabs saving at the same instant.

The phones were Chromium's emulation. I didn't try a real screen reader or another browser.

### Bugs

1. **A buyer stands on their own deadline.**
   - Input: open the first Saturday at 1280 × 720, and look at Mrs. Vance, beside the floor lamp.
   - Right: her label reads "‹ 1:50". It's the lawn's only word of when she'll take the lamp, and the news of it goes at the next move.
   - Seen: her legs and shoes cover most of the "1" and the "5", so the time can't be read. Theo and Mr. Ortega cover theirs too. It's the same at 768, 1440 and 1920 pixels wide. The label is clear at 390, or with reduced motion. The card has the time.

2. **On a short screen, a thing's card opens with its name out of sight.**
   - Input: on a touch screen of 375 × 553, open the first Saturday and tap the floor lamp.
   - Right: the card opens at its top, with "The floor lamp". The lawn shows no names, so that's where a player learns what they've picked.
   - Seen: the page scrolls to the card's middle, and neither its name nor "Buy" is on screen. The name is hidden for all 18 things at that size, at 667 × 375 and at 844 × 390, and for 10 at 320 × 568. At 667 × 375 the lamp's hearts and price are hidden too, while "Ask about it" and the uses are there to press. Scrolling up shows them. It's fine at 360 × 640 and 390 × 664.

3. **From 560 to about 730 pixels wide, the top bar covers what the page scrolls to.**
   - Input: on a touch screen of 667 × 375, wait twice on the first Saturday, and buy the floor lamp.
   - Right: the answer shows from its first line, "You pay $16 for the floor lamp.", as it does at 844 × 390.
   - Seen: the bar has two rows, and hides that line. At 640 × 360, Shift+Tab up through the soup pot's card leaves the focus on uses that are under the bar, though a use can be named only once.

### For the owner to decide

- **On a short screen, the note on a damaged save can come and go unseen.** At 375 × 553 or 844 × 390, open a save that's cut off halfway. The note is beside what Amos says, as README.md has it, but that's below the screen. Tapping a thing scrolls past it, and the first move removes it for good.
- **Large text makes the page wider than a phone.** With the browser's font size at 20 in place of 16, the page is 465 pixels wide on a screen of 390, so the lawn's last column and the ends of Amos's lines need a sideways scroll.
- **The two losses that README.md accepts do happen, with no note.** A browser that was killed 8 seconds after a move at 4:20 came back at 3:00, and one killed after 70 seconds lost nothing. Two tabs that bought in the same millisecond kept just one purchase, in all 25 tries, and then agreed on the purse.
