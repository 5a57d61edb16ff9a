# Reviews

## 2027-01-08, at a697cc2

I found two small bugs on the lawn, and none in the rules, the money or the saves.

**What I tried,** on the built page in Chromium:
- 386 random days (12,839 moves) through the page's own controls, with reloads, at 13 sizes from 320 to 1920 pixels wide. A separate model agreed on the time, purse, trust, every tag and slip, the notice, the news of her round, the ending's list and the accounts.
- The ticket's seven cases, and a hold that ends at 6:40, at 6:45 and at sundown.
- Double clicks, two tabs, a dialog that the other tab overtakes, full storage, saves from before her round, impossible saves, a save of 100,000 moves, and sorting the ending's list.

The notice is in Chromium's accessibility tree. I didn't try a real screen reader, another browser, a killed browser, or two tabs saving at the same instant.

### Bugs

1. **A click on a slip can pick the thing below it.**
   - Input: at 1280 × 720 on the first Saturday, wait 6 times. Pick the steamer trunk, and then click the middle of the lemon tree's slip, "Buy $12".
   - Right: the lemon tree's card opens, with "Buy from Theo for $12". That's the thing that the slip belongs to, and it's what the same click does when the trunk isn't picked.
   - Seen: the trunk's card stays, with "Buy for $13.50". The lower half of the slip goes to the trunk, at each of nine sizes from 600 to 1920 pixels wide, but not at 390. With nothing picked, bringing the mouse up from the trunk to the slip's lower half and clicking opens the trunk's card too. The slips of the moon lamp, the percolator and the armchair are caught in the same way by the things below them.

2. **A buyer's time hides the end of an offer's deadline.**
   - Input: at 1024 × 768 on the first Saturday, wait once, and bid $14.75 for the floor lamp.
   - Right: the tag reads "$14.75 till 2:10". README.md has the tag show the deadline, and it matters most when another buyer wants the thing.
   - Seen: Mrs. Vance's "‹ 1:50" covers most of the last digit, so the tag could be for 2:10 or 2:15. It's the same at 590 to 640 pixels wide. The card has the whole deadline.

### For the owner to decide

README.md gives each of these, so they look deliberate.

- **A hold takes the risk out of her round.** Wait 16 times, and bid $1.50 for the percolator, $2.50 for the stool and $2.50 for the lantern. That costs no money or trust, and all three are still there at 7:00. She takes the pot, the cot and the trunk instead. The ticket wants the last half hour to be the tensest, and SPEC.md has him honor every offer. The notice says "the three cheapest things that Amos hasn't sold", so a player who trusts it may think that the pot is safe.
- **A finished day from before her round can lose its ending.** Take a save of 17 waits, a use for the cot, a question about the stool, and the goodbye. The question is now refused, so the clock stops short and the goodbye is left out too. It opens on the lawn at 6:45, and says that 2 moves were left out.
- **The ending's two buttons erase the finished day at one press,** and nothing brings it back.
