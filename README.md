# Everything Goes by Sundown

This is a short game about a widower's moving sale. Amos Tolliver has eighteen things on his lawn, tied together by six memories, and he leaves tonight. You have $30 and an empty first apartment. His prices fall with the sun, and rise again when your questions remind him what something meant. Three other buyers are circling: Mrs. Vance, Mr. Ortega and a boy named Theo.

There's no score. At the end, the page draws your room and his, each with its history. On a good day you go home with the six things that your apartment needs: somewhere to sleep, somewhere to sit, a table, a light, something for the kitchen and something to love. He keeps the things that your questions made too dear to sell, and he may trust you enough to give you a present. Your $30 won't go far at the morning's prices, so you have to choose when to wait, what to ask, and what to buy before someone else does.

## Starting it

The game is a web page of HTML and SVG, written in Stet. You need Stet, and Node 22.15 or later. Run this in the project's folder, and then open http://127.0.0.1:8080.

    stet run --watch

**Stet's pages are experimental,** and this one has been tried only in Chromium.

## How to play

Pick a thing on the lawn, and its card shows what you can do about it. The clock runs from one until seven, and moves only when you do. At seven you say goodbye, and see how the two rooms turned out.

### Your first purchase

A new game opens at 1:00 on the first Saturday. You have $30, and his trust is 2.

1. Pick the soup pot. Its tag says $11.50.
2. Press "Ask about it". He tells how it went back and forth between neighbors, full of soup. It's 1:20, and his trust is 3. But you've stirred a memory, so the pot is now $12.75. The floor lamp shares that memory, and has gone from $17.25 to $19.
3. His story is the clue to what he'd like to hear, so press "Taking soup to the neighbors". It's 1:25, his trust is 5, and the pot is $12.25.
4. Leave the slider where it is, and press "Bid $9". He accepts. It's 1:35, and the tag says "$9 till 2:15".
5. Press "Buy for $9". You have $21 left, and your apartment has 1 of the 6 things it needs.

site/src/tests/readme.tests plays this example on the page.

### What you can do

| You can | It takes | What happens |
|-|-|-|
| Ask about it | 20 min | You hear its story, earn 1 trust, and stir a memory that six things share. |
| Say what it's for | 5 min | One use moves him and earns 2 trust. One stings and costs 3, and one does nothing. His story is the clue. |
| Haggle | 10 min | He makes you an offer. If your bid insults him, you lose 2 trust instead. |
| Buy it from Amos | no time | You pay his price or his offer, whichever is lower. |
| Give it back | no time | A thing of yours goes to his room, if you know its story. You earn 3 trust, and get no refund. |
| Sell it to another buyer | 10 min | They pay you, and you lose 2 trust. If its use moved him, you lose 6 and break your word. |
| Buy it from another buyer | 10 min | You pay them, and his trust doesn't change. |
| Wait | 20 min | Prices fall, and the other buyers go on circling. |

You can ask about each thing once, and name its use once. You can do either only while it's on the lawn or yours.

## The rules

### His trust and his prices

- **His trust** starts at 2, stays between 0 and 20, and changes only as the table says.
- **His price** is the morning's tag, less 1% for every six minutes, then less 2% for each point of trust, then plus 20% for each story from the thing's two memories. Each step rounds down to a quarter. A question's own time and trust never outweigh its story, so the price is always at least a quarter more than it would be with one story, 20 minutes and 1 trust fewer.
- **A stranger's price** is what the other buyers pay. It's worked out in the same way, for the minute that they buy and the stories told, but with no trust.
- **A thing becomes too dear** after two to four stories from its memories, and is then off the market. He'll still sell it to you if its use moved him and his trust is 10 or more.

### Haggling

- **You get two bids** on each thing, and can't bid more than you have. He'll come down by up to 15%. That's 30% if the use that you named moved him, and nothing if it stung. He takes any bid within that, and counters a lower one. He never goes back up from an offer that stands.
- **The amount that he names is an offer.** He holds the thing for you at that price for 40 minutes after the haggling, or until sundown. The offer is good up to and including its stated minute, even if the thing becomes too dear or someone else wants it. A tag shows the deadline only beside the offer's own amount. While his price is lower than that, the tag shows the price and says "held".
- **A bid under half his price is an insult,** unless it meets an offer that stands. The card warns you before you make one. It takes its 10 minutes and one of your two bids, but gets no offer, so another buyer can take the thing even while you're bidding. An earlier offer keeps its amount and its deadline. He repeats those if it still stands when the 10 minutes are over, and otherwise names no amount or time.

### The other buyers

They can act in the middle of your move. A question that you're asking already counts then, and so does a bid that gets an offer.

- **A buyer looks at a thing for 50 minutes,** and then buys it unless it's sold, held for you, too dear, or more than they have.
- **If they find it held, they leave their name on it,** and go on with their other visits. They decide again, by the same rules, five minutes after the offer's deadline, so a renewed offer puts them off. If it's held until 6:55, they decide as the clock reaches seven. If it's held until sundown, they decide when you say goodbye, at the 7:00 price. The name goes when you buy the thing or they decide, and a later offer doesn't bring it back.
- **Mrs. Vance makes one last round at 6:45,** after any other decision at that minute. She buys the cheapest thing that Amos hasn't sold, and then the next, until she has three, can't afford the next, or finds nothing left. Between equals, she takes the first in things.stet. She passes over what's too dear or held for you at that minute, and leaves no name. Her round doesn't count as coming for a thing, so it lets you sell her nothing new.
- **You're warned of her round** in the news as the clock reaches 6:00, and by a notice on the lawn from then until 6:45. Neither names a thing. The news then tells what she bought and each price, or that she bought nothing.

### Deals with them

- **You can sell** a thing of yours to the buyer who came for it, from the minute that they come and for the rest of the day. They pay a stranger's price, even if it's too dear, and they must have all of it.
- **You can buy** whatever another buyer has bought from Amos, for one and a half times what they paid. If you've heard its story, Mr. Ortega and Theo ask only half of what they paid. Either price rounds down to a quarter. The thing is then yours like any other, to ask about, name a use for or give to Amos.
- **A thing can be in only one deal all day.** There's no haggling, and the thing and the money change hands as the deal starts, at the price shown. One can start at 6:55, but not at sundown. The money goes from one purse to the other, and never to Amos's tin, so yours can grow past $30. The lawn marks just the deals that you could make now, and the card says what stands in the way of any other.

### Sundown

- **At sundown you can still buy from Amos,** and you can't say goodbye before then. Saying it gives up any offers that are left. Those who are waiting decide first, and then he chooses any present. He keeps what's too dear, and the rest goes to the curb.
- **He gives you a present** if his trust is 17 or more and you've kept your word. It's one unsold thing whose use moved him. He picks the one with the highest morning tag, and between equals, the first in things.stet.
- **If you've broken your word,** his goodbye names the first thing that you broke it over. If you haven't, and there's no present, his goodbye is warm once he has told a story and his trust is 10 or more. It recalls saying Ida's name only if one of his stories did.
- **The ending's list** gives each thing's owners in turn, with the time and the price, or "A gift". It sorts by where a thing ended up, or by its last sale.

### Your saved day

- **The day is saved in the browser, and every tab shares it.** If another tab has changed it since you last saw it, or while you were being asked for a yes, your press does nothing, and the page says so.
- **It's saved as your moves,** which are played again under today's rules. No older rules are kept. So a change to the rules can change what was paid, or refuse a move, which is then left out. The page says how many were, beside what Amos says. If the save can't be read, or has a field that the page doesn't know, the page says that it couldn't be read and that this is a fresh day. Either note goes for good at your next move or restart.

### The keyboard and the screen

The keyboard keeps its place. A move on a thing leaves the focus on its card, or on a narrow screen, on the answer just above. The last wait puts it on "Say goodbye", which a held Enter doesn't press. A new day puts it on the lawn, and a press that another tab has overtaken puts it beside what Amos says. Closing the diary returns it to "Diary".

These three rules hold on any screen from 320 to 1920 pixels wide, and from 360 high.

- **Nothing on the lawn covers a price or a time.** A buyer stands to the right of the thing that they want, with their time over their head.
- **A press on a tag or a slip picks the thing that it belongs to.**
- **What the page scrolls to shows from its start, clear of the top bar,** even if it's too tall to fit. Picking a thing shows its card, and a move shows its answer. On a wide, short screen that can scroll the card's name away, while the card keeps the focus. Below 768 pixels wide, the title and "Diary" scroll away, so that the bar is one row.

### Limits that are accepted

- The ending's two buttons erase the finished day without asking. A browser that's killed can lose its last minute of moves, and two tabs that save at the same instant can lose one. The page doesn't tell you of these losses.
- The note on a damaged save may be off a short screen.
- Larger text may need a sideways scroll on a phone.

## What's proved

Stet's prover has shown that these hold for every day and every move, whenever the other buyers come.

- **His price is exactly the one given above,** and is never zero. Every question raises it for each thing that shares the memory, even counting the time and trust that come with asking. No other move raises it, unless it costs you trust. You pay it or his offer, whichever is lower.
- **Each move changes his trust and the time by just the amounts in the table,** within their limits, and nothing else changes them. Only a question stirs a memory, and it touches just the things that share it.
- **He honors his offers.** Any bid but an insult gets one, within the limits of haggling, for 40 minutes or until sundown. Nothing else makes one, and none outlasts its deadline. Until then, unless you buy the thing or say goodbye, the offer isn't withdrawn, raised or shortened, and nobody else buys the thing. If you have the money, you can take it. A tag is given a deadline only beside the offer's own amount, though writing that out is only tested.
- **An insult leaves an earlier offer as it was,** and keeps no other buyer off. A bid that meets his standing offer is never one.
- **He never sells what's too dear to another buyer,** or leaves it on the curb. An earlier offer still stands. Otherwise he'll sell it to you, or haggle over it, only if its use moved him and his trust is 10 or more.
- **The other buyers pay a stranger's price.** Apart from Mrs. Vance's round, they buy from Amos only what they came for, at their stated minute or when their name is called. They leave a thing unsold only if it's held, it's too dear, or they can't afford it.
- **A buyer leaves a name only on a thing that they found held,** and such a thing always gets one. The name is called five minutes after the latest offer's deadline, or at the goodbye. It stays until then, unless the thing is sold first. The thing is then left unsold only if it's too dear or they can't afford it.
- **Her round happens once, at 6:45,** and takes three things at most, none of them sold, held or too dear. Just a stranger's price for each goes from her purse to the tin. She takes the cheapest first, and between equals, the first in things.stet. She stops short of three only if she can't afford the next, or nothing is left for her. A buyer whose visit ends by 6:45 gets their chance before she does.
- **Deals are allowed just as the rules above say,** and at just those prices. A thing is only ever sold by whoever has it, and is in one deal at most. A deal moves the thing to its buyer, and just its price from one purse to the other.
- **Your word is broken just by selling a thing whose use moved him.** Nothing mends it, and he remembers the first such thing.
- **The money balances to the coin.** Each purse has changed by just what its owner paid and took in, the tin holds just what was paid to Amos, and together they make $184. No purse goes below zero, no payment or deal is undone, and Amos is paid for nothing twice. Your money goes only when you buy, and comes only when you sell.
- **Each thing ends in exactly one home or on the curb.** You can always wait or say goodbye, until the day is over. What's been paid for is with its last buyer, unless you gave it back. Whatever a buyer has, they paid for, apart from your one present.
- **At the goodbye, those who are waiting have their turn first.** He then gives a present just when the rule above says, and nothing else that he could have given has a higher morning tag. Of the rest, he keeps just what's too dear.
- **A move is refused only for the reasons above,** or for want of money or time. One that's refused changes nothing.
- **A saved day can't break a rule.** Loading it starts that Saturday afresh, and plays only moves that are allowed. If none is left out, those are just the saved moves, in order. If some are, only their count is proved.

The proofs have four limits.

- They say nothing of what the page draws or says, or of which move a button makes.
- Where another buyer "can't afford" a thing, they go by that buyer's purse at the end of your move.
- They take each thing's tag, its two memories and the number of stories that make it too dear from the table in things.stet. All that's proved of those is that a tag is from $6 to $48, and the number from two to four.
- They don't rule out a crash. A price would overflow at about 10^16 stories, but a day has only 18.

## What's only tested

- Tests check where a counteroffer falls within its limits, and which of two equal tags is his present.
- They check when the other buyers come, what they want, and what each of them brings. So it's only tested that no two want one thing, which is why a name is always that of the buyer who found it held.
- They check that a name which is called at 6:45 comes before her round, and that a buyer who decides twice in one move spends in that order. A plain model of the rules checks that order, with every name, deal, round, purse and owner, on whole random days.
- They check that a day is saved and read back, that the moves after a refused one are still played, and that loading leaves out no move that's allowed. They also check that the note on a damaged save comes and goes, and that no control changes a day which you hadn't seen. The compiler checks that every save goes through the one function that sees to that.
- What the page says and draws is only tested. On whole random days, tests compare these with what really happened: the tags, the marks for deals, the amounts and deadlines that Amos and the buyers state, the news of buyers, names, her round and lapsed offers, what his goodbye recalls, the rooms, the list of owners and the accounts. Worked examples cover the card and its warnings, the names on the lawn, that no slip covers a drawing, the notice, the threads, the needs, the diary, each room's title and histories, and sorting the ending's list. Page tests also try two tabs, a damaged save, the focus after every control, a held Enter, a double click and random clicking.
- The three rules about screens are only tested, at the usual text size and in the fonts of the machine that runs the tests. test/crowded_lawn.mjs gives every thing a buyer and the longest labels, and checks what's on top of each label at 85 widths. It's a script, since a page test can't see what's drawn over what. Page tests check where the page scrolls after every control, and the top bar at 41 widths.

Whether the pictures look right, and whether each story is a fair clue, were judged by eye.

## Working on the code

    stet test --scripts   # runs the tests, and the script in test/
    stet prove            # proves the claims
    stet release          # writes the site to site/dist

| In site/src | What it has |
|-|-|
| rules/ | The rules, with no vars or views. sale.stet has the state of a sale. |
| rules/sale/ | What changes that state, with one file for each subject. Start with playing.stet. |
| rules/claims/ | The claims about whole moves, with one file for each subject |
| words/ | The stories, the uses, the buyers' voices, and the telling of each turn and of the ending |
| art/ | The SVG drawings, whose paints are in site/paints.css |
| views/ | The parts of the page, each with its styles |
| game.stet | The saved day, and what each press does to it |
| focus.stet | Where the keyboard and the window go after a press |
| app.stet | The page's outline |
| tests/ | The tests, with one file for each subject, and their helpers in tests/helpers |

A new claim or test goes in the file for its subject. The words that the claims share are in rules/claims/vocabulary.stet. The claims and the tests' plain models write out the figures above for themselves, so that one slip can't change both them and the code. Retuning a figure means changing it there too.

The page uses Stet's look, dialogs, icons and data table. It leaves toasts, since news belongs with what Amos just said and has to stay until it's read. It leaves tooltips, since a thing's card has all that they would say and works on a phone. It leaves zoomable, since the whole lawn fits a phone's width.
