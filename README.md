# Everything Goes by Sundown

A short game about a widower's moving sale. You have $30 and an empty first apartment. Amos Tolliver has eighteen things on his lawn, tied together by six memories. Prices fall with the sun, and rise again when your questions remind him what something meant. Three other buyers are circling, and you can deal with them too. At 6:45 one of them, Mrs. Vance, fills her car with the cheapest things that are left. At the end, the page draws your room and his, each with its history.

It's a web page of HTML and SVG, written in Stet. **Stet's pages are experimental,** and this one has been tried only in Chromium. It needs Node 22.15 or later.

    stet run --watch      # serves it at http://127.0.0.1:8080
    stet test --scripts   # runs the tests, and the script in test/
    stet prove            # proves the claims
    stet release          # writes the site to site/dist

## How to play

Pick a thing on the lawn. The clock runs from one until seven, and moves only when you do. The day is saved in the browser, and every tab shares it. If another tab has changed it since you last saw it, or while you were being asked for a yes, your press does nothing, and the page says so.

| You can | It takes | And then |
|-|-|-|
| Ask about it | 20 min | You get a story and 1 trust, and stir a memory that six things share. |
| Say what it's for | 5 min | One answer earns 2 trust, one costs 3, and one does nothing. His story is the clue. You can say it only once. |
| Haggle | 10 min | He accepts or counters, and holds the thing at that price for 40 minutes, or until sundown. You get two bids on each thing. One that's under half his price offends him: it costs 2 trust, and gets no hold. |
| Buy it | no time | You pay his price or his offer, whichever is lower. |
| Give it back | no time | Once you know its story, a thing that you've bought can go to his room. That earns 3 trust, and no refund. |
| Sell it to another buyer | 10 min | Whoever came for it pays what Amos would charge them. That costs 2 trust, or 6 and your word if the use that you named moved him. |
| Buy it from another buyer | 10 min | You pay one and a half times what they did. If you've heard its story, Mr. Ortega and Theo ask only half of what they paid. |
| Wait | 20 min | Prices fall, and the other buyers go on circling. |

You can ask about a thing once, and talk of it only while it's on the lawn or yours. You can't bid more than you have, or say goodbye before sundown.

The keyboard keeps its place. A move on a thing leaves the focus on its card, or on a narrow screen, on the answer just above. The last wait puts it on "Say goodbye", which a held Enter doesn't press. A new day puts it on the lawn, and a press that another tab has overtaken puts it beside what Amos says.

These hold on any screen from 320 to 1920 pixels wide, and from 360 high:

- **Nothing on the lawn covers a price or a time.** A buyer stands to the right of the thing that they want, with their time over their head.
- **A press on a tag or a slip picks the thing that it belongs to.**
- **What the page scrolls to shows from its start, clear of the top bar.** Picking a thing shows its card, and a move shows its answer, even if that scrolls the card's name away. One that's too tall shows from its top. Below 768 pixels wide, the title and "Diary" scroll away, so that the bar is one row.

## The rules that it keeps

- **His trust** starts at 2, stays between 0 and 20, and changes only as the table says.
- **The price** is the morning's tag, less 1% for every six minutes, then less 2% for each point of trust, then plus 20% for each story from the thing's two memories. Each step rounds down to a quarter. A question's own time and trust never outweigh its story: the price is always at least a quarter more than it would be with one story, 20 minutes and 1 trust fewer. The other buyers pay the same way, with no trust.
- **Haggling** takes up to 15% more off. That's 30% if the use that you named moved him, and nothing if it stung. He takes any bid within that, and never goes back up from an offer that stands.
- **An insult** is a bid under half his price, unless it meets an offer that stands. It takes its 10 minutes and one of your two bids, but makes no offer, so another buyer can take the thing even while you're bidding. An earlier offer keeps its amount and its deadline. He repeats those if it still stands when the 10 minutes are over, and otherwise names no amount or time. The card warns you before you bid.
- **Too dear.** After two to four stories from its memories, a thing is off the market. He'll still sell it to you if its use moved him and his trust is 10 or more.
- **An offer** is good up to and including its stated minute, even if the thing becomes too dear or someone else wants it. Saying goodbye gives up any that are left. A tag shows the deadline only beside the offer's own amount. While his price is lower than that, it shows the price and says "held".
- **Another buyer** looks at a thing for 50 minutes, and then buys it unless it's sold, held for you, too dear, or more than they have. A question that you're in the middle of already counts, and so does a bid that gets an offer.
- **A name** is left on a thing by a buyer who finds it held for you, and they go on with their other visits. They decide again five minutes after the offer's deadline, by the same rules and at that minute's price, so a renewed offer puts them off. If it's held until sundown, they decide when you say goodbye, at the 7:00 price. If it's held until 6:55, they decide as the clock reaches seven. The name goes when you buy the thing or they decide, and a later offer doesn't bring it back.
- **Mrs. Vance's last round** happens once, at 6:45, after any other decision at that minute. She buys the cheapest thing that Amos hasn't sold, and then the next, until she has three, can't afford the next, or finds nothing left. She pays a stranger's price for 6:45, stories included, and between equals takes the first in things.stet. She passes over what's too dear, and what's held for you at 6:45, since he honors his offers. A question that you're in the middle of counts, and so does a bid that gets an offer. She leaves no name on her round, and it doesn't count as coming for a thing, so it lets you sell her nothing new.
- **Warning of her round** comes in the news as the clock reaches 6:00, and on a notice on the lawn from then until 6:45. Neither names a thing. The news then tells what she bought and each price, or that she bought nothing.
- **You can sell** a thing of yours to the buyer who came for it, from the minute that they come and for the rest of the day. They pay his price for that minute and the stories told, with no trust, even if it's too dear. They must have all of it.
- **Your word is broken** if you sell a thing whose use moved him. He then gives no present that day, and his goodbye names the first such thing.
- **You can buy** whatever another buyer has bought from Amos. Their price rounds down to a quarter, and his trust doesn't change. The thing is then yours like any other, to ask about, name a use for or give to him.
- **A deal** is either of those two. There's no haggling, and the thing and the money change hands as it starts, at the price shown. One can start at 6:55, but not at sundown. A thing can be in only one deal all day. The money goes from one purse to the other, and never to the tin, so yours can grow past $30. The lawn marks just the deals that you could make now, and the card says what stands in the way of any other.
- **At sundown** you can still buy from Amos. When you say goodbye, those who are waiting decide. Then he keeps what's too dear, and the rest goes to the curb. If his trust is 17 or more and you've kept your word, he first gives you one unsold thing whose use moved him. It's the one with the highest morning tag, and between equals, the first in things.stet.
- **His goodbye,** if there's no present and no broken word, is warm once he has told a story and his trust is 10 or more. It recalls saying Ida's name only if one of his stories did.
- **The ending's list** gives each thing's owners in turn, with the time and the price, or "A gift". It sorts by where a thing ended up, or by its last sale.
- **A saved day** is played again under today's rules, and no older ones are kept. So a change to the rules can change what was paid, or refuse a move, which is then left out. The page says how many were, beside what Amos says. If the save can't be read, or has a field that the page doesn't know, it says that it couldn't be read and that this is a fresh day. Either note goes for good at your next move or restart.
- **What can be lost.** The ending's two buttons erase the finished day without asking. A browser that's killed can lose its last minute of moves, and two tabs that save at the same instant can lose one. These losses are accepted, and the page doesn't tell you of them.
- **Two limits of small screens** are accepted too. The note on a damaged save may be off a short screen, and larger text may need a sideways scroll on a phone.

## What's proved

These hold for every day and every move, whenever the other buyers come.

- **Price.** His price is exactly the one given above, and is never zero. Every question raises it for each thing that shares the memory, even counting the time and trust that come with asking. No other move raises it, unless it costs you trust. You pay it or his offer, whichever is lower.
- **Trust and time.** Each move changes them by just the amounts in the table, within their limits, and nothing else changes them. A bid that meets his standing offer never offends him.
- **Memories.** Only a question stirs one, and it touches just the things that share it.
- **Offers.** Any bid but an insult gets an offer, within the limits of haggling, for 40 minutes or until sundown. Nothing else makes one, and none outlasts its deadline. Until then, unless you buy the thing or say goodbye, the offer isn't withdrawn, raised or shortened, and nobody else buys the thing. If you have the money, you can take it. A tag gives a deadline only beside the offer's own amount.
- **Insults.** An insult leaves an earlier offer as it was, and keeps no other buyer off.
- **Too dear.** He never sells such a thing to another buyer, or leaves it on the curb. An earlier offer still stands. Otherwise he'll sell it to you, or haggle over it, only if its use moved him and his trust is 10 or more.
- **Other buyers,** apart from Mrs. Vance's round, buy from Amos only what they came for, at their stated minute or when their name is called. They pay the price for that minute and the stories told, with no trust. They leave a thing unsold only if it's held, it's too dear, or they can't afford it.
- **Names.** A buyer leaves a name only on a thing that they found held, and such a thing always gets one. The name is called five minutes after the latest offer's deadline, or at the goodbye. It stays until then, unless the thing is sold first. The thing is then left unsold only if it's too dear or they can't afford it.
- **Her round** happens once, at 6:45, and takes three things at most, none of them sold, held or too dear. She pays the price for 6:45 and the stories told, with no trust, and just that goes from her purse to the tin. She takes the cheapest first, and between equals, the first in things.stet. She stops short of three only if she can't afford the next, or nothing is left for her. A buyer whose visit ends by 6:45 gets their chance before she does.
- **Deals** are allowed just as the rules above say, and at just those prices. A thing is only ever sold by whoever has it, and is in one deal at most. A deal moves the thing to its buyer, and just its price from one purse to the other.
- **Your word** is broken just by selling a thing whose use moved him. Nothing mends it, and he remembers the first such thing.
- **Money.** Each purse has changed by just what its owner paid and took in, the tin holds just what was paid to Amos, and together they make $184. No purse goes below zero, no payment or deal is undone, and Amos is paid for nothing twice. Your money goes only when you buy, and comes only when you sell.
- **Homes.** You can always wait or say goodbye, until the day is over. Each thing is then in exactly one home or on the curb. What's been paid for is with its last buyer, unless you gave it back. Whatever a buyer has, they paid for, apart from your one present.
- **The goodbye.** Those who are waiting have their turn first. He then gives a present just when the rule above says, and nothing else that he could have given has a higher morning tag. Of the rest, he keeps just what's too dear.
- **Moves** are refused only for the reasons above, or for want of money or time. One that's refused changes nothing.
- **A saved day** can't break a rule: loading it starts that Saturday afresh, and plays only moves that are allowed. If none is left out, those are just the saved moves, in order. If some are, only their count is proved.

The proofs have these limits:

- They say nothing of what the page draws or says, or of which move a button makes.
- Where another buyer "can't afford" a thing, they go by that buyer's purse at the end of your move.
- They take each thing's tag, its two memories and the number of stories that make it too dear from the table in things.stet. All that's proved of those is that a tag is from $6 to $48, and the number from two to four.
- They don't rule out a crash. A price would overflow at about 10^16 stories, but a day has only 18.

The claims about whole moves are in site/src/rules: promises.stet, terms.stet, parting.stet, other_buyers.stet, last_round.stet and dealing.stet. They write out the figures above for themselves, so retuning one means changing its claim too.

## What's only tested

- Where a counteroffer falls within its limits, and which of two equal tags is his present.
- When the other buyers come, what they want, and what each of them brings. So it's only tested that no two want one thing, which is why a name is always that of the buyer who found it held.
- That a buyer who decides twice in one move spends in that order. A plain model checks this, with every name, deal, round, purse and owner, on whole random days.
- That a name which is called at 6:45 comes before her round.
- Saving and reading a day, that the moves after a refused one are still played, that loading leaves out no move that's allowed, that the note on a damaged save comes and goes, and that no control changes a day which you hadn't seen. The compiler checks that every save goes through the one function that sees to that.
- Everything that the page says and draws. On whole random days, tests compare the tags, the marks for deals, the amounts and deadlines that Amos and the buyers state, the news of buyers, names, her round and lapsed offers, what his goodbye recalls, the rooms, the list of owners and the accounts with what really happened. Worked examples cover the card and its warnings, the names on the lawn, that no slip covers a drawing, the notice, the threads, the needs that are met, each room's title and its histories. Page tests also try two tabs, a damaged save, the focus after every control, a held Enter, a double click, screens from 320 pixels wide and random clicking.
- The three rules about screens. test/crowded_lawn.mjs gives every thing a buyer and the longest labels, and checks what's on top of each label at 85 widths. It's a script, since a page test can't see what's drawn over what. Page tests check where the page scrolls after every control, and the top bar at 41 widths. All of that is at the usual text size, and in the fonts of the machine that runs it.

Whether the pictures look right, and whether each story is a fair clue, were judged by eye.

## The code

| In site/src | What it has |
|-|-|
| rules/ | The sale, with no vars or views. A day is saved as its moves and played again on loading, so a save can't break a rule. |
| words/ | The stories, the uses, the buyers' voices, and the telling of each turn and of the ending |
| art/ | The SVG drawings, whose paints are in site/paints.css |
| views/ | The parts of the page, each with its styles |
| game.stet, app.stet | The state, and the page's outline |

It uses Stet's look, dialogs, icons and data table. It leaves toasts, since news belongs with what Amos just said and has to stay until it's read. It leaves tooltips, since a thing's card has all that they would say and works on a phone. It leaves zoomable, since the whole lawn fits a phone's width.
