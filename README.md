# Everything Goes by Sundown

A short game about a widower's moving sale. You have $30 and an empty first apartment. Amos Tolliver has eighteen things on his lawn, tied together by six memories. Prices fall with the sun, and rise again when your questions remind him what something meant. At the end, the page draws your room and his, each with its history.

It's a web page of HTML and SVG, written in Stet. **Stet's pages are experimental,** and this one has been tried only in Chromium. It needs Node 22.15 or later.

    stet run --watch    # serves it at http://127.0.0.1:8080
    stet test           # runs the tests
    stet prove          # proves the claims
    stet release        # writes the site to site/dist

## How to play

Pick a thing on the lawn. The clock runs from one until seven, and moves only when you do. The day is saved in the browser.

| You can | It takes | And then |
|-|-|-|
| Ask about it | 20 min | You get a story and 1 trust, and stir a memory that six things share. |
| Say what it's for | 5 min | One answer earns 2 trust, one costs 3, and one does nothing. His story is the clue. You can say it only once. |
| Haggle | 10 min | He accepts or counters, and holds the thing at that price for 40 minutes, or until sundown. You get two bids on each thing, and one that's under half his price costs 2 trust. |
| Buy it | no time | You pay his price or his offer, whichever is lower. |
| Give it back | no time | Once you know its story, a thing that you've bought can go to his room. That earns 3 trust, and no refund. |
| Wait | 20 min | Prices fall, and the other buyers go on circling. |

## The rules that it keeps

- **The price** is the morning's tag, less 1% for every six minutes, then less 2% for each point of trust, then plus 20% for each story from the thing's two memories. Each step rounds down to a quarter. The other buyers pay the same way, with no trust.
- **Haggling** takes up to 15% more off. That's 30% if the use that you named moved him, and nothing if it stung.
- **Too dear.** After two to four stories from its memories, a thing is off the market. He'll still sell it to you if its use moved him and his trust is 10 or more.
- **An offer** is good up to and including its stated minute, even if the thing becomes too dear or someone else wants it. Saying goodbye gives up any that are left.
- **At sundown** you can still buy. Then he keeps what's too dear, and the rest goes to the curb. If his trust is 17 or more, he first gives you the best unsold thing whose use moved him.

## What's proved

These hold for every sale and every move, for calls that return. The claims are in site/src/rules, and the ones about whole moves are in promises.stet.

- **Price.** With the rest unchanged, a later hour or more trust never raises a price, and another related story always does. A price is never zero. Without an offer, you're charged the price for that hour, that trust and those stories.
- **Memories.** Only a question stirs one, and it touches just the things that share it. A question always earns trust, until that's full.
- **Offers.** A bid that's allowed gets an offer. Until its deadline, no move but buying or leaving withdraws it, raises it or shortens it. If you have the money, you can take it, and are charged no more than it says.
- **Money.** Each purse is short by just what its owner paid, the tin holds just what was paid, and together they make what everyone brought. No purse goes below zero, and nothing is paid for twice. Your money goes only when you buy.
- **Homes.** The day can always be brought nearer its end, and then each thing is in exactly one home or on the curb. What's been paid for is with its buyer, unless you gave it back. What's too dear never goes to another buyer or the curb.
- A move that's refused changes nothing.

## What's only tested

- The figures themselves: the percentages, the changes in trust, the 40 minutes, when a thing is too dear, and which thing is his present.
- When the other buyers come, what they pay, and that they pay for all that they take.
- Everything that the page says and draws, including that the deadline it states is the offer's. Page tests read back the tags, the working of a price, the threads, the rooms and the accounts, and try two tabs, a damaged save, a double click, a phone's screen and random clicking.

Whether the pictures look right, and whether each story is a fair clue, were judged by eye.

## The code

| In site/src | What it has |
|-|-|
| rules/ | The sale, with no vars or views. A day is saved as its moves and played again on loading, so a save can't break a rule. |
| words/ | The stories, the uses, and the telling of each turn and of the ending |
| art/ | The SVG drawings, whose paints are in site/paints.css |
| views/ | The parts of the page, each with its styles |
| game.stet, app.stet | The state, and the page's outline |

It uses Stet's look, dialogs, icons and data table. It leaves toasts, since news belongs with what Amos just said and has to stay until it's read. It leaves tooltips, since a thing's card has all that they would say and works on a phone. It leaves zoomable, since the whole lawn fits a phone's width.
