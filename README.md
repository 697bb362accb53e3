# More Clippings Like These

A TCP broker for historians who follow a newspaper as it digitizes its back issues. A reader
subscribes with a few sample clippings, and is sent each new article that resembles them, with the
words that counted most. Marking deliveries useful or useless teaches their profile the period's
vocabulary, and their threshold adjusts toward the number of deliveries that they want.

## Running it
    stet build
    export PUBLISHERS="press:$(openssl rand -hex 16)"
    export READERS="ann:$(openssl rand -hex 16),bo:$(openssl rand -hex 16)"
    echo "$PUBLISHERS $READERS"
    tmp/main --listen 127.0.0.1:7000 --data data

Both variables list `name:token` pairs, and are read at startup. A reader's data goes with their
name, so you can replace a token. The protocol isn't encrypted, so put a TLS proxy or a tunnel in
front of a server that other machines reach.

Connect with any client that sends lines. Here `>` is what a client sends, and `<` what it gets:

    ann   > READER <ann's token>
    ann   < OK ann
    ann   > SAMPLE Cholera has broken out near the docks
    ann   < OK 1
    ann   > SUBSCRIBE 10
    ann   < OK
    ann   > FOLLOW
    ann   < OK 0
    press > PUBLISHER <press's token>
    press < OK press
    press > PUBLISH 1849-07-02/1 The price of wheat rose again at the market
    press < OK new
    press > PUBLISH 1849-07-02/2 Cholera and miasma: the pestilence spreads from the docks
    press < OK new
    ann   < MATCH 1 1849-07-02/2 0.344720 0.099950 cholera,docks,the Cholera and miasma: the pestilence spreads from the docks
    ann   > MARK 1 useful
    ann   < OK

## The protocol
A request is one line of UTF-8, and gets one line in reply, `OK …` or `ERR word`. A write gets its
`OK` once it's on disk. The first line has to be `PUBLISHER token` or `READER token`, which gets
`OK name`, or else `ERR denied` and the connection closes.

| A publisher sends | |
|-|-|
| `PUBLISH reference text` | `OK new`, or `OK repeat` if it was already published, so it's safe to retry. The reference is the article's own name, of up to 200 ASCII characters with no spaces. |

| A reader sends | |
|-|-|
| `SAMPLE text` | Sets a clipping aside for this connection's next `SUBSCRIBE`. `OK count`, up to 20. |
| `SUBSCRIBE wanted` | Starts a profile from those samples. `wanted` is deliveries for each 1,000 articles published, from 1 to 1000. |
| `WANT wanted` | Changes that number. |
| `FOLLOW` | `OK n`, where n deliveries were sent before. Those that are waiting, and later ones, then come as `MATCH` lines, between replies. |
| `READ number` | Shows a delivery that was sent, as `OK` and the fields of its `MATCH` line. |
| `MARK number useful`, `MARK number useless` | Marks a delivery that was sent, replacing any mark on it. |
| `UNMARK number` | Takes back its mark, if it has one. |
| `MARKS` | `OK 1=useful 3=useless …` |
| `PROFILE` | The 20 words that weigh most, with their rarity counted: `OK cholera=0.445 …` |
| `STATUS` | `OK wanted=10 threshold=0.104950 matched=1 sent=1` |
| `UNSUBSCRIBE` | Removes the profile, its marks and the threshold. |

A text has up to 100,000 bytes, with no line breaks or control characters but tabs.

A delivery is `MATCH number reference score threshold word,word,… text`. Each reader's are numbered
1, 2, 3 and so on, and none is sent twice. If a connection breaks while some are on their way,
`FOLLOW`'s n is over the last number that you got, and you can `READ` the ones in between.

[src/rejection.stet](src/rejection.stet) explains each `ERR` word but two: `down` means that the
store failed and nothing changed, and `unsure` that the change may have been saved. Before the
server closes a connection it says `BYE` if it can, with `replaced` (the reader sent `FOLLOW` on
another connection), `idle`, `long` (a line was too long), `busy`, `down` or `shutdown`.

## How articles are matched
- A word's weight in a text is 1 + ln(its count). In a new article, that's multiplied by its rarity,
  ln((articles + 1) / (articles with the word + 0.5)), counting the new one. A few dozen
  English filler words, such as "the" and "of", count a tenth as much.
- The score is the article's average cosine similarity to the reader's samples and useful
  deliveries, less a penalty. That's the sum of its similarities to the useless ones, divided by
  twice their number, or by the number of samples and useful ones if that's more.
- An article is delivered if its score is at least the threshold, which starts at 0.1. Each delivery
  raises that by 0.005, and each article lowers it by 0.005 × wanted / 1000, down to 0.02 at least.

Rarity is learned from what's published, so the first few dozen articles are matched more roughly.
Publish some before the readers subscribe, if you can.

## What's proved, and what's tested
These are proved of the functions that change the saved state, taking the store's word for its
tables:
- Marking, unmarking, subscribing, unsubscribing and `WANT` change nothing but that reader's own
  profile and threshold settings. Publishing changes no profile, and a mark changes no threshold.
- A new profile is the sum of its samples, and marking and unmarking keep it the sum of its samples
  and present marks. So the same samples and marks give every word the same weight, whatever was
  taken back on the way. That a mark is given the right article's words is only tested.
- When an article is offered to the subscribers, each gets it exactly if their own profile's score
  meets their own threshold. That `PUBLISH` offers it, and the score's formula, are only tested.
- Every saved delivery has a score that met its reader's threshold as the article was published. An
  article is matched to a reader at most once, deliveries and articles are never changed or removed,
  and a reader's count of sent deliveries never goes back. These are also checked on every save.
- Deliveries are handed over for sending in order, and are exactly those that the count moves past.
- A delivery raises a threshold, unless the reader wants every article, and a miss lowers it, unless
  it's at its floor. That the new threshold is saved, and settles at the wanted number, is only
  tested.

The rest is only tested: splitting words, scores (against a separate model), the protocol, that a
connection acts for the reader who signed in, and that what's written to sockets comes once through
races, crashes and power failures. test/run.py runs the built server with 500 followers and the
largest texts and profile.

On four cores, publishing a 200-word article took 3 ms with 12 subscribers and 20 ms with 1,000.
Profiles are in memory. Articles, word counts and deliveries are on disk, and are kept for good.

## The source
- **terms**, **profile**, **pace** and **mailbox** have the rules for words, profiles, thresholds and
  the numbering of deliveries. **state** has the tables, and each change to them.
- **talk** signs a connection in, and **publisher**, **reader** and **following** serve it.
  **protocol** parses requests, and **replies** words the answers.
