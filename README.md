# More Clippings Like These

A TCP broker for historians who follow a newspaper as it digitizes its back issues. A reader
subscribes with a few sample clippings, and is sent each new article that resembles them, with the
words that counted most. Marking deliveries useful or useless teaches their profile the period's
vocabulary, and their threshold adjusts toward the number of deliveries that they want.

## Running it
    stet build
    export PUBLISHERS="press:$(openssl rand -hex 16)"
    export READERS="ann:$(openssl rand -hex 16),bo:$(openssl rand -hex 16)"
    echo "$PUBLISHERS $READERS"
    tmp/main --listen 127.0.0.1:7000 --data data

Both variables list `name:token` pairs, and are read at startup. A reader's data goes with their
name, so you can replace a token. The protocol isn't encrypted, so put a TLS proxy or a tunnel in
front of a server that other machines reach.

Connect with any client that sends lines. Here `>` is what a client sends, and `<` what it gets:

    ann   > READER <ann's token>
    ann   < OK ann
    ann   > SAMPLE Cholera has broken out near the docks
    ann   < OK 1
    ann   > SUBSCRIBE 10
    ann   < OK
    ann   > FOLLOW
    ann   < OK 0
    press > PUBLISHER <press's token>
    press < OK press
    press > PUBLISH 1849-07-02/1 The price of wheat rose again at the market
    press < OK new
    press > PUBLISH 1849-07-02/2 Cholera and miasma: the pestilence spreads from the docks
    press < OK new
    ann   < MATCH 1 1849-07-02/2 0.344720 0.099950 cholera,docks,the Cholera and miasma: the pestilence spreads from the docks
    ann   > MARK 1 useful
    ann   < OK

## The protocol
A request is one line of UTF-8, and gets one line in reply, `OK …` or `ERR word`. A write gets its
`OK` once it's on disk. The first line has to be `PUBLISHER token` or `READER token`, which gets
`OK name`, or else `ERR denied` and the connection closes.

| A publisher sends | |
|-|-|
| `PUBLISH reference text` | `OK new`, or `OK repeat` if it was already published, so it's safe to retry. The reference is the article's own name, of up to 200 ASCII characters with no spaces. |

| A reader sends | |
|-|-|
| `SAMPLE text` | Sets a clipping aside for this connection's next `SUBSCRIBE`. `OK count`, up to 20. |
| `SUBSCRIBE wanted` | Starts a profile from those samples. `wanted` is deliveries for each 1,000 articles published, from 1 to 1000. |
| `WANT wanted` | Changes that number. |
| `FOLLOW` | `OK n`, where n deliveries were sent before. Those that are waiting, and later ones, then come as `MATCH` lines, between replies. |
| `READ number` | Shows a delivery that was sent, as `OK` and the fields of its `MATCH` line. |
| `MARK number useful`, `MARK number useless` | Marks a delivery that was sent, replacing any mark on it. |
| `UNMARK number` | Takes back its mark, if it has one. |
| `MARKS` | `OK 1=useful 3=useless …` |
| `PROFILE` | The 20 words that weigh most, with their rarity counted: `OK cholera=0.445 …` |
| `STATUS` | `OK wanted=10 threshold=0.104950 matched=1 sent=1` |
| `UNSUBSCRIBE` | Removes the profile, its marks and the threshold. |

A text has up to 100,000 bytes, with no line breaks or control characters but tabs.

A delivery is `MATCH number reference score threshold word,word,… text`. Each reader's are numbered
1, 2, 3 and so on, and none is sent twice. If a connection breaks while some are on their way,
`FOLLOW`'s n is over the last number that you got, and you can `READ` the ones in between.

[src/rejection.stet](src/rejection.stet) explains each `ERR` word but two: `down` means that the
store failed and nothing changed, and `unsure` that the change may have been saved. Before the
server closes a connection it says `BYE` if it can, with `replaced` (the reader sent `FOLLOW` on
another connection), `idle`, `long` (a line was too long), `busy`, `down` or `shutdown`.

## How articles are matched
- A word's weight in a text is 1 + ln(its count). In a new article, that's multiplied by its rarity,
  ln((articles + 1) / (articles with the word + 0.5)), counting the new one. A few dozen
  English filler words, such as "the" and "of", count a tenth as much.
- The score is the article's average cosine similarity to the reader's samples and useful
  deliveries, less a penalty. That's the sum of its similarities to the useless ones, divided by
  twice their number, or by the number of samples and useful ones if that's more.
- An article is delivered if its score is at least the threshold, which starts at 0.1. Each delivery
  raises that by 0.005, and each article lowers it by 0.005 × wanted / 1000, down to 0.02 at least.

Rarity is learned from what's published, so the first few dozen articles are matched more roughly.
Publish some before the readers subscribe, if you can.

## What's proved, and what's tested
The numbers are those of the rules in NOTES.md. The proofs take the store's word for its tables and
saves, and the listener's for its sockets. They cover the calls that don't panic.

1. **Readers are independent.** In any history, a reader gets the same profile, replies, refusals
   and deliveries as if no other reader had done anything. That covers the commands in
   src/independence.stet and src/commands.stet, and leaves out timing and failures of the store,
   which all readers share. A connection acts only for the reader whose token signed it in.
2. **A mark can be taken back exactly.** A subscription starts from just its samples, and after
   every change its profile is the sum of those and of the articles that are marked. The same
   samples and marks give every word the same weight, and every article the same score. `MARK` and
   `UNMARK` change just the one mark, and no threshold. They work on any delivery that a subscriber
   was sent, except that `MARK` may find the profile full. Neither it nor `SUBSCRIBE` saves a
   profile that's over the quota. The quota's size, and that `MARK` is accepted up to it, are only
   tested. No other command touches a mark, except that `UNSUBSCRIBE` removes them all.
3. **Every saved delivery met its reader's threshold** as the article was published.
4. **Nothing is sent twice.** No reader has two deliveries of one article. Deliveries are saved as
   sent before they're written to the connection, each once and in order, and the count of those
   sent never goes back. What reaches the client through races, crashes and power failures is only
   tested.
5. **No match is lost.** A new article gets `OK` only once it's saved, along with a delivery for
   exactly those subscribers whose own score meets their own threshold. A repeat changes nothing.
   Deliveries and articles are never changed or removed. Only sending counts a delivery as sent, so
   `FOLLOW` skips none, and all that are counted are then written unless the save reports a failure
   or the connection or the server ends. That a follower is woken for them is only tested.
6. **Thresholds steer.** Each new article moves and saves every subscriber's threshold by the rule
   above, and nothing else moves one while its subscription lasts. Over any run of articles with the
   same `wanted`, the reader gets that many in each 1,000, plus one for each 0.005 that the
   threshold rose or less one for each that it fell. If it ever reached its floor, that's only an
   upper limit. It never climbs 0.005 past the best score, so the excess is bounded, but that can be
   nearly 200 deliveries, and a short run may be far from the wanted number.

A score is proved to follow its formula, given the weights of the words, and each article is proved
to be counted once for each of its words. Splitting a text into words, their weights and rarity, and
which words are shown are only tested, and the scores are also compared with a separate model.

Every save is also checked as it's made: that a delivery met its threshold and is of a new article,
that deliveries and articles stay as they are, and that a reader's counts don't go back. The rest
of what's proved of saved data is by induction from an empty store, and isn't checked at run time.

Parsing requests, the wording of replies, `ERR down` and `ERR unsure`, the timeouts and the other
limits are only tested. test/run.py runs the built server with 500 followers, the largest texts and
profile, and a backlog of 2,500 deliveries.

On four cores, publishing a 200-word article took 3 ms with 12 subscribers and 20 ms with 1,000.
Profiles are in memory. Articles, word counts and deliveries are on disk, and are kept for good.

## The source
- **terms**, **profile**, **pace** and **mailbox** have the rules for words, profiles, thresholds and
  the numbering of deliveries. **state** has the tables, and each change to them.
- **talk** signs a connection in, and **publisher**, **reader** and **following** serve it.
  **protocol** parses requests, **commands** carries out a reader's, and **replies** words the
  answers.
- **independence** is a part of state that never runs. It holds the proof of rule 1.
