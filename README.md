# More Clippings Like These

A TCP broker for historians who follow a newspaper as it digitizes its back issues. A reader
subscribes with a few sample clippings, and is sent each new article that resembles them, with the
words that counted most. Marking deliveries useful or useless teaches their profile the period's
vocabulary, and their threshold adjusts toward the number of deliveries that they want. They can also
look back through the archive with today's profile, mark what turns up, and search again. The
publisher can correct a badly scanned article later.

## Running it
    stet build
    export PUBLISHERS="press:$(openssl rand -hex 16)"
    export READERS="ann:$(openssl rand -hex 16),bo:$(openssl rand -hex 16)"
    echo "$PUBLISHERS $READERS"
    tmp/main --listen 127.0.0.1:7000 --data data

Both variables list `name:token` pairs, and are read at startup. A reader's data goes with their
name, so you can replace a token. The protocol isn't encrypted, so put a TLS proxy or a tunnel in
front of a server that other machines reach. Data from a build without `LOOKBACK` opens as it is, but
that build can't open it again afterward, so keep a copy if you may go back.

Connect with any client that sends lines. Here `>` is what a client sends, and `<` what it gets:

    ann   > READER <ann's token>
    ann   < OK ann
    ann   > SAMPLE Cholera has broken out near the docks
    ann   < OK 1
    ann   > SUBSCRIBE 10
    ann   < OK
    ann   > FOLLOW
    ann   < OK 0
    press > PUBLISHER <press's token>
    press < OK press
    press > PUBLISH 1849-07-02/1 The price of wheat rose again at the market
    press < OK new
    press > PUBLISH 1849-07-02/2 Cholera and miasma: the pestilence spreads from the docks
    press < OK new
    ann   < MATCH 1 1849-07-02/2 0.344720 0.099950 cholera,docks,the Cholera and miasma: the pestilence spreads from the docks
    ann   > MARK 1 useful
    ann   < OK

## The protocol
A request is one line of UTF-8, and gets one line in reply, `OK …` or `ERR word`. A write gets its
`OK` once it's on disk. The first line has to be `PUBLISHER token` or `READER token`, which gets
`OK name`, or else `ERR denied` and the connection closes.

| A publisher sends | |
|-|-|
| `PUBLISH reference text` | `OK new`, or `OK repeat` if it was already published, so it's safe to retry. The reference is the article's own name, of up to 200 ASCII characters with no spaces. |
| `CORRECT reference text` | Replaces a published article's text. `OK corrected`, or `OK repeat` if it has that text already, so it's safe to retry. `ERR missing` if it was never published. |

| A reader sends | |
|-|-|
| `SAMPLE text` | Sets a clipping aside for this connection's next `SUBSCRIBE`. `OK count`, up to 20. |
| `SUBSCRIBE wanted` | Starts a profile from those samples. `wanted` is deliveries for each 1,000 articles published, from 1 to 1000. |
| `WANT wanted` | Changes that number. |
| `FOLLOW` | `OK n`, where n deliveries were sent before. Those that are waiting, and later ones, then come as `MATCH` lines, between replies. |
| `LOOKBACK count`, `LOOKBACK count prefix` | Finds the `count` best articles that the reader hasn't had, from 1 to 100, among the references that begin with `prefix`. `OK f4 f5` names the new finds, best first, and a plain `OK` means that there are none. |
| `FINDS` | `OK n`, where the reader has n finds. It needs no subscription. |
| `READ label` | Shows a delivery that was sent, such as `4`, or a find, such as `f4`, as `OK` and the fields of a `MATCH` line. A find's threshold is `-`. |
| `MARK label useful`, `MARK label useless` | Marks a find or a delivery that was sent, replacing any mark on it. |
| `UNMARK label` | Takes back its mark, if it has one. |
| `MARKS` | `OK 1=useful 3=useless f2=useful …` |
| `PROFILE` | The 20 words that weigh most, with their rarity counted: `OK cholera=0.445 …` |
| `STATUS` | `OK wanted=10 threshold=0.104950 matched=1 sent=1` |
| `UNSUBSCRIBE` | Removes the profile, its marks and the threshold. |

A text has up to 100,000 bytes, with no line breaks or control characters but tabs.

A delivery is `MATCH number reference score threshold word,word,… text`. Each reader's are numbered
1, 2, 3 and so on, and none is sent twice. If a connection breaks while some are on their way,
`FOLLOW`'s n is over the last number that you got, and you can `READ` the ones in between.

A look back scores each article as a new one would be scored, but with the profile and the whole
archive's rarity as they stand when it begins. An article has to score 0.02, whatever the threshold,
and equal scores go in the byte order of their references. It leaves out the reader's deliveries,
sent or waiting, and their earlier finds, so asking again gives the next best. While it runs, another
from the same reader gets `ERR busy`.

Finds are named `f1`, `f2`, `f3` and so on, and outlast restarts and `UNSUBSCRIBE`. Each keeps the
score and words that it was found with. None comes as a `MATCH` line or changes what `STATUS` shows.
If you lose a look back's reply, send `FINDS`, and `READ` those that you haven't seen.

A corrected text takes the old one's place in `READ`, in the `MATCH` line of a delivery that was
waiting, in look backs, in rarity, and in what `PUBLISH` counts as a repeat. Marks on the article
teach its corrected words, including those that were made earlier. Deliveries and finds keep their
other fields, so they may name a word that's no longer in the text. A correction is offered to no
subscriber, but a look back can find it.

[src/rejection.stet](src/rejection.stet) explains each `ERR` word but two: `down` means that the
store failed and nothing changed, and `unsure` that the change may have been saved. Before the
server closes a connection it says `BYE` if it can, with `replaced` (the reader sent `FOLLOW` on
another connection), `idle`, `long` (a line was too long), `busy`, `down` or `shutdown`.

## How articles are matched
- A word's weight in a text is 1 + ln(its count). In a new article, that's multiplied by its rarity,
  ln((articles + 1) / (articles with the word + 0.5)), counting the new one. A few dozen
  English filler words, such as "the" and "of", count a tenth as much.
- The score is the article's average cosine similarity to the reader's samples and useful
  articles, less a penalty. That's the sum of its similarities to the useless ones, divided by
  twice their number, or by the number of samples and useful ones if that's more.
- An article is delivered if its score is at least the threshold, which starts at 0.1. Each delivery
  raises that by 0.005, and each article lowers it by 0.005 × wanted / 1000, down to 0.02 at least.

Rarity is learned from what's published, so the first few dozen articles are matched more roughly.
Publish some before the readers subscribe, if you can.

**Use one subscription for one subject.** With samples on three subjects, one useless mark took a
subject's deliveries from 22 to none. A reader has one subscription, so get a token for each subject.

**If a run of close matches has left your threshold high,** raise `WANT` for a while. At `WANT 1000`,
each article that isn't delivered lowers it by 0.005. Watch `STATUS`, and then put `WANT` back.

## What's proved, and what's tested
The numbers are those of the rules in NOTES.md. The proofs take the store's word for its tables and
saves, and the listener's for its sockets. They cover the calls that don't panic.

1. **Readers are independent.** In any history, a reader gets the same profile, replies, refusals
   and deliveries as if no other reader had done anything. That covers the commands in
   src/independence.stet and src/commands.stet, and leaves out timing and failures of the store,
   which all readers share. It takes a search's results as given, and rule 8 covers those. A
   connection acts only for the reader whose token signed it in.
2. **A mark can be taken back exactly.** A subscription starts from just its samples, and after
   every change its profile is the sum of those and of the articles that are marked. The same
   samples and marks give every word the same weight, and every article the same score. Both go by
   the articles' present words, so they hold across corrections. `MARK` and `UNMARK` change just
   the one mark, and no threshold. They work on a subscriber's finds and on any delivery that they
   were sent, except that `MARK` may find the profile full. Neither it nor `SUBSCRIBE` saves a
   profile that's over the quota. The quota's size, that `MARK` is accepted up to it, and the
   upgrade of profiles that were saved before there were finds are only tested. No other command
   sets or removes a mark, except that `UNSUBSCRIBE` removes them all.
3. **Every saved delivery met its reader's threshold** as the article was published.
4. **Nothing is sent twice.** No article is twice among a reader's deliveries and finds. For finds,
   that's checked as they're saved. Deliveries are saved as sent before they're written to the
   connection, each once and in order, and the count of those sent never goes back. What reaches the
   client through races, crashes and power failures is only tested.
5. **No match is lost.** A new article gets `OK` only once it's saved, along with a delivery for
   exactly those subscribers whose own score meets their own threshold. A repeat changes nothing.
   Deliveries are never changed or removed, and articles are never removed. Only sending counts a
   delivery as sent, so `FOLLOW` skips none, and all that are counted are then written unless the
   save reports a failure or the connection or the server ends. That a follower is woken for them is
   only tested.
6. **Thresholds steer.** Each new article moves and saves every subscriber's threshold by the rule
   above, and nothing else moves one while its subscription lasts. Over any run of articles with the
   same `wanted`, the reader gets that many in each 1,000, plus one for each 0.005 that the
   threshold rose or less one for each that it fell. If it ever reached its floor, that's only an
   upper limit. It never climbs 0.005 past the best score, so the excess is bounded, but that can be
   nearly 200 deliveries, and a short run may be far from the wanted number.
7. **A search gives exactly the best.** Each result has the prefix, scores at least 0.02 by the
   reader's profile and the archive's counts, and is new to the reader. They're in order, and such
   an article is left out only if `count` others come before it. Saving gives them the reader's next
   numbers in that order, in one change, which comes before the `OK`. Finds are never changed or
   removed. Taking the snapshot that's searched, handing back its results, and refusing a second
   look back while one runs are only tested.
8. **Looking back changes only its reader's finds,** and so no threshold, profile, rarity or
   delivery. Rule 7 defines the results by the archive and that reader's own profile, deliveries and
   finds, and nothing that another reader does changes those. Comparing a reader's finds in two
   whole histories, with and without the others, is only tested.
9. **Rarity follows the present texts.** After every change, each word's count is the number of
   articles that have it now. Publishing a text and correcting it leaves the same counts, and the
   same number of articles, as publishing the corrected text would.
10. **A correction changes only its article, the words' counts and the profiles that have marked
    it,** and so no delivery, find or threshold. It gets `OK` only once it's saved. A repeat, or a
    reference that was never published, changes nothing, and any other text replaces the old one.

A score is proved to follow its formula, given the weights of the words, and each article is proved
to be counted once for each of its words. Splitting a text into words, their weights and rarity, and
which words are shown are only tested, and the scores are also compared with a separate model.

Every save is also checked as it's made: that a delivery met its threshold and is of a new article,
that deliveries and finds stay as they are, that no article is removed, that a correction makes no
delivery and moves no threshold, and that a reader's counts don't go back. The rest of what's proved
of saved data is by induction from an empty store, and isn't checked at run time.

Parsing requests, the wording of replies, `ERR down` and `ERR unsure`, the timeouts and the other
limits are only tested. test/run.py runs the built server with 500 followers, the largest texts and
profile, a backlog of 2,500 deliveries, an archive of 20,000 articles, a correction that rewrites 40
large profiles, and an older build's data.

On four cores, publishing a 200-word article took 3 ms with 12 subscribers and 20 ms with 1,000.
Profiles are in memory. Articles, word counts, deliveries and finds are on disk, and are kept for good.

This is `LOOKBACK 100` over 20,000 articles of 200 words, just after a restart, with the files in the
system's cache. A publisher and another reader sent requests throughout.

| The articles' words | Look back | Slowest `PUBLISH` | Slowest read | Server's peak memory |
|-|-|-|-|-|
| From 100,000, a few common and most rare | 0.9 s | 15 ms | 3 ms | 41 MB |
| The same, with a tenth of them scanner's noise | 0.9 s | 13 ms | 4 ms | 53 MB |
| 3.9 million, nearly all used once | 1.6 s | 19 ms | 5 ms | 72 MB |
| 2 million, nearly all used twice | 2.5 s | 18 ms | 6 ms | 184 MB |

A prefix that covered 400 of them took 0.1 to 0.3 s. Look backs share one core, so in the first
archive eight readers' at once took 6 s, and sixty took 49 s, while no `PUBLISH` took over 0.14 s.

A correction looks through every reader's marks, and rewrites each profile that has one on its
article. That's all one change, so other writes wait for it.

| 500 readers, each with | `CORRECT` | Server's peak memory, before and after |
|-|-|-|
| 200 marks, on articles of 200 words | 0.1 to 0.4 s | about 1 GB |
| A profile of 20,000 words, and a mark on this article of 20,000 | 2.5 s | 0.8 and 2.8 GB |
| A profile of 160,000 words, and the same mark | 16 s | 5.7 and 14 GB |

If there isn't the memory for that, the publisher's connection is closed and nothing changes.

## The source
- **terms**, **profile**, **pace** and **mailbox** have the rules for words, profiles, thresholds and
  the numbering of deliveries. **state** has the tables, and each change to them.
- **looking_back** is the part of state that searches the archive and saves finds. **finds** ranks
  them, **label** names a delivery or a find, and **turns** allows a reader one look back at a time.
- **correcting** is the part of state that replaces an article's text.
- **talk** signs a connection in, and **publisher**, **reader** and **following** serve it.
  **protocol** parses requests, **commands** carries out a reader's, and **replies** words the
  answers.
- **independence** is a part of state that never runs. It holds the proof of rule 1.
