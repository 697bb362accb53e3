# More Clippings Like These

This is a TCP server for historians who follow a newspaper as it digitizes its back issues, and who
don't know the period's vocabulary. The newspaper publishes each article to the server. A reader
subscribes with a few sample clippings, and is sent each new article that resembles them, with the
words that counted most.

The reader marks those deliveries useful or useless, which teaches their *profile* new words. Their
*threshold*, the score that an article needs, adjusts toward the number of deliveries that they want.
They can also *look back* through the archive for older articles, which are called *finds*. The
publisher can correct a badly scanned article later.

## Try it
Paste this into bash, in the project's folder. It needs only `stet` and `openssl`, since bash itself
is the client. Ann subscribes with a clipping, the press publishes two articles, and Ann is sent the
one that matches.

```bash
stet build

# Make a token for each client, and start the server on an empty folder.
ann_token=$(openssl rand -hex 16) press_token=$(openssl rand -hex 16)
export READERS="ann:$ann_token" PUBLISHERS="press:$press_token"
exec 3< <(exec tmp/main --listen 127.0.0.1:7000 --data "$(mktemp -d)" 2>example.log)
server=$!

# `hear` prints a connection's next line, and `ask` sends a request and prints its reply.
hear() { read -r line <&"$1"; echo "$line"; }
ask() { echo "$2" >&"$1"; hear "$1"; }

# Wait until the server is listening, and then connect twice.
hear 3
exec 4<>/dev/tcp/127.0.0.1/7000 5<>/dev/tcp/127.0.0.1/7000
ann=4 press=5

ask $ann "READER $ann_token"
ask $ann "SAMPLE Cholera has broken out near the docks"
ask $ann "SUBSCRIBE 10"
ask $ann "FOLLOW"

ask $press "PUBLISHER $press_token"
ask $press "PUBLISH 1849-07-02/1 The price of wheat rose again at the market"
ask $press "PUBLISH 1849-07-02/2 Cholera and miasma: the pestilence spreads from the docks"

hear $ann
ask $ann "MARK 1 useful"
kill $server
```

After the build, it prints this:

```text
listening on 127.0.0.1:7000
OK ann
OK 1
OK
OK 0
OK press
OK new
OK new
MATCH 1 1849-07-02/2 0.344720 0.099950 cholera,docks,the Cholera and miasma: the pestilence spreads from the docks
OK
```

The `MATCH` line is Ann's first delivery. The article scored 0.34 against her threshold of 0.1, and
"cholera" and "docks" counted most. Now that she has marked it useful, "miasma" counts too.

## Running a server
Start it as the example does, but give `--data` a folder that you'll keep. `READERS` and `PUBLISHERS`
each list `name:token` pairs with commas between them, and are read at startup. A reader's data goes
with their name, so you can replace a token.

- **Protect the connection.** The protocol isn't encrypted, so put a TLS proxy or a tunnel in front
  of a server that other machines reach.
- **Leave room in memory.** Every profile is held there. Profiles that fill the memory stop
  publishing, which then gets `ERR down` or a closed connection, and they can block a correction.
  [Speed and memory](#speed-and-memory) gives some sizes.
- **Keep backups,** for example by copying the data folder while the server is stopped. If the
  journal in that folder is cut short, the server can start without articles that had an `OK`, and
  only a line in the log says so. Damage to a table's file may show only when it's read.
- **A follower has to keep its sending side open.** If a client sends `FOLLOW` and then closes that
  side, as some do at the end of their input, its deliveries stay waiting.
- **Keep a copy before you upgrade,** if you may go back. Data from a build without `LOOKBACK` opens
  as it is, but that build can't open it again afterward.

## The protocol
A request is one line of UTF-8, and gets one line in reply, `OK …` or `ERR word`. A write gets its
`OK` once it's on disk. The first line has to be `PUBLISHER token` or `READER token`, which gets
`OK name`, or else `ERR denied` and the connection closes.

| A publisher sends | |
|-|-|
| `PUBLISH reference text` | `OK new`, or `OK repeat` if it was already published, so it's safe to retry. Once the article has been corrected, that retry gets `ERR conflict`, and still changes nothing. The reference is the article's own name, of up to 200 ASCII characters with no spaces. |
| `CORRECT reference text` | Replaces a published article's text. `OK corrected`, or `OK repeat` if it has that text already. The last correction wins, so it's safe to retry only until a later correction of that article is sent. `ERR missing` if it was never published. |

| A reader sends | |
|-|-|
| `SAMPLE text` | Sets a clipping aside for this connection's next `SUBSCRIBE`. `OK count`, up to 20. |
| `SUBSCRIBE wanted` | Starts a profile from those samples. `wanted` is deliveries for each 1,000 articles published, from 1 to 1000. |
| `WANT wanted` | Changes that number. |
| `FOLLOW` | `OK n`, where n deliveries were sent before. Those that are waiting, and later ones, then come as `MATCH` lines, between replies. |
| `LOOKBACK count`, `LOOKBACK count prefix` | Finds the `count` best articles that the reader hasn't had, from 1 to 100, among the references that begin with `prefix`. `OK f4 f5` names the new finds, best first, and a plain `OK` means that there are none. |
| `FINDS` | `OK n`, where the reader has n finds. It needs no subscription. |
| `READ label` | Shows a delivery that was sent, such as `4`, or a find, such as `f4`, as `OK` and the fields of a `MATCH` line. A find's threshold is `-`. |
| `MARK label useful`, `MARK label useless` | Marks a find or a delivery that was sent, replacing any mark on it. Repeating a mark that the reader has gets `OK`, and changes nothing. |
| `UNMARK label` | Takes back its mark, if it has one. |
| `MARKS` | `OK 1=useful 3=useless f2=useful …` |
| `PROFILE` | The 20 words that weigh most, with their rarity counted: `OK cholera=0.445 …` |
| `STATUS` | `OK wanted=10 threshold=0.104950 matched=1 sent=1` |
| `UNSUBSCRIBE` | Removes the profile, its marks and the threshold. |

A text has up to 100,000 bytes, with no line breaks or control characters but tabs.

A delivery is `MATCH number reference score threshold word,word,… text`. Each reader's are numbered
1, 2, 3 and so on, and none is sent twice. If a connection breaks while some are on their way,
`FOLLOW`'s n is over the last number that you got, and you can `READ` the ones in between.

A look back scores each article as a new one would be scored, but with the profile and the whole
archive's rarity as they stand when it begins. An article has to score 0.02, whatever the threshold,
and equal scores go in the byte order of their references. It leaves out the reader's deliveries,
sent or waiting, and their earlier finds, so asking again gives the next best. While it runs, another
from the same reader gets `ERR busy`.

Finds are named `f1`, `f2`, `f3` and so on, and outlast restarts and `UNSUBSCRIBE`. Each keeps the
score and words that it was found with. None comes as a `MATCH` line or changes what `STATUS` shows.
If you lose a look back's reply, send `FINDS`, and `READ` those that you haven't seen.

A corrected text takes the old one's place in `READ`, in the `MATCH` line of a delivery that was
waiting, in look backs, in rarity, and in what `PUBLISH` counts as a repeat. Marks on the article
teach its corrected words, including those that were made earlier. Deliveries and finds keep their
other fields, so they may name a word that's no longer in the text. A correction is offered to no
subscriber, but a look back can find it.

A profile has a quota of 250,000 words and marks, and a `SUBSCRIBE` that's over it gets `ERR full`.
`MARK` gets that only if it would leave the profile both over the quota and larger than it was.
Correcting a marked article can fill a profile, or take it past the quota, without its reader doing
anything. Taking marks back makes room.

[src/rejection.stet](src/rejection.stet) explains each `ERR` word but two: `down` means that the
store failed and nothing changed, and `unsure` that the change may have been saved. Before the
server closes a connection it says `BYE` if it can, with `replaced` (the reader sent `FOLLOW` on
another connection), `idle`, `long` (a line was too long), `busy`, `down` or `shutdown`.

## How articles are matched
- Case and old typography, such as ligatures and the long s, are ignored. "İstanbul" is "istanbul",
  since a dot above an i doesn't count, "oʼclock" (U+02BC) is "o'clock", and "Muͤller", with a small e
  above an a, o or u, is "Müller".
- Other accents still count, so "choléra" isn't "cholera", and the Turkish dotless "ı" is a letter of
  its own, so "ılık" isn't "ILIK". A script without spaces between its words, such as Chinese, isn't
  split, so a phrase only matches the whole of the same phrase.
- A word's weight in a text is 1 + ln(its count). In a new article, that's multiplied by its rarity,
  ln((articles + 1) / (articles with the word + 0.5)), counting the new one. A few dozen
  English filler words, such as "the" and "of", count a tenth as much.
- The score is the article's average cosine similarity to the reader's samples and useful
  articles, less a penalty. That's the sum of its similarities to the useless ones, divided by
  twice their number, or by the number of samples and useful ones if that's more.
- An article whose words are all filler words, such as "of the", scores 0, so it's neither delivered
  nor found. It still counts toward rarity and lowers thresholds. One other word is enough to be
  scored, even if it's a scanner's noise. The present text decides, so a correction can change that,
  but earlier deliveries, finds and marks stay.
- An article is delivered if its score is at least the threshold, which starts at 0.1. Each delivery
  raises that by 0.005, and each article lowers it by 0.005 × wanted / 1000, down to 0.02 at least.

Rarity is learned from what's published, and not from samples, so the first few dozen articles are
matched more roughly. Publish some before the readers subscribe, if you can.

**Use one subscription for one subject.** With samples on three subjects, one useless mark took a
subject's deliveries from 22 to none. A reader has one subscription, so get a token for each subject.

**If a run of close matches has left your threshold high,** raise `WANT` for a while. A reader who
wants 1 in 1,000 and meets 100 close matches gets them all, and their threshold, then near 0.6, takes
100,000 articles to return to 0.1. Neither `WANT` nor `UNMARK` moves it, but at `WANT 1000`, each
article that isn't delivered lowers it by 0.005. Watch `STATUS`, and then put `WANT` back.

## What's proved, and what's tested
The compiler proves the broker's main rules for every input. Other readers can't change your profile
or your deliveries, and taking back a mark restores your profile exactly. Every delivery met your
threshold, every match is saved for you, and none is counted as sent twice. A look back's search
picks the best articles that you haven't had, and each save of finds is checked for repeats. A
correction leaves each word's count as if the text had been right from the start.

Tests alone cover splitting a text into words and weighing them, reading requests and wording
replies, and what reaches you through crashes and broken connections. They're also the only check on
speed, memory and opening older data. The proofs trust Stet's libraries for storage and sockets.

`stet prove --thorough` checks the proofs, and `stet test --thorough --scripts` runs the tests. The
rest of this section gives the details.

### Each rule
These rules are proved, except where they say otherwise. They're numbered as in NOTES.md, and the
gaps that they share are listed after them.

1. **Readers are independent.** Your profile, deliveries and replies are what they'd be if no other
   reader had done anything. A connection acts only for the reader whose token signed it in.
   - No other reader can change anything that your look back goes by. That your finds come out the
     same over a whole history, with or without the other readers, is only tested.
2. **A mark can be taken back exactly.** Your profile is always what your samples and present marks
   give, using the corrected text of any article that was corrected.
   - A mark outlasts a correction, and teaches the corrected words in place of the old ones.
   - `MARK` and `UNMARK` change just the one mark. `UNSUBSCRIBE` removes all of your marks, and no
     other command sets or removes one.
   - A subscriber can mark or unmark any find, and any delivery that they were sent, except that
     `MARK` gets `ERR full` if it would leave the profile both over the quota and larger than it was.
   - `SUBSCRIBE` never saves a profile that's over the quota, though a correction can. The exact size
     at which `SUBSCRIBE` refuses is only tested.
3. **Every delivery met your threshold** when its article was published. After a correction, its
   text may no longer do so.
4. **Nothing is sent twice.** No reference is twice among your deliveries and finds. For finds,
   that's checked each time that they're saved. Deliveries go out in order, and each is saved as
   sent before it goes. What reaches you through reconnects, crashes and power failures is only
   tested.
5. **No match is lost.** A new article gets `OK` only once it's saved, with a delivery for exactly
   those subscribers whose threshold it met. Publishing it again changes nothing. Deliveries are
   never changed or removed, and articles are never removed.
   - `FOLLOW` skips no waiting delivery. That it wakes up for a new one is only tested.
   - If the connection, the server or a save fails, a delivery may count as sent without arriving.
     You can still `READ` it.
6. **Thresholds steer toward the number that you want.** Each new article moves your threshold as
   described above, and nothing else moves it while you're subscribed. While `wanted` stays the
   same, you get that many in each 1,000 articles, plus one for each 0.005 that your threshold has
   risen, or less one for each 0.005 that it has fallen. So a short run can bring nearly 200 too
   many, or far too few. Once the threshold has touched 0.02, you may get fewer still.
7. **A look back gives exactly the best,** in order, among the articles that have the prefix, score
   at least 0.02 and are new to you. They're saved as your next finds, all together, before the `OK`.
   Finds are never changed or removed. The searching and the saving are each proved. These are only
   tested: that the search sees the archive and your profile as they were when you asked, that its
   results are the ones handed on for saving, and that a second look back gets `ERR busy`.
   - Looking back changes only your finds, and so no threshold, profile, rarity or delivery.
8. **Rarity follows the present texts.** Each word's count is always the number of articles that
   have it now. So the counts after a correction are what publishing the corrected text would have
   given. Turning a count into a rarity is only tested.
9. **A correction makes no delivery and moves no threshold.** It changes only its article, the
   words' counts, and the profiles that have marked it, and gets `OK` only once it's saved. It
   changes nothing if the reference was never published, or if the article has that text now. Any
   other text replaces the present one, even if it's a late retry of an earlier correction.
10. **An article with only filler words is never matched or found.** That goes by its saved words as
    it's published, or as the look back begins. That one other word is enough is only tested.
11. **Repeating a mark that you have is never refused, and changes nothing.**

### What all of the proofs leave out
- **Words.** A score is proved to follow its formula, given the words' weights. Splitting a text into
  words, weighing them, and choosing which to show are only tested. Tests also compare the scores
  with a separate model.
- **The protocol.** Parsing requests, wording replies, `ERR down`, `ERR unsure`, timeouts and size
  limits are only tested.
- **Time and memory.** All readers share these, so a few with very large profiles can slow the rest
  down. A request that runs out of memory, or meets an internal error, gets no reply, and its
  connection is closed. A look back first tries again with fewer words' counts in memory. That's only
  tested, though it's proved that the number it holds makes no difference to which are the best.
- **Saved data.** The proofs trust Stet's libraries for storage and sockets, and assume that this
  version wrote all of the data and that none was damaged. Opening an older build's data is only
  tested.

As a safeguard, the server also checks each save. A delivery has to meet its threshold and be of a
new article, and a correction can't make a delivery or move a threshold. No delivery or find may be
changed, no article removed, and no reader's `matched` or `sent` lowered.

### The tests
- src/scenes/ has a file for each subject. Its tests run the whole server on a simulated network and
  disk, with crashes and races. Their shared helpers are in src/main.tests.
- src/model.tests compares the broker with a slow model of the formulas above. The other .tests files
  each test the source file of the same name, and src/state.tests has helpers for those in state/.
- test/run.py runs the built server with 500 followers, the largest texts and profile, a backlog of
  2,500 deliveries, an archive of 20,000 articles, a correction that rewrites 40 large profiles, and
  an older build's data.
- test/tight_memory.py looks back under several memory limits, and test/readme.py runs this page's
  example.

## Speed and memory
On four cores, publishing a 200-word article took 3 ms with 12 subscribers and 20 ms with 1,000.
Profiles are in memory. Articles, word counts, deliveries and finds are on disk, and are kept for good.

This is `LOOKBACK 100` over 20,000 articles of 200 words, just after a restart, with the files in the
system's cache. A publisher and another reader sent requests throughout.

| The articles' words | Look back | Slowest `PUBLISH` | Slowest read | Server's peak memory |
|-|-|-|-|-|
| From 100,000, a few common and most rare | 0.9 s | 15 ms | 3 ms | 41 MB |
| The same, with a tenth of them scanner's noise | 0.9 s | 13 ms | 4 ms | 53 MB |
| 3.9 million, nearly all used once | 1.6 s | 19 ms | 5 ms | 72 MB |
| 2 million, nearly all used twice | 2.5 s | 18 ms | 6 ms | 184 MB |

A prefix that covered 400 of them took 0.1 to 0.3 s. Look backs share one core, so in the first
archive eight readers' at once took 6 s, and sixty took 49 s, while no `PUBLISH` took over 0.14 s.

A look back holds up to 2 million repeated words' counts in memory. If it runs out, the log says that
a task was stopped, and it starts again with half as many and reads the rest from disk. The finds are
the same. With `STET_MEMORY=256M`, 2 million words that were each used twice took 3 s if the articles
came in identical pairs, 6 to 8 s if the words were scattered, and 9 s if they were also of 64 bytes.
With less memory, or several such look backs at once, it can take over 10 s.

A correction looks through every reader's marks, and rewrites each profile that has one on its
article. That's all one change, so other writes wait for it.

| 500 readers, each with | `CORRECT` | Server's peak memory, before and after |
|-|-|-|
| 200 marks, on articles of 200 words | 0.1 to 0.4 s | about 1 GB |
| A profile of 20,000 words, and a mark on this article of 20,000 | 2.5 s | 0.8 and 2.8 GB |
| A profile of 160,000 words, and the same mark | 16 s | 5.7 and 14 GB |

If there isn't the memory for that, the publisher's connection is closed and nothing changes.

## The source
These are in src/, and **main** starts the server.

- **talk** signs a connection in, and **publisher** or **reader** then serves it. **protocol** parses
  requests, **replies** words the answers, and **rejection** lists the reasons to refuse one.
- **commands** carries out a reader's simple requests, **following** sends their deliveries, and
  **looking_back** runs a look back within the memory that there is. **turns** allows a reader one of
  those at a time. Every change is saved through **saving**.
- **article** has the limits on a text and its reference, and **terms** turns a text into weighted
  words. **profile** scores articles and learns from marks, and its part **profile/learning** has the
  proofs about that. **pace** moves a threshold.
- **mailbox** counts a reader's deliveries, and **finds** ranks what a look back finds. **label**
  names a delivery or a find, and **letter** is either one as its reader sees it.
- **state** has the tables, and its parts in state/ read and change them:
  - **rules** has what every change has to keep true.
  - **subscribing**, **marking**, **publishing** and **correcting** each make that kind of change.
    **counting** keeps the words' counts for the last two.
  - **sending** counts deliveries as sent, and **reading** looks up a delivery or a find by its label.
  - **searching** finds the best articles, **held_counts** keeps words' counts in memory for it, and
    **finding** saves its results.
  - **independence** never runs. It holds the proof of rule 1.
