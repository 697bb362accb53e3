# Notes

## Open questions about the spec
None.

## Rules that must always hold
1. Nobody else's feedback changes my profile, or what I'm sent.
2. When I take back a mark, on a find or a delivery, my profile is exactly what my samples and
   remaining marks would give.
3. Every article that I'm sent met my threshold at the moment it was published.
4. No article reaches me twice, as a find or a delivery, whatever reconnects, retries or crashes.
5. An article that meets my threshold is kept for me, even if I'm away or the server restarts.
6. My threshold moves toward the number of deliveries that I asked for.
7. A look back gives me exactly the best articles that I haven't had.
8. Looking back never moves my threshold, and never changes what another reader is sent or finds.
9. After a correction, every word is exactly as rare as if the article had been published with that
   text.
10. A correction never makes a delivery or moves a threshold.
11. An article with only filler words is never matched to me or found for me.
12. Repeating a mark that I have always gets `OK`, and changes nothing.
13. A mark that I made before a correction stays, and teaches the corrected words.

## Other rules
- A reader wants a number of deliveries for each 1,000 articles published, and not for each day,
  because back issues are digitized in bursts.
- "Only once" outranks "always arrives", so a delivery is saved as sent before it's sent. A reader
  sees a gap in the numbers, and can ask for the one that was lost.
- Two articles are the same if their references are. The same text under another reference, such as
  a reprint, is another article, and may be delivered or found too. A corrected article is the same
  one, so a reader who has had it doesn't find it again.
- A delivery that's waiting is still sent after a correction, even if the new text wouldn't have
  matched. One that's already counted as sent, and on its way to a slow reader, keeps the old text.
- The last correction to arrive wins, so a late retry of an earlier one puts that text back.
- Taking back a mark doesn't restore the threshold. That follows the deliveries that were made,
  which can't be taken back.
- Whoever the operator gave a token may subscribe or publish. A reader has one subscription, so
  someone with two subjects needs two tokens.
- Useless marks may outweigh a sample if there are several. With samples on cholera, fires and
  floods, one useless mark on an article just like the first ends the matches on cholera.
- A threshold comes down by the wanted rate alone, and an old excess isn't forgiven. A reader who
  wants 1 in 1,000 and meets a run of 100 close matches gets them all, and their threshold, then
  near 0.6, takes 100,000 articles to return to 0.1.
- A reader's connections and requests aren't limited, apart from one look back at a time. With a
  profile near the quota, each mark rewrites up to 25 MB, and each `PROFILE` takes half a second and
  40 MB. Sixty at once hold up publishing for seconds.
- A word is a run of letters and digits. Case, ligatures, the long s and soft hyphens are ignored,
  and so is a word of over 64 bytes. Fractions and raised or lowered digits, as in "1½" and
  "cholera¹", are left out like punctuation. There's no stemming, and a word that the printer broke
  across two lines counts as two unless the publisher joins it. The Turkish dotless "ı" is a letter
  of its own, so "ılık" isn't "ILIK".
- A text is split into words once, as it arrives, so that a mark can always be taken back exactly.
  If a new version splits a word differently, older samples and articles keep the old form, which
  new articles won't match. A reader gets the new form by subscribing again.
- Samples don't count toward rarity, so one reader's can't affect another's scores.
- A subscription is only delivered articles that are published after it starts.
- A look back uses the profile and the archive as they were when it began. Its finds are saved even
  if the reader marks, unsubscribes or disconnects meanwhile, or an article is corrected, even to
  filler words alone.
- A connection's later requests, and its `MATCH` lines if it's following, wait for its look back.
- A delivery or a find names up to five words, and only ones that raised its score.
- A reader gets fewer deliveries than they want if too few articles score 0.02. `WANT` keeps the
  threshold where it is, and changes only how it moves from then on.
- A profile holds up to 250,000 words and marks in all, where a word that's both liked and disliked
  counts twice. Past that, `SUBSCRIBE` gets `ERR full`, and so does a `MARK` that would make the
  profile larger. `UNMARK` never does. Nor does `CORRECT`, which may take a profile past it, so that
  no reader can block a correction.
- A connection's samples are dropped when it closes, or when `SUBSCRIBE` succeeds. To change the
  samples of a subscription, end it and start another.
- Deliveries outlast `UNSUBSCRIBE`. Those that were waiting are still sent, the numbers carry on,
  and a later subscription may mark the old ones.
- Taking a name out of `READERS` locks that reader out, but their subscription goes on matching.
- A client has 30 seconds to sign in and a minute to finish a line. One that isn't following is
  closed after an hour's silence, and any that reads nothing of what it's sent for a minute.
