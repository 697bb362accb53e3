# Notes

## Open questions about the spec
None.

## Rules that must always hold
1. Nothing that another reader does, such as marking or looking back, changes my profile, what I'm
   sent or what I find.
2. My profile is exactly what my samples and present marks give, even after I take back a mark on a
   find or a delivery. A mark that I made before a correction stays, and teaches the corrected words.
3. Every article that I'm sent met my threshold at the moment it was published.
4. No article reaches me twice, as a find or a delivery, whatever reconnects, retries or crashes.
5. An article that meets my threshold is kept for me, even if I'm away or the server restarts.
6. My threshold moves toward the number of deliveries that I asked for.
7. A look back gives me exactly the best articles that I haven't had, and never moves my threshold.
8. After a correction, every word is exactly as rare as if the article had been published with that
   text.
9. A correction never makes a delivery or moves a threshold.
10. An article with only filler words is never matched to me or found for me.
11. Repeating a mark that I have always gets `OK`, and changes nothing.

## Other rules
- Two articles are the same if their references are. A reprint under another reference may be
  delivered or found too, and a reader who has had an article doesn't find it again once it's
  corrected.
- A word is a run of letters and digits. Soft hyphens are ignored, and so is a word of over 64 bytes.
  Fractions and raised or lowered digits, as in "1½" and "cholera¹", are left out like punctuation.
  There's no stemming, and a word that the printer broke across two lines counts as two unless the
  publisher joins it.
- A text is split into words once, as it arrives, so that a mark can always be taken back exactly.
  If a new version splits a word differently, older samples and articles keep the old form, which
  new articles won't match. A reader gets the new form by subscribing again.
- A connection's samples are dropped when it closes, or when `SUBSCRIBE` succeeds. To change the
  samples of a subscription, end it and start another.
- A subscription is only delivered articles that are published after it starts.
- A delivery or a find names up to five words, and only ones that raised its score.
- A delivery that's already counted as sent, and is on its way to a slow reader, keeps its old text
  if the article is corrected.
- Deliveries outlast `UNSUBSCRIBE`. Those that were waiting are still sent, the numbers carry on,
  and a later subscription may mark the old ones.
- A look back's finds are saved even if the reader marks, unsubscribes or disconnects while it runs,
  or an article is corrected, even to filler words alone.
- A connection's later requests, and its `MATCH` lines if it's following, wait for its look back.
- A word that's both liked and disliked counts twice toward a profile's quota. The quota never
  blocks an `UNMARK` or a correction.
- A reader's connections and requests aren't limited, apart from one look back at a time. With a
  profile near the quota, each mark rewrites up to 25 MB, and each `PROFILE` takes half a second and
  40 MB. Sixty at once hold up publishing for seconds.
- Taking a name out of `READERS` locks that reader out, but their subscription goes on matching.
- A client has 30 seconds to sign in and a minute to finish a line. One that isn't following is
  closed after an hour's silence, and any that reads nothing of what it's sent for a minute.
