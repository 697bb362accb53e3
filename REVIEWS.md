# Reviews

## 2027-01-09, at fb47196
**No bug found.** Everything below was run against the built server.

### Tried
- 40 random histories of 500 steps, with three readers, publishing, corrections, marks, look backs
  and `kill -9`. Every reply agreed with a separate model, with scores to within 0.002.
- Bad UTF-8, control characters, CRLF, texts with no words, 100,000 bytes of accents or ligatures,
  huge numbers and malformed labels.
- Strangers, a second server on the same folder, a folder reached through a link, a `CORRECT` cut off
  in mid-line, followers that close, stall or are replaced, and stopping the server during a backlog.
  Nothing was sent twice. A journal with altered bytes is refused.
- `LOOKBACK 100` took 8 s over 200,000 articles, and 12.5 s over 100,000 of 1,000 words each.
  `CORRECT` took up to 0.1 s with ten readers of 2,000 marks each.
- Not checked: README.md's figures for 500 readers with 160,000 words each. The review's machine was
  stopped during that run, perhaps because of it.

### For the owner to decide
Each of these is documented or could be meant, but could hurt a user. The worst come first.

1. **A late retry undoes a newer correction.** `CORRECT a first`, `CORRECT a second`, and then a retry
   of `CORRECT a first` all get `OK corrected`, and the second text is gone. NOTES.md says so, but the
   ticket and README.md call a retry safe.
2. **Large profiles can block a correction.** With `STET_MEMORY=512M`, 20 readers with profiles of
   160,000 words had marked an article. Its `CORRECT` closed the connection with no reply, and changed
   nothing. With ten readers it worked. README.md warns of this, but NOTES.md says that no reader can
   block a correction. With 29 such readers, after a restart, `UNMARK` failed in the same way, though
   `UNSUBSCRIBE` worked.
3. **A correction can stop a reader from marking.** A reader had twelve samples of 20,000 different
   words each, and two marks. Correcting a marked article took the profile past its quota. Every
   `MARK` then got `ERR full`, even a repeat of a mark that they had, and a mark that they took back
   couldn't be made again. Nothing tells the reader why.
4. **A slow follower gets the old text after `OK corrected`.** One that had stopped reading had 196
   deliveries counted as sent, and those kept the old text. If its connection breaks, they come only
   by `READ`, so a client has to check `FOLLOW`'s number.
5. **A journal that was cut short loses articles, with only a line in the log.** With the file cut to
   half its size, the server started with 18 of the 50 articles that had had an `OK`. That's the
   store library's recovery.
6. **A very long text gets `BYE long`, where the ticket says `ERR bad`.** `CORRECT a` with 100,001
   bytes gets `ERR bad`. With 100,200 bytes, or with 100,001 under a reference of 200 characters, the
   connection is closed. Nothing changes, and `PUBLISH` does the same.
7. **Some spellings of a word don't match.** "İstanbul" isn't "istanbul", "oʼclock" (U+02BC) isn't
   "o'clock", and a footnote's raised letter makes "choleraᵃ" into "choleraa". As NOTES.md says,
   "pesti-lence" is two words.

## 2027-01-09, at 673bebd
**No bug found.** This one looked where the review above didn't, and also ran the built server.

### Tried
- Four publishers, and six readers who followed, marked and looked back, all at once, through 30 kills
  and shutdowns. With 12,634 articles and 5,400 corrections, the tables reached their files on disk.
  No acknowledged write was lost, nothing came twice, and taking back every mark gave each profile
  that a new subscription had. Readers who wanted 200 in 1,000 got 199.
- Folders of 8,000 articles from the builds before `LOOKBACK` and before `CORRECT`. Both opened, and
  their marks came off exactly after corrections.
- A table's file removed, cut short or altered, the journal removed, the folder moved, removed or
  replaced while in use, and files that couldn't grow. The server refused to start or failed the
  request, and gave no wrong answer.
- Memory filled with profiles or samples, and restarts when full or just after a large correction.
- The largest article with 4,200 subscribers (1.9 s), a backlog of 5,000 for each of 200 readers, a
  batch of 20,000 from a client that then closed its sending side, and a shutdown during look backs.
- Empty, shared and malformed tokens, English prose on two subjects, and words in other scripts.

### For the owner to decide
These add to the seven items above, and the worst come first.

1. **A scrap with only filler words can outscore a real match.** With 502 articles of prose published,
   and the sample "Cholera has broken out near the docks", the article "The" was delivered with 0.378.
   "Cholera and miasma: the pestilence spreads from the docks" got 0.338. With another sample, "of
   the", "and" and "A." were all delivered, and each raised the threshold. That's README.md's formula,
   but it also says that filler words count a tenth as much.
2. **Profiles that fill the memory stop publishing.** README.md says only that large ones slow others
   down. With `STET_MEMORY=128M`, 80 subscriptions of 4,000 to 20,000 words were accepted, and then a
   `PUBLISH` of 100 words and a `FOLLOW` each got `ERR down`. With 256M and 132 subscriptions, a
   `PUBLISH` of 20,000 words closed the connection, even after a restart.
3. **A look back needs more memory than README.md's table suggests.** For 20,000 articles with 2 million
   words, each used twice, the table gives 184 MB. With `STET_MEMORY=256M` and one reader, `LOOKBACK 1`
   closed the connection every time, though it worked with a narrow prefix, or with 384M. With 1G and
   sixteen readers at once, up to seven were closed.
4. **Every correction is slowed by every mark.** With 200 readers of 2,000 marks each, correcting an
   article that nobody had had took 0.55 s, against under 0.01 s with no marks. At that rate, 1,000
   corrections take nine minutes, and other writes wait for each.
5. **Damage to a table's file is found late.** With four bytes altered, the server started as usual.
   Every look back of the whole archive got `ERR down`, and `PUBLISH` or `CORRECT` of the damaged
   article closed the connection. After 15,198 more articles, new ones got `ERR down` too. README.md
   says nothing about backups, which are the only cure.
6. **More spellings that don't match.** Accents count, so a headline's "CHOLERA" isn't "choléra", nor
   "ΧΟΛΕΡΑΣ" "χολέρας". "Muͤller" isn't "Müller", and "1,000" isn't "1000". A Chinese phrase is one
   word, so it doesn't match a longer one that contains it. A Malayalam word of 25 characters is over
   the 64 bytes, and gets `ERR empty` as a sample.
7. **A follower's own requests hold up its deliveries.** One that sent `FOLLOW` and 40,000 `WANT`s
   without waiting got its `MATCH` only after the last reply, 4 s later. One that sent `FOLLOW` and
   closed its sending side got `OK 0` and none of its 100 deliveries, which stayed waiting.
