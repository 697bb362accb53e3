# Reviews

## 2027-01-09, at fb47196
**No bug found.** Everything below was run against the built server.

### Tried
- 40 random histories of 500 steps, with three readers, publishing, corrections, marks, look backs
  and `kill -9`. Every reply agreed with a separate model, with scores to within 0.002.
- Bad UTF-8, control characters, CRLF, texts with no words, 100,000 bytes of accents or ligatures,
  huge numbers and malformed labels.
- Strangers, a second server on the same folder, a folder reached through a link, a `CORRECT` cut off
  in mid-line, followers that close, stall or are replaced, and stopping the server during a backlog.
  Nothing was sent twice. A journal with altered bytes is refused.
- `LOOKBACK 100` took 8 s over 200,000 articles, and 12.5 s over 100,000 of 1,000 words each.
  `CORRECT` took up to 0.1 s with ten readers of 2,000 marks each.
- Not checked: README.md's figures for 500 readers with 160,000 words each. The review's machine was
  stopped during that run, perhaps because of it.

### For the owner to decide
Each of these is documented or could be meant, but could hurt a user. The worst come first.

1. **A late retry undoes a newer correction.** `CORRECT a first`, `CORRECT a second`, and then a retry
   of `CORRECT a first` all get `OK corrected`, and the second text is gone. NOTES.md says so, but the
   ticket and README.md call a retry safe.
2. **Large profiles can block a correction.** With `STET_MEMORY=512M`, 20 readers with profiles of
   160,000 words had marked an article. Its `CORRECT` closed the connection with no reply, and changed
   nothing. With ten readers it worked. README.md warns of this, but NOTES.md says that no reader can
   block a correction. With 29 such readers, after a restart, `UNMARK` failed in the same way, though
   `UNSUBSCRIBE` worked.
3. **A correction can stop a reader from marking.** A reader had twelve samples of 20,000 different
   words each, and two marks. Correcting a marked article took the profile past its quota. Every
   `MARK` then got `ERR full`, even a repeat of a mark that they had, and a mark that they took back
   couldn't be made again. Nothing tells the reader why.
4. **A slow follower gets the old text after `OK corrected`.** One that had stopped reading had 196
   deliveries counted as sent, and those kept the old text. If its connection breaks, they come only
   by `READ`, so a client has to check `FOLLOW`'s number.
5. **A journal that was cut short loses articles, with only a line in the log.** With the file cut to
   half its size, the server started with 18 of the 50 articles that had had an `OK`. That's the
   store library's recovery.
6. **A very long text gets `BYE long`, where the ticket says `ERR bad`.** `CORRECT a` with 100,001
   bytes gets `ERR bad`. With 100,200 bytes, or with 100,001 under a reference of 200 characters, the
   connection is closed. Nothing changes, and `PUBLISH` does the same.
7. **Some spellings of a word don't match.** "İstanbul" isn't "istanbul", "oʼclock" (U+02BC) isn't
   "o'clock", and a footnote's raised letter makes "choleraᵃ" into "choleraa". As NOTES.md says,
   "pesti-lence" is two words.
