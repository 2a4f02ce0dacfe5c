# Reviews
The two bugs below are fixed, and the owner has settled all twelve questions. README.md and NOTES.md
say what holds today.

## 2027-01-08, at 059459b
Two small bugs were found. Neither is in how strokes are translated, suggested or warned of.

### Bugs
**1. If one dictionary comes from a pipe, edits to the others are silently ignored.** A pipe is a
natural way to give a compressed or merged base dictionary, since each flag takes one file.

    echo '{}' > case.json
    tmp/main --port 7460 --base <(cat sample/base.json) --case case.json &
    # Once it's listening:
    echo '{"TKO":"Ms. Doe"}' > case.json

- Input: `{"op":"write","text":"do"}`, 30 seconds after that edit.
- Right answer: `["TKAO"]`. README.md says that a saved edit takes effect in a few seconds, and
  SPEC.md that a hidden entry is never suggested.
- What it did: it offered `["TKO","TKAO"]`, and logged nothing, at startup or after the edit. SIGHUP
  doesn't load the edit either, though that does log a failure.

**2. A phrase of under 200 words is refused as too long if it has double spaces,** as a transcript
may have between sentences.

- Input: add `"S-P":"{^ ^}"` to sample/base.json. Write 19 copies of `the cat the cat the cat the
  cat the cat`, with two spaces between copies. That's 190 words.
- Right answer: its outline, as for 18 copies. README.md only refuses a phrase of over 200 words.
- What it did: `bad_request`, with `"text": has too many words`. It says the same of 101 words that
  all have two spaces between them.

### For the owner to decide
Each of these was seen. They look deliberate or are named as gaps, but could hurt a user.

- **Should an offered outline say which neighbors it can run into?** With `KAT` and `KA*T` as "cat",
  `T` as "it" and `KA*T/T` as "kitty", a check that replaces `KAT` offers `KA*T` instead. If she
  takes that advice, "cat it" becomes "kitty". README.md names this gap, but rule 7 in NOTES.md
  promises more.
- **Should an `instead` match the captured strokes beside more than plain words?** For `#ST` it's
  `TWEFL`, so "123" becomes "12 3", as NOTES.md already asks. Capitals have the same gap: for
  `{~|"^}` it can be an entry `{"^}`, so `. "It` becomes `. "it`.
- **Should a hidden proposal say what it would overwrite?** With `TKO` as "Ms. Doe" in the case
  dictionary and "due" in the personal one, a personal check of `TKO` as "dough" has `hidden_by`, no
  `replaces` and no captures. Saving it loses "due", which only shows once the case is over.
- **Should a digit still be writable when its stroke has an entry?** With `#T` as "two", and no
  entry for the digit, writing `22` gives nothing.
- **Should a number stroke be accepted in any order?** The strokes `21`, `91` and `05` read as 12,
  19 and 50, but `60`, `90` and `01` are each a `bad_stroke`, by the rule for hands.
- **Should an edit be noticed if the file keeps its size and modification time?** It's missed
  today, and nothing is logged.

### What was tried
- Some 580,000 `translate`, `write` and `check` requests, on 3,180 random sets of three dictionaries
  with commands, numbers, empty texts and clashing outlines. All agreed with a separate brute-force
  model, including which outlines of up to four strokes are offered, small limits and `instead`.
- A generated dictionary of 150,000 entries with affixes and letters, and later acronyms and
  numbers. Writing 200 words of English, or 1,000 digits, took under 0.2 s at the default limit, as
  did a check with 1,500 captures. At a limit of 500, those 200 words are `too_costly`.
- Files that were cut short, mended, saved again and again, renamed over, reached through a swapped
  link or folder, given for two layers, or written with a byte-order mark or bad escapes.
- Twelve callers at once during a reload, a burst of 264 searches, callers that leave before their
  reply, and a second server on the same port. Lookups stayed under 0.1 s, and memory didn't grow
  over twelve reloads. It peaked at 1.1 GB with four `too_costly` searches at once.
- Odd ids and spellings of strokes, deep or broken JSON, and empty and nearly full datagrams.

## 2027-01-08, a second review, at 2071b0c
No new bug was found. The code hasn't changed, so the two bugs and six questions above are still
open. This review looked where that one didn't.

### For the owner to decide
Each of these was seen, and README.md or NOTES.md allows it, but it could hurt a user.

- **Should `write` offer an outline that sticks an opening mark to the word before?** With `H-PB` as
  `{^-^}` and `PH*PBS` as `{-^}`, writing `-5` gives `H-PB/#A` first. After "was", that reads
  "was-5", and only the second outline gives "was -5". Likewise one outline for `"no"` gives
  `said"no"`. Nothing in the reply tells them apart.
- **Should a hidden proposal list what it will capture once the case is over?** With `KAT/HROG` in
  the case dictionary, a personal check of it as "catalog" has `hidden_by` and no captures. If she
  saves it and later clears the case dictionary, "cat log" reads "catalog", and she was never warned.
- **Should curly quotes count as punctuation?** With `{~|“^}` and `{^~|”}` as entries, she can
  stroke `“no.”`, but `write` finds nothing for it. It does find `“no”`, and `"no."` with straight
  quotes. Text that's pasted from a word processor often has curly ones.
- **Should `write` find a prefix or a suffix by itself?** With `{$^}`, `{pre^}` and `{^ing}` as
  entries, writing `$`, `pre` or `ing` gives nothing, just as if she had no such entry.
- **Should two bare commands in a row be offered where nothing else will do?** With `{^}` and `{-|}`
  as separate entries, `EU/TK-LS/KPA/TPOEPB` reads "iPhone", but `write` finds nothing for it. A
  capture that's written that way has no `instead` either.
- **Should a dictionary that keeps changing hold up the other two?** While the personal one was
  saved every 0.8 s, an edit to the case one wasn't loaded in 45 s. That was logged, and the edit
  loaded once the saving stopped. With a large base and a save every 1.5 s, it took 10 s.

### What was tried
- Long outlines with known answers. On 575 random sets of dictionaries, with entries of up to six
  strokes, accents, emoji, control characters and stray braces, 23,000 outlines were translated and
  their text written back. Each of the 8,800 that the rules say must be offered was, unless the list
  was full of ones as easy. Limits of 1, 3 and 10 always gave the start of the longer list.
- A check on each of those sets, against a second server that had the entry in its file. All 2,300
  captures and their `instead` matched it, and each of 12,500 changed sequences held a capture.
- The ticket's seven cases, and its rule on speed, against a build of 1630fb1. With no numbers,
  1,700 requests had the same replies, and the slowest kind, `write`, took about 10% longer.
- 154,000 entries that share their syllables' strokes, with prose, rows of dashes, nested quotes,
  blank lines, times, a web address and 300 repeated letters or digits. At the default limit, each
  took under 0.3 s. So did a check of an 18 KB text with 2,800 captures, at a limit of 1.
- An edit during startup, a file that was bad or missing for 70 s, a folder that was removed and
  made again, a hard link, redirected input and a name that isn't UTF-8. Each edit loaded within
  about 2 s. A base of 600,000 entries reloaded in under 4 s.
- Searches and a reload on one core and on two, where lookups stayed under 0.1 s. A 35 s suspension
  just after a search was sent, and SIGTERM with 100 waiting. Memory didn't grow over 120,000
  requests and 20 `too_costly` searches.
- The messages for 25 kinds of bad file. SIGHUP before the server is listening ends it, which is the
  server library's way of starting.
