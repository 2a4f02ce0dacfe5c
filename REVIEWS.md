# Reviews

## 2027-01-08, at 059459b
Two small bugs were found. Neither is in how strokes are translated, suggested or warned of.

### Bugs
**1. If one dictionary comes from a pipe, edits to the others are silently ignored.** A pipe is a
natural way to give a compressed or merged base dictionary, since each flag takes one file.

    echo '{}' > case.json
    tmp/main --port 7460 --base <(cat sample/base.json) --case case.json &
    # Once it's listening:
    echo '{"TKO":"Ms. Doe"}' > case.json

- Input: `{"op":"write","text":"do"}`, 30 seconds after that edit.
- Right answer: `["TKAO"]`. README.md says that a saved edit takes effect in a few seconds, and
  SPEC.md that a hidden entry is never suggested.
- What it did: it offered `["TKO","TKAO"]`, and logged nothing, at startup or after the edit. SIGHUP
  doesn't load the edit either, though that does log a failure.

**2. A phrase of under 200 words is refused as too long if it has double spaces,** as a transcript
may have between sentences.

- Input: add `"S-P":"{^ ^}"` to sample/base.json. Write 19 copies of `the cat the cat the cat the
  cat the cat`, with two spaces between copies. That's 190 words.
- Right answer: its outline, as for 18 copies. README.md only refuses a phrase of over 200 words.
- What it did: `bad_request`, with `"text": has too many words`. It says the same of 101 words that
  all have two spaces between them.

### For the owner to decide
Each of these was seen. They look deliberate or are named as gaps, but could hurt a user.

- **Should an offered outline say which neighbors it can run into?** With `KAT` and `KA*T` as "cat",
  `T` as "it" and `KA*T/T` as "kitty", a check that replaces `KAT` offers `KA*T` instead. If she
  takes that advice, "cat it" becomes "kitty". README.md names this gap, but rule 7 in NOTES.md
  promises more.
- **Should an `instead` match the captured strokes beside more than plain words?** For `#ST` it's
  `TWEFL`, so "123" becomes "12 3", as NOTES.md already asks. Capitals have the same gap: for
  `{~|"^}` it can be an entry `{"^}`, so `. "It` becomes `. "it`.
- **Should a hidden proposal say what it would overwrite?** With `TKO` as "Ms. Doe" in the case
  dictionary and "due" in the personal one, a personal check of `TKO` as "dough" has `hidden_by`, no
  `replaces` and no captures. Saving it loses "due", which only shows once the case is over.
- **Should a digit still be writable when its stroke has an entry?** With `#T` as "two", and no
  entry for the digit, writing `22` gives nothing.
- **Should a number stroke be accepted in any order?** The strokes `21`, `91` and `05` read as 12,
  19 and 50, but `60`, `90` and `01` are each a `bad_stroke`, by the rule for hands.
- **Should an edit be noticed if the file keeps its size and modification time?** It's missed
  today, and nothing is logged.

### What was tried
- Some 580,000 `translate`, `write` and `check` requests, on 3,180 random sets of three dictionaries
  with commands, numbers, empty texts and clashing outlines. All agreed with a separate brute-force
  model, including which outlines of up to four strokes are offered, small limits and `instead`.
- A generated dictionary of 150,000 entries with affixes and letters, and later acronyms and
  numbers. Writing 200 words of English, or 1,000 digits, took under 0.2 s at the default limit, as
  did a check with 1,500 captures. At a limit of 500, those 200 words are `too_costly`.
- Files that were cut short, mended, saved again and again, renamed over, reached through a swapped
  link or folder, given for two layers, or written with a byte-order mark or bad escapes.
- Twelve callers at once during a reload, a burst of 264 searches, callers that leave before their
  reply, and a second server on the same port. Lookups stayed under 0.1 s, and memory didn't grow
  over twelve reloads. It peaked at 1.1 GB with four `too_costly` searches at once.
- Odd ids and spellings of strokes, deep or broken JSON, and empty and nearly full datagrams.
