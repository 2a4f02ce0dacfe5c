# Notes

## Open questions
- **What makes a word sequence "familiar"?** The spec names no transcripts or phrase list. Here it
  is any sequence that she can write today with the active dictionaries.
- **Which wins, priority or length?** Here length does, as in Plover: a two-stroke base entry beats
  a one-stroke case entry. Priority decides between entries for the same outline.
- **Should formatting commands such as `{^ing}` be applied?** The spec has none, so they are plain
  text here, and entries are always joined by one space.
- **Should the server save an entry that it has checked?** The spec only asks for the check, so the
  server never writes to a dictionary.
- **Should an exact repeat, as in `{"T":"it","T":"it"}`, make a file bad?** It does here, though two
  spellings of one outline with the same text are accepted. The alternative is to accept both.
- **Is 200 words enough for `write`?** A longer phrase is refused, even if one entry has all of it.
  The alternative is to leave only the limits on time and memory.

## Rules that must always hold
1. Every outline that I'm offered for a phrase translates back to exactly that phrase.
2. An entry that a higher dictionary hides is never used, and never suggested to me.
3. A left-hand key is never taken for the right-hand key with the same letter, or the reverse.
4. My strokes are read from the left, by the longest entry that fits, and none is lost.
5. If a proposed entry would change anything that I can write today, I'm warned.
6. A broken dictionary file never replaces a working one, and is never half loaded.

## Other rules
- In a stroke with no vowel or hyphen, the asterisk divides the hands. With no asterisk either, it
  has to be left-hand keys in steno order (`ST`), or have no S, T, P or R (`FG` is `-FG`).
- A key on the wrong side (`TAK`), between vowels (`AKE`), repeated or in lower case is refused.
- A digit is its key with the number bar. Replies spell it with `#` and the letter.
- Text is compared byte for byte, so capitals and extra spaces count.
- Two spellings of one outline in a file have to have the same text, and one spelling can't appear
  twice, or the file is bad. The message names the file, and the entry or else the line.
- A file has to be in UTF-8, and half of an escaped character (`\ud842` alone) makes it bad.
- Each dictionary is one file. A flag that's given twice ends the server with exit code 2.
- A bad or missing file at startup ends the server with exit code 2. Later it's logged, and all
  three dictionaries stay as they were until it's mended. SIGHUP reloads at once.
- A capture is the shortest sequence that shows the clash, and never has an untranslated stroke
  before the change. An entry whose text would be replaced is a capture too.
- An entry that a proposal would cut in two is a capture even if its words come out the same, since
  its leftover strokes can join the next word. Those are listed last. Otherwise the fewest strokes
  come first, then sequences with a case or personal entry, then the fewest keys.
- `normalize` and `translate` never wait for a search (`write` or `check`). Eight searches can be
  under way, and 256 more can wait. Any beyond those get no reply.
- A datagram that doesn't begin as a JSON object, or that has an `ok` member, gets no reply.
