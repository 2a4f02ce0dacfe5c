# Notes

## Open questions
- **What makes a word sequence "familiar"?** The spec names no transcripts or phrase list. Here it
  is any sequence that she can write today with the active dictionaries.
- **Which wins, priority or length?** Here length does, as in Plover: a two-stroke base entry beats
  a one-stroke case entry. Priority decides between entries for the same outline.
- **Should formatting commands such as `{^ing}` be applied?** The spec has none, so they are plain
  text here, and entries are always joined by one space.
- **Should the server save an entry that it has checked?** The spec only asks for the check, so the
  server never writes to a dictionary.

## Rules that must always hold
1. Every outline that I'm offered for a phrase translates back to exactly that phrase.
2. An entry that a higher dictionary hides is never used, and never suggested to me.
3. A left-hand key is never taken for the right-hand key with the same letter, or the reverse.
4. My strokes are read from the left, by the longest entry that fits, and none is lost.
5. If a proposed entry would change anything that I can write today, I'm warned.
6. A broken dictionary file never replaces a working one, and is never half loaded.
