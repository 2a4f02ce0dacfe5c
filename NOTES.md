# Notes

## Rules that must always hold
These are in the words of the stenographer who uses the server.

1. Every outline that I'm offered for a phrase translates back to exactly that phrase, capitals
   and spaces included.
2. An entry that a higher dictionary hides is never used, and never suggested to me.
3. A left-hand key is never taken for the right-hand key with the same letter, or the reverse.
4. My strokes are read from the left, by the longest entry that fits, and none is lost. A stroke
   that no entry takes is left as steno, unless it's a number stroke. That gives exactly the digits
   that I pressed, each once, in steno order.
5. A check warns me if my proposal would change anything that I can write today, even one space or
   capital in a neighboring word. It always shows me the entry that saving it would overwrite.
6. However my dictionaries were given, a good edit to a file takes effect, and a bad one changes
   nothing. A broken file never replaces a working one, and is never half loaded.
7. What I'm offered is safe beside my other strokes, unless a longer entry matches across them. An
   `instead` reads just as the captured strokes did, whatever I write on either side. An outline for
   a phrase never disturbs the plain words around it: it may only join the first if the phrase
   begins with punctuation, and change the second's case if it ends with some.

## Other rules
- Length beats priority: a two-stroke base entry beats a one-stroke case entry.
- A word sequence is familiar if it can be written today with the active dictionaries.
- The number bar counts as a key when outlines are put in order.
- In a stroke with no vowel or hyphen, the asterisk divides the hands. With no asterisk either, it
  has to be left-hand keys in steno order (`ST`), or have no S, T, P or R (`FG` is `-FG`).
- A key on the wrong side (`TAK`), between vowels (`AKE`), repeated or in lower case is refused.
- In any stroke, a digit is its key with the number bar, so `1K` is `#SK`.
- Text is compared byte for byte, so capitals and extra spaces count.
- A command is the text between a `{` and the next `}`, with no `{` inside. A backslash escapes
  nothing. Only spaces are dropped around plain text, and not tabs or line breaks.
- `~|` with nothing after it is ordinary text, so `{^~|^}` prints `~|`.
- An entry with empty text is a part, so it takes a space and uses up a waiting capital. Spaces
  between commands aren't, so `{^} {-|}` is made only of commands.
- A bare command isn't offered just to keep two entries apart. If `KAT/HROG` is "catalog", `{>}`
  between them isn't offered for "cat log". The same goes for number strokes.
- A bare command is needed in an `instead` if any neighbor could show the difference, so `{>}` and
  then "a" can stand for `{>}a`.
- A waiting `{>}` counts as changing the next word's case, as `{-|}` does.
- Two spellings of one outline in a file have to have the same text, and one spelling can't appear
  twice, or the file is bad. The message names the file, and the entry or else the line.
- A file has to be in UTF-8, and half of an escaped character (`\ud842` alone) makes it bad.
- Each dictionary is one file. A flag that's given twice ends the server with exit code 2.
- A bad or missing file at startup ends the server with exit code 2. Later it's logged, and all
  three dictionaries stay as they were until it's mended. SIGHUP reloads at once.
- A port that's in use ends the server with exit code 1.
- A path that's a pipe or a device at startup is never read again, even if a file takes its place.
  A file that later becomes one is a bad file.
- A capture is the shortest sequence that shows the clash, and never has an untranslated stroke
  before the change.
- An entry that a proposal would cut in two is a capture even if its words come out the same, since
  its leftover strokes can join the next word. If the strokes would still read as they did, they can
  be their own `instead`.
- Apart from the captures that README.md puts last, those with the fewest strokes come first, then
  those with a case or personal entry, then those with the fewest keys. A number stroke is no such
  entry.
- `normalize` and `translate` never wait for a search (`write` or `check`). Eight searches can be
  under way, and 256 more can wait. Any beyond those get no reply.
- A datagram that doesn't begin as a JSON object, or that has an `ok` member, gets no reply.
