# Steno Outline Lookup

A local UDP server for a stenographer's tools. It says what an outline means, how to write a
phrase, and which word sequences a new entry would swallow.

    stet build
    tmp/main --port 7460 --base sample/base.json --personal sample/personal.json --case sample/case.json

It listens on 127.0.0.1 only. `--personal` and `--case` are optional. Case overrides personal, and
personal overrides base. A dictionary is a JSON object from outlines to texts, as in Plover. A saved
edit takes effect in a few seconds. The server never writes to the files. A dictionary that comes
from a pipe, such as `<(zcat base.json.gz)`, keeps what it gave at startup, and the others reload as
usual.

An edit that keeps a file's size and modification time is only loaded by SIGHUP. A file that keeps
changing holds up edits to the others until it stops.

## Requests
A request is one JSON object in one datagram, and so is its reply. An optional integer `id` comes
back in the reply. Replies may arrive out of order, and if one is lost it's safe to ask again.
From bash:

    exec 3<>/dev/udp/127.0.0.1/7460
    echo '{"op":"write","text":"the cat"}' >&3; dd bs=65536 count=1 <&3 2>/dev/null

**normalize** puts the keys in steno order, as every request does.

    > {"id":1,"op":"normalize","outline":"RHOG/KAT*/2"}
    < {"id":1,"ok":true,"outline":"HROG/KA*T/#T"}

**translate** reads from the left by longest match. `text` is formatted, and `pieces` show entries
as they're written. A stroke with no entry stays as steno, unless it's a number stroke (see
Numbers). Its piece then has no `dictionary`, and `complete` is false.

    > {"op":"translate","outline":"-T/KA*T"}
    < {"ok":true,"outline":"-T/KA*T","text":"the cat","complete":true,"pieces":[{"outline":"-T","text":"the","dictionary":"base"},{"outline":"KA*T","text":"cat","dictionary":"personal"}]}

**write** lists outlines for exactly this text, with the fewest strokes first, and then the fewest
keys. The list is empty if there are none. Here the case dictionary hides `TKO`.

    > {"op":"write","text":"do it"}
    < {"ok":true,"outlines":["TKAO/T"]}
    > {"op":"write","text":"the cats. Do it."}
    < {"ok":true,"outlines":["-T/KAT/-S/TP-PL/TKAO/T/TP-PL","-T/KA*T/-S/TP-PL/TKAO/T/TP-PL"]}

It finds every way through the formatting commands, with two restrictions:

- Between two plain words, an outline never joins the second. It may join the first only if the
  phrase begins with punctuation, and change the second's case only if it ends with some.
  Punctuation is the ASCII marks and `”` `’` `–` `—` `…`, so an opening `“` or `‘` never joins.
- An entry made only of `{^}`, `{^^}`, `{-|}` or `{>}` is used only where the remaining entries
  wouldn't do without it, and never straight after another. An entry with empty text is never joined
  to the part before.

So it doesn't find a prefix or a suffix of letters by itself, such as `ing` for `{^ing}`, or a text
that needs two bare commands in a row. And an outline for a phrase such as `-5` may join the word
before, as in `was-5`.

An outline that's offered, here or as an `instead`, may form a longer entry with a neighbor. `HROG`
is offered for "log" even if `KAT/HROG` is "catalog".

**check** tries an entry in a `dictionary`, which is `personal` unless you say `case` or `base`.
Each capture has the strokes, what they mean `before` and `after`, and what she could write
`instead`, if anything. If the outline is taken, `replaces` gives that entry, as it's written, or
`hidden_by` does if it's in a higher dictionary. A hidden proposal also has `replaces` if its own
dictionary has the outline. It has no captures, and isn't checked for what it would capture once
it's uncovered.

The proposed outline is itself a capture if the text would change, alone or between any entries that
there could be. So `before` and `after` may be equal, and such captures come last.

`instead` is the easiest outline that reads as the captured strokes did, alone and between any
entries or number strokes that there could be. It keeps to the second of `write`'s restrictions. If
there's no such outline it's left out, even if `write` would find the text. An entry "12" can't
stand for the number stroke `12`, which joins the digits beside it.

    > {"op":"check","outline":"KAT/HROG","text":"catalog"}
    < {"ok":true,"outline":"KAT/HROG","capture_count":2,"captures":[{"outline":"KAT/HROG","before":"cat log","after":"catalog","instead":"KA*T/HROG"},{"outline":"KAT/HROG/EUBG","before":"cat logic","after":"catalog ick","instead":"KA*T/HROG/EUBG"}]}
    > {"op":"check","outline":"TKO","text":"dough"}
    < {"ok":true,"outline":"TKO","capture_count":0,"captures":[],"hidden_by":{"text":"Ms. Doe","dictionary":"case"}}

`write` and `check` list up to 10 results, or up to `limit`, which is 1 to 500.

## Formatting commands
An entry with no command is one part, as it stands. In other entries, each run of plain text is a
part, without its outer spaces. Parts have one space between them, unless a command joins them.
Below, x is a part of one or more characters, with no brace or `^`.

| Command | What it does |
|-|-|
| `{^x}` `{x^}` `{^x^}` | Joins x to the part before, the part after, or both |
| `{^}` `{^^}` | Joins its neighbors |
| `{-\|}` `{>}` | Capitalizes or lowers the next part's first character. The later command wins |
| `{^~\|x}` `{~\|x^}` `{^~\|x^}` | Joins as above, leaves x's case alone, and passes a waiting command on |
| `{,}` `{:}` `{;}` | Joins the mark to the part before |
| `{.}` `{?}` `{!}` | Does the same, and capitalizes the next part |
| `{&x}` | Joins x to the part before, if that's also of this form |

The limits:

- Reading starts in mid-sentence, with no capital waiting.
- Spelling never changes: `make` with `{^ing}` is `makeing`.
- Only English letters change case, and an untranslated stroke never does. But any part uses the
  command up, apart from those with `~|`.
- Anything else, such as `{#Return}` or an unmatched brace, is plain text, and never makes a file
  bad.
- If the dictionaries can spell words letter by letter, finding `instead` takes longer. A `check`
  whose listed captures have some 3,000 words in all may then be `too_costly`.

## Numbers
A number stroke has the number bar, at least one key that carries a digit, and no other key. Where
no entry takes it, it gives its digits in steno order, which is `1234506789`. They're formatted as
the x of `{&x}`, so `19/9/8` is `1998`. Replies spell it with `#` and letters.

    > {"op":"translate","outline":"KAT/12"}
    < {"ok":true,"outline":"KAT/#ST","text":"cat 12","complete":true,"pieces":[{"outline":"KAT","text":"cat","dictionary":"base"},{"outline":"#ST","text":"12","dictionary":"number"}]}
    > {"op":"write","text":"the 1990s"}
    < {"ok":true,"outlines":["-T/#S-T/#-T/#O/-S","-T/#S/#-T/#-T/#O/-S"]}

- There is no reversing or doubling of digits. The one stroke `21` is `12`, so 21 is `2/1`, and 11
  is `1/1`. `12EU` and `1-D` aren't number strokes.
- `write` cuts digits in every way that steno order allows, and mixes them with entries. Number
  strokes always join each other, so `1 2` needs an entry, such as `{^ ^}`, and so does `3.5`.
- A number stroke that has an entry, in any dictionary, is only offered for that entry's text. If
  `2` is "two", `write` never gives the digit by that stroke.
- Digits follow the rule for hands (see Strokes), so the one stroke `60` is refused.
- `check` warns of captured numbers as it does of words. But a number stroke isn't an entry: it's
  never `replaces` or `hidden_by`, and `number` isn't a `dictionary` that a request can name.

## Strokes
The keys are `#STKPWHRAO*EUFRPBLGTSDZ`, and `/` separates strokes. Left-hand keys go before the
vowels or a hyphen, and right-hand keys after, in any order on each side. A stroke that could mean
either hand is refused: `TS` may be `ST` or `T-S`.

## Errors
    > {"op":"translate","outline":"TS"}
    < {"ok":false,"error":"bad_stroke","message":"can't read the stroke 'TS': an S, T, P or R could be on either hand, so write LEFT-RIGHT"}

| `error` | When |
|-|-|
| `bad_request` | The JSON or a field is wrong, or a phrase has over 200 words. A word is a run of characters other than spaces |
| `bad_stroke` | An outline can't be read |
| `too_large` | The reply would be over 65,507 bytes |
| `too_costly` | The search needs over 2 seconds or 256 MiB |
| `internal` | The server has a bug |

## What's proved, and what's tested
These rules are proved for any dictionaries, and for requests of any size, but a request may still
be refused as `too_costly` or `too_large`. A `check` that's refused has no warnings, which doesn't
mean that the entry is safe.

Every rule about an entry's text shares one gap: it's only tested that the formatting commands in
that text are recognized as the table above says (src/commands.stet).

- **Suggestions.** Every outline that `write` offers translates back to exactly that phrase. A
  capture's `instead` translates to its `before` with the proposed entry in place (src/suggest.stet,
  src/protocol.stet). It's only tested that every outline or `instead` is found, that the easiest
  come first, and that an entry such as `{^}` or `{-|}` is used only where it's needed.
- **Neighbors.** Between two plain words, an outline from `write` never joins the second. It joins
  the first only if the phrase begins with punctuation, and changes the second's case only if the
  phrase ends with some (src/goal.stet). An `instead` gives just the text that the captured strokes
  did, whatever is written on either side (src/protocol.stet). All of this assumes that no longer
  entry matches across the outline and a neighbor. Which characters are punctuation is only tested.
- **Priority.** An outline means what the highest dictionary that has it says, so no translation or
  suggestion rests on a hidden entry (src/stack.stet). A reply has `hidden_by` exactly when a higher
  dictionary has the proposed outline. If the proposal's own dictionary has it, `replaces` is that
  entry, hidden or not (src/check.stet, src/protocol.stet).
- **Hands.** A stroke is accepted exactly when it follows the rules in src/notation.stet, where no
  character can mean two keys. It then has just the keys that were written, each on the hand that
  those rules give, and the number bar if it has a digit. The server's spelling of any outline reads
  back as that outline (src/stroke.stet). The keyboard itself is only tested: each key's letter and
  hand, and which are vowels. So is the reason that's given for a refusal.
- **Translation.** Strokes are read from the left, by the longest entry that fits. A stroke that no
  entry takes is given as digits or left as steno, and none is lost, repeated or moved
  (src/translate.stet). Spaces and capitals follow the rules in src/format.stet, even if some
  strokes are left as steno. This is proved of the reply's `text` and `complete`. Its list of
  `pieces` is only tested.
- **Numbers.** A number stroke that no entry takes prints exactly the digits of its keys, each once,
  in steno order. Any other stroke is read by the entries alone, or left as steno (src/number.stet,
  src/translate.stet). The rules for suggestions, neighbors and warnings cover number strokes too.
- **Warnings.** Take any strokes that translate completely today. If a proposed entry would change
  their text, even by a space or a capital, or leave a stroke untranslated, then they contain one of
  its captures. A reply counts every capture, and lists the first `limit`. Each can be written
  today, and its `before` and `after` are its true translations (src/check.stet). Either the
  proposal cuts the capture's last entry in two, or it differs from the capture in text or
  formatting. It's only tested that some neighboring entry would show such a difference, that
  captures are listed once and in order, and that the entry that's checked is the one in the request.
- **Files.** A file that's accepted gives a dictionary with all of its entries and no others
  (src/dictionary.stet). If any file is refused or can't be read, the whole load fails
  (src/files.stet). It's only tested that an edit is noticed, that a good file is accepted and
  becomes active, that the old dictionaries stay after a failure, that a piped one stays and holds
  nothing up, and that the message names the entry.

Also only tested: the flags, the socket, ids, defaults, error replies, limits, and that lookups don't
wait for searches. The limits on time and memory are enforced at run time, where a panic in a search
becomes an `internal` error.

src/model.tests compares translations, suggestions, warnings and replies with a plain model, on
random dictionaries, src/format_model.tests does so with commands, and src/number_model.tests with
number strokes. src/stroke.tests reads all 8,388,607 strokes, and shuffled keys and digits.
test/run.stet runs the built server with 250,000 entries. It writes 200 words through prefixes,
suffixes and letters, and a number of 21,000 digits. test/reload.sh runs it with real pipes.
