# Steno Outline Lookup

A court stenographer writes by pressing several keys at once, and dictionaries turn those presses
into text. This program is a UDP server that runs on the stenographer's laptop. Other tools ask it
what some presses mean, how to write a phrase, and what a new dictionary entry would break.

This page uses these words:

- A **stroke** is one press of several keys, and is written as those keys' letters, such as `KAT`.
- An **outline** is one or more strokes with slashes between them, such as `KAT/HROG`.
- An **entry** gives an outline a text. In the sample, `KAT` is "cat" and `HROG` is "log".
- A **dictionary** is a file of entries. There are up to three: the case dictionary, for one court
  case, overrides the personal one, which overrides the base. An overridden entry is **hidden**.
- A **command** is a piece of an entry's text, in braces, that controls spaces or capitals. For
  example, `{^s}` joins an "s" to the word before. A **bare command** is an entry that's made only
  of `{^}`, `{^^}`, `{-|}` or `{>}`, and so prints nothing itself.
- A **capture** is a sequence of strokes that can be written today, and that a proposed entry would
  take over. Strokes are read by the longest entry that fits, so an entry `KAT/HROG` for "catalog"
  captures "cat log". A capture's **`instead`** is an outline that would still give the old text.

## Try it
Run these lines in bash, from this folder. They build the server, start it in the background with
the sample dictionaries, ask it three questions and stop it.

    stet build
    tmp/main --port 7460 --base sample/base.json --personal sample/personal.json --case sample/case.json &
    server=$!
    sleep 1
    exec 3<>/dev/udp/127.0.0.1/7460
    ask() { echo "$1" >&3; dd bs=65536 count=1 <&3 2>/dev/null; echo; }
    ask '{"op":"write","text":"the cat"}'
    ask '{"op":"translate","outline":"KAT"}'
    ask '{"op":"check","outline":"KAT/HROG","text":"catalog","limit":1}'
    kill $server

After the build's messages, they print this:

    listening on 127.0.0.1:7460
    {"ok":true,"outlines":["-T/KAT","-T/KA*T"]}
    {"ok":true,"outline":"KAT","text":"cat","complete":true,"pieces":[{"outline":"KAT","text":"cat","dictionary":"base"}]}
    {"ok":true,"outline":"KAT/HROG","capture_count":2,"captures":[{"outline":"KAT/HROG","before":"cat log","after":"catalog","instead":"KA*T/HROG"}]}

The last reply warns that the strokes for "cat log" would become "catalog", and that "cat log" could
then be written as `KA*T/HROG`.

## Running the server
The server listens on 127.0.0.1 only. `--port` and `--base` are required, and `--personal` and
`--case` are optional. A dictionary is a JSON object from outlines to texts, as in the steno program
Plover. The server never writes to the files.

A saved edit takes effect in a few seconds, with these limits:

- An edit that keeps a file's size and modification time is only loaded by SIGHUP.
- A file that keeps changing holds up edits to the others until it stops.
- A dictionary that comes from a pipe, such as `<(zcat base.json.gz)`, keeps what it gave at
  startup. The others reload as usual.

## Requests
A request is one JSON object in one datagram, and so is its reply. An optional integer `id` comes
back in the reply. Replies may arrive out of order, and if one is lost it's safe to ask again. The
examples below use the sample dictionaries, and show a request after `>` and its reply after `<`.

**normalize** puts the keys in steno order (see Strokes), as every request does.

    > {"id":1,"op":"normalize","outline":"RHOG/KAT*/2"}
    < {"id":1,"ok":true,"outline":"HROG/KA*T/#T"}

**translate** reads from the left by longest match. `text` is formatted, and `pieces` show entries
as they're written. A stroke with no entry stays as steno, unless it's a number stroke (see
Numbers). Its piece then has no `dictionary`, and `complete` is false.

    > {"op":"translate","outline":"-T/KA*T"}
    < {"ok":true,"outline":"-T/KA*T","text":"the cat","complete":true,"pieces":[{"outline":"-T","text":"the","dictionary":"base"},{"outline":"KA*T","text":"cat","dictionary":"personal"}]}

**write** lists outlines for exactly this text, with the fewest strokes first, and then the fewest
keys. The list is empty if there are none. Here the case dictionary hides `TKO`.

    > {"op":"write","text":"do it"}
    < {"ok":true,"outlines":["TKAO/T"]}
    > {"op":"write","text":"the cats. Do it."}
    < {"ok":true,"outlines":["-T/KAT/-S/TP-PL/TKAO/T/TP-PL","-T/KA*T/-S/TP-PL/TKAO/T/TP-PL"]}

It finds every way through the formatting commands (see below), with two restrictions:

- Between two plain words, an outline never joins the second. It may join the first only if the
  phrase begins with punctuation, and change the second's case only if it ends with some.
  Punctuation is the ASCII marks and `”` `’` `–` `—` `…`, so an opening `“` or `‘` never joins.
- A bare command is used only where the remaining entries wouldn't do without it, and never
  straight after another. An entry with empty text is never joined to the text before it.

So it doesn't find a prefix or a suffix of letters by itself, such as `ing` for `{^ing}`, or a text
that needs two bare commands in a row. And an outline for a phrase such as `-5` may join the word
before, as in `was-5`.

An outline that's offered, here or as an `instead`, may form a longer entry with a neighbor. `HROG`
is offered for "log" even if `KAT/HROG` is "catalog".

**check** tries a proposed entry in a `dictionary`, which is `personal` unless you say `case` or
`base`, and saves nothing. Each capture has the strokes, what they mean `before` and `after`, and
what could be written `instead`, if anything. If the outline is taken, `replaces` gives that entry,
as it's written, or `hidden_by` does if it's in a higher dictionary. A hidden proposal also has
`replaces` if its own dictionary has the outline. It has no captures, and isn't checked for what it
would capture once it's uncovered.

The proposed outline is itself a capture if the text would change, alone or between any entries that
there could be. So `before` and `after` may be equal, and such captures come last.

`instead` is the easiest outline that reads as the captured strokes did, alone and between any
entries or number strokes that there could be. It keeps to the second of `write`'s restrictions. If
there's no such outline it's left out, even if `write` would find the text. An entry "12" can't
stand for the number stroke `12`, which joins the digits beside it.

    > {"op":"check","outline":"KAT/HROG","text":"catalog"}
    < {"ok":true,"outline":"KAT/HROG","capture_count":2,"captures":[{"outline":"KAT/HROG","before":"cat log","after":"catalog","instead":"KA*T/HROG"},{"outline":"KAT/HROG/EUBG","before":"cat logic","after":"catalog ick","instead":"KA*T/HROG/EUBG"}]}
    > {"op":"check","outline":"TKO","text":"dough"}
    < {"ok":true,"outline":"TKO","capture_count":0,"captures":[],"hidden_by":{"text":"Ms. Doe","dictionary":"case"}}

`write` and `check` list up to 10 results, or up to `limit`, which is 1 to 500.

## Formatting commands
Text is put together from parts, which have one space between them unless a command joins them. An
entry with no command is one part, as it stands. In other entries, each run of plain text is a part,
without its outer spaces. Below, x is a part of one or more characters, with no brace or `^`.

| Command | What it does |
|-|-|
| `{^x}` `{x^}` `{^x^}` | Joins x to the part before, the part after, or both |
| `{^}` `{^^}` | Joins its neighbors |
| `{-\|}` `{>}` | Capitalizes or lowers the next part's first character. The later command wins |
| `{^~\|x}` `{~\|x^}` `{^~\|x^}` | Joins as above, leaves x's case alone, and passes a waiting command on |
| `{,}` `{:}` `{;}` | Joins the mark to the part before |
| `{.}` `{?}` `{!}` | Does the same, and capitalizes the next part |
| `{&x}` | Joins x to the part before, if that's also of this form |

Formatting has these limits:

- Reading starts in mid-sentence, with no capital waiting.
- Spelling never changes: `make` with `{^ing}` is `makeing`.
- Only English letters change case, and an untranslated stroke never does. But any part uses the
  command up, apart from those with `~|`.
- Anything else, such as `{#Return}` or an unmatched brace, is plain text, and never makes a file
  bad.
- If the dictionaries can spell words letter by letter, finding `instead` takes longer. A `check`
  whose listed captures have some 3,000 words in all may then be `too_costly`.

## Numbers
A number stroke has the number bar (`#`), at least one key that carries a digit, and no other key.
Where no entry takes it, it gives its digits in steno order, which is `1234506789`. They're
formatted as the x of `{&x}`, so `19/9/8` is `1998`. Replies spell it with `#` and letters.

    > {"op":"translate","outline":"KAT/12"}
    < {"ok":true,"outline":"KAT/#ST","text":"cat 12","complete":true,"pieces":[{"outline":"KAT","text":"cat","dictionary":"base"},{"outline":"#ST","text":"12","dictionary":"number"}]}
    > {"op":"write","text":"the 1990s"}
    < {"ok":true,"outlines":["-T/#S-T/#-T/#O/-S","-T/#S/#-T/#-T/#O/-S"]}

- There is no reversing or doubling of digits. The one stroke `21` is `12`, so 21 is `2/1`, and 11
  is `1/1`. `12EU` and `1-D` aren't number strokes.
- `write` cuts digits in every way that steno order allows, and mixes them with entries. Number
  strokes always join each other, so `1 2` needs an entry, such as `{^ ^}`, and so does `3.5`.
- A number stroke that has an entry, in any dictionary, is only offered for that entry's text. If
  `2` is "two", `write` never gives the digit by that stroke.
- Digits follow the rule for hands (see Strokes), so the one stroke `60` is refused.
- `check` warns of captured numbers as it does of words. But a number stroke isn't an entry: it's
  never `replaces` or `hidden_by`, and `number` isn't a `dictionary` that a request can name.

## Strokes
The keys, in steno order, are `#STKPWHRAO*EUFRPBLGTSDZ`, and `/` separates strokes. Left-hand keys
go before the vowels or a hyphen, and right-hand keys after, in any order on each side. A stroke
that could mean either hand is refused: `TS` may be `ST` or `T-S`.

## Errors
A request that's refused gets a reply with an `error` and a `message`.

    > {"op":"translate","outline":"TS"}
    < {"ok":false,"error":"bad_stroke","message":"can't read the stroke 'TS': an S, T, P or R could be on either hand, so write LEFT-RIGHT"}

| `error` | When |
|-|-|
| `bad_request` | The JSON or a field is wrong, or a phrase has over 200 words. A word is a run of characters other than spaces |
| `bad_stroke` | An outline can't be read |
| `too_large` | The reply would be over 65,507 bytes |
| `too_costly` | The search needs over 2 seconds or 256 MiB |
| `internal` | The server has a bug |

## What's proved
`stet prove` proves these rules for any dictionaries, and for requests of any size. A request may
still be refused as `too_costly` or `too_large`. A `check` that's refused has no warnings, which
doesn't mean that the entry is safe. The next section lists what the proofs leave out.

- **Suggestions.** Every outline that `write` offers translates back to exactly that phrase
  (src/write.stet). A capture's `instead` translates to its `before` with the proposed entry in
  place (src/instead.stet).
- **Neighbors.** Between two plain words, an outline from `write` never joins the second. It joins
  the first only if the phrase begins with punctuation, and changes the second's case only if the
  phrase ends with some (src/write.stet). An `instead` gives just the text that the captured strokes
  did, whatever is written on either side (src/instead.stet). All of this assumes that no longer
  entry matches across the outline and a neighbor.
- **Priority.** An outline means what the highest dictionary that has it says, so no translation or
  suggestion rests on a hidden entry (src/stack.stet). A reply has `hidden_by` exactly when a higher
  dictionary has the proposed outline. If the proposal's own dictionary has it, `replaces` is that
  entry, hidden or not (src/check.stet, src/protocol.stet).
- **Hands.** A stroke is accepted exactly when it follows the rules in src/notation.stet, where no
  character can mean two keys. It then has just the keys that were written, each on the hand that
  those rules give, and the number bar if it has a digit. The server's spelling of any outline reads
  back as that outline (src/stroke.stet).
- **Translation.** Strokes are read from the left, by the longest entry that fits. A stroke that no
  entry takes is given as digits or left as steno, and none is lost, repeated or moved
  (src/translate.stet). Spaces and capitals follow the rules in src/format.stet, even if some
  strokes are left as steno. This is proved of the reply's `text` and `complete`.
- **Numbers.** A number stroke that no entry takes prints exactly the digits of its keys, each once,
  in steno order. Any other stroke is read by the entries alone, or left as steno (src/number.stet,
  src/translate.stet). The rules for suggestions, neighbors and warnings cover number strokes too.
- **Warnings.** Take any strokes that translate completely today. If a proposed entry would change
  their text, even by a space or a capital, or leave a stroke untranslated, then they contain one of
  its captures. A reply counts every capture, and lists the first `limit`. Each can be written
  today, and its `before` and `after` are its true translations (src/check.stet). Either the
  proposal cuts the capture's last entry in two, or it differs from the capture in text or
  formatting.
- **Files.** A file that's accepted gives a dictionary with all of its entries and no others
  (src/dictionary.stet). If any file is refused or can't be read, the whole load fails
  (src/files.stet).

## What's only tested
Nothing in this list is proved.

- **Commands.** The commands in an entry's text are recognized as the table above says
  (src/commands.stet). Every proved rule about an entry's text relies on this.
- **Suggestions.** Every outline or `instead` is found, the easiest come first, and a bare command
  is used only where it's needed.
- **Neighbors.** The characters that count as punctuation are the ones listed above.
- **Hands.** Each key has the right letter and hand, the right keys are vowels, and a stroke that's
  refused gets the right reason.
- **Translation.** A reply's list of `pieces` is right.
- **Warnings.** If a capture differs from the proposal in formatting, some neighboring entry would
  show it. Captures are listed once and in order. The entry that's checked is the one in the
  request.
- **Files.** An edit is noticed, and a good file is accepted and becomes active. The old
  dictionaries stay after a failure, and the message names the entry. A piped dictionary stays, and
  holds nothing up.
- **The server.** The flags, the socket, ids, defaults, error replies and limits work as described,
  and lookups don't wait for searches. The limits on time and memory are enforced at run time, where
  a panic in a search becomes an `internal` error.

`stet test --scripts` runs all of the tests. Most are beside the module that they test, and these
are the larger ones:

- src/plain_model.tests compares translations, suggestions, warnings and replies with a slow, plain
  model, on random dictionaries. src/format_model.tests does so with commands, and
  src/number_model.tests with number strokes. The models that they share are in src/models/.
- src/stroke.tests reads all 8,388,607 strokes, and shuffled keys and digits.
- test/run.stet runs the built server with 250,000 entries. It writes 200 words through prefixes,
  suffixes and letters, and a number of 21,000 digits.
- test/reload.sh runs the built server with real pipes and modification times.

## The modules
These are in src/, in a good order for reading. Their longer proofs are in src/proofs/.

| Module | What it does |
|-|-|
| stroke, notation | Describes the keyboard, and reads and spells strokes. `notation` has the rules for that |
| number | Gives a number stroke's digits |
| commands, format | Turns an entry's text into steps, and steps into text with spaces and capitals |
| dictionary, stack | Holds one dictionary, and searches all three by priority and longest match |
| translate | Turns strokes into text |
| check | Finds a proposed entry's captures |
| place, goal | Follows entries through a phrase, and says what a search needs to know of its goal |
| write, punctuation | Finds the outlines for a phrase, and says what they may do to its neighbors |
| progress | Applies the rule for bare commands and empty entries |
| suggest, ways | Searches for the outlines that meet a goal, and keeps the easiest |
| instead | Finds a capture's `instead`, by the same search with another goal |
| protocol | Reads requests and writes replies, as JSON |
| files | Loads the dictionaries, and reloads them when they change |
| server, main | Answers datagrams within the limits, and reads the flags and starts the server |
