# Steno Outline Lookup

A local UDP server for a stenographer's tools. It says what an outline means, how to write a
phrase, and which word sequences a new entry would swallow.

    stet build
    tmp/main --port 7460 --base sample/base.json --personal sample/personal.json --case sample/case.json

It listens on 127.0.0.1 only. `--personal` and `--case` are optional. Case overrides personal, and
personal overrides base. A dictionary is a JSON object from outlines to texts, as in Plover, but
formatting commands such as `{^ing}` are plain text here. A saved edit takes effect in a few
seconds. The server never writes to the files.

## Requests
A request is one JSON object in one datagram, and so is its reply. An optional integer `id` comes
back in the reply. Replies may arrive out of order, and if one is lost it's safe to ask again.
From bash:

    exec 3<>/dev/udp/127.0.0.1/7460
    echo '{"op":"write","text":"the cat"}' >&3; dd bs=65536 count=1 <&3 2>/dev/null

**normalize** puts the keys in steno order, as every request does.

    > {"id":1,"op":"normalize","outline":"RHOG/KAT*/2"}
    < {"id":1,"ok":true,"outline":"HROG/KA*T/#T"}

**translate** reads from the left by longest match. A stroke with no entry stays as steno, its
piece has no `dictionary`, and `complete` is false.

    > {"op":"translate","outline":"-T/KA*T"}
    < {"ok":true,"outline":"-T/KA*T","text":"the cat","complete":true,"pieces":[{"outline":"-T","text":"the","dictionary":"base"},{"outline":"KA*T","text":"cat","dictionary":"personal"}]}

**write** lists outlines for exactly this text, with the fewest strokes first, and then the fewest
keys. The list is empty if there are none. Here the case dictionary hides `TKO`.

    > {"op":"write","text":"do it"}
    < {"ok":true,"outlines":["TKAO/T"]}

**check** tries an entry in a `dictionary`, which is `personal` unless you say `case` or `base`.
Each capture has the strokes, what they mean `before` and `after`, and what she could write
`instead`, if anything. If the outline is taken, `replaces` or `hidden_by` gives that entry.

    > {"op":"check","outline":"KAT/HROG","text":"catalog"}
    < {"ok":true,"outline":"KAT/HROG","capture_count":2,"captures":[{"outline":"KAT/HROG","before":"cat log","after":"catalog","instead":"KA*T/HROG"},{"outline":"KAT/HROG/EUBG","before":"cat logic","after":"catalog ick","instead":"KA*T/HROG/EUBG"}]}
    > {"op":"check","outline":"TKO","text":"dough"}
    < {"ok":true,"outline":"TKO","capture_count":0,"captures":[],"hidden_by":{"text":"Ms. Doe","dictionary":"case"}}

`write` and `check` list up to 10 results, or up to `limit`, which is 1 to 500.

## Strokes
The keys are `#STKPWHRAO*EUFRPBLGTSDZ`, and `/` separates strokes. Left-hand keys go before the
vowels or a hyphen, and right-hand keys after, in any order on each side. A stroke that could mean
either hand is refused: `TS` may be `ST` or `T-S`.

## Errors
    > {"op":"translate","outline":"TS"}
    < {"ok":false,"error":"bad_stroke","message":"can't read the stroke 'TS': an S, T, P or R could be on either hand, so write LEFT-RIGHT"}

| `error` | When |
|-|-|
| `bad_request` | The JSON or a field is wrong, or a phrase has over 200 words |
| `bad_stroke` | An outline can't be read |
| `too_large` | The reply would be over 65,507 bytes |
| `too_costly` | The search needs over 2 seconds or 256 MiB |
| `internal` | The server has a bug |

## What's proved, and what's tested
Proved, for any dictionaries:
- Every outline suggested for a phrase translates back to exactly that phrase (src/suggest.stet).
- An outline means what the highest dictionary that has it says, so no translation or suggestion
  rests on a hidden entry (src/stack.stet).
- A complete translation is the texts of the longest matches, from the left. No translation loses,
  repeats or moves a stroke (src/translate.stet).
- A stroke gets a left-hand key only if that's written before every vowel and hyphen, and a
  right-hand key only if it's written after them (src/stroke.stet). Which hand is meant in a stroke
  with neither, and that no written key is dropped, are only tested.
- A proposal is called hidden exactly when a higher dictionary has its outline (src/check.stet).

Only tested:
- Each of the 8,388,607 possible strokes reads back from the way the server spells it.
- `write` finds the easiest outlines that exist, and `check` misses nothing that an entry would
  change. Both are compared with a plain model on random dictionaries (src/model.tests).
- Loading and reloading the files, the JSON requests and replies, and the limits. test/run.stet
  runs the built server with 250,000 entries.
