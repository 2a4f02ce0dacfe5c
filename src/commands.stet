// Plover's formatting commands, which an entry's text has in braces.

// What a waiting command does to the first character of the next part.
pub type Casing = unchanged | upper | lower

pub type PartKind =
  | plain
  | glued     // It joins the part before, if that's glued too.
  | carrying  // It keeps its own case, and passes a waiting command on.
  | steno     // It's an untranslated stroke, which keeps its case but uses the command up.

// Every command comes down to these. `{.}` is a join, a part and a change of case.
pub type Step = join | recase(Casing) | part(PartKind, Text)

// Returns the steps for what's between a pair of braces, or none if that isn't a command.
fn parse_command(inside: Str) -> List<Step>? {
  match inside {
    "^" | "^^" => [:join]
    "-|" => [:recase(:upper)]
    ">" => [:recase(:lower)]
    "," | ":" | ";" => [:join, :part(:plain, inside)]
    "." | "?" | "!" => [:join, :part(:plain, inside), :recase(:upper)]
    else => if inside.has('^') { parse_affix(inside) } else { parse_glue(inside) }
  }
}

fn parse_affix(inside: Str) -> List<Step>? {
  text = inside.trim_prefix("^").trim_suffix("^")
  if text.has('^') { return none }

  var steps = List<Step>()
  if inside.starts_with("^") { steps.push(:join) }
  if text.strip_prefix("~|") is some(carried) and not carried.is_empty() {
    steps.push(:part(:carrying, carried))
  } else {
    steps.push(:part(:plain, text))
  }

  if inside.ends_with("^") { steps.push(:join) }
  steps
}

fn parse_glue(inside: Str) -> List<Step>? {
  text = try inside.strip_prefix("&")
  if text.is_empty() { none } else { [:part(:glued, text)] }
}

fn add_plain_run(edit steps: List<Step>, run: Str) {
  text = run.trim_chars(" ")
  if not text.is_empty() { steps.push(:part(:plain, text)) }
}

// Returns the steps of an entry's text. Whatever isn't a command is plain text.
pub fn steps_of(text: Str) -> List<Step> {
  // No text can make a file bad.
  claim never panics

  var steps = List<Step>(), run_start = 0, open_brace: Int? = none
  for at, byte in text.bytes {
    invariant 0 <= run_start <= at and (run_start == 0 or text[run_start - 1] == '}')
    invariant if open_brace is some(open) { run_start <= open < at and text[open] == '{' }

    if byte == '{' { open_brace = at }
    if byte != '}' { continue }
    start = open_brace.take() else continue
    command = parse_command(text[start + 1..at]) else continue
    add_plain_run(edit steps, text[run_start..start])
    steps.append(command)
    run_start = at + 1
  }

  if steps.is_empty() { return [:part(:plain, text)] }
  add_plain_run(edit steps, text[run_start..])
  steps
}
