// From steps to text: where the spaces and the capitals go.
import ./commands { Casing, PartKind, Step }

// What the next part gets in front of it: nothing, a space unless it's glued, or a space.
pub type Gap = tight | glue | space

// All that the text so far can do to the text that follows.
pub data Flow { gap: Gap, casing: Casing }

// Reading starts in mid-sentence, and nothing needs a space after it yet.
pub const at_start = Flow { gap: :tight, casing: :unchanged }
pub const after_word = Flow { gap: :space, casing: :unchanged }

pub spec fn cased(casing: Casing, text: [u8]) -> [u8] {
  first = text.first() else return []
  if casing == :upper and 'a' <= first <= 'z' { return [u8(first - 32)] + text[1..] }
  if casing == :lower and 'A' <= first <= 'Z' { return [u8(first + 32)] + text[1..] }
  text
}

pub spec fn step_text(flow: Flow, step: Step) -> [u8] {
  :part(kind, text) = step else return []
  shown = if kind is :carrying | :steno { text.bytes } else { cased(flow.casing, text) }
  if flow.gap == :tight or (flow.gap == :glue and kind == :glued) { shown } else { [' '] + shown }
}

pub spec fn step_flow(flow: Flow, step: Step) -> Flow {
  match step {
    :join => Flow { ..flow, gap: :tight }
    :recase(casing) => Flow { ..flow, casing }
    :part(:plain | :steno, _) => Flow { gap: :space, casing: :unchanged }
    :part(:glued, _) => Flow { gap: :glue, casing: :unchanged }
    :part(:carrying, _) => Flow { ..flow, gap: :space }
  }
}

// What the steps add to a text that has left this flow.
pub spec fn printed(flow: Flow, steps: [Step]) -> [u8] {
  first = steps.first() else return []
  step_text(flow, first) + printed(step_flow(flow, first), steps[1..])
}

pub spec fn flow_after(flow: Flow, steps: [Step]) -> Flow {
  first = steps.first() else return flow
  flow_after(step_flow(flow, first), steps[1..])
}

fn add_cased(edit out: Text, casing: Casing, text: Str) {
  claim out.bytes == (old out).bytes + cased(casing, text)

  if casing != :unchanged and text.get(0) is some(first) and first.is_letter() {
    out.push(if casing == :upper { first.upper_ascii() } else { first.lower_ascii() })
    out.add(text[1..])
  } else {
    out.add(text)
  }
}

fn Flow.print_part(edit self, edit out: Text, kind: PartKind, text: Str) {
  if @gap == :space or (@gap == :glue and kind != :glued) { out.push(' ') }
  add_cased(edit out, if kind is :plain | :glued { @casing } else { :unchanged }, text)
  @gap = if kind == :glued { :glue } else { :space }
  if kind != :carrying { @casing = :unchanged }
}

pub data Formatted { text: Text, flow: Flow }

pub fn format(start: Flow, steps: [Step]) -> Formatted {
  claim result.text.bytes == printed(start, steps) and result.flow == flow_after(start, steps)

  var text = "", flow = start
  for at, step in steps {
    invariant text.bytes + printed(flow, steps[at..]) == printed(start, steps)
    invariant flow_after(flow, steps[at..]) == flow_after(start, steps)

    match step {
      :join => flow.gap = :tight
      :recase(casing) => flow.casing = casing
      :part(kind, part) => flow.print_part(edit text, kind, part)
    }
  }

  Formatted { text, flow }
}

// Whether one can stand for the other, alone or between any entries, without changing the text.
pub spec fn are_alike(ours: [Step], theirs: [Step]) -> Bool {
  opaque

  claim if ours == theirs { result }

  every flow: Flow {
    printed(flow, ours) == printed(flow, theirs)
      and flow_after(flow, ours) == flow_after(flow, theirs)
  }
}

pub fn format_alike(ours: [Step], theirs: [Step]) -> Bool {
  claim result == are_alike(ours, theirs)

  Gap.all.all(gap => Casing.all.all(casing => {
    format(Flow { gap, casing }, ours) == format(Flow { gap, casing }, theirs)
  }))
}

pub proof fn formats_in_turn(flow: Flow, first: [Step], second: [Step]) {
  decreases first.size

  claim printed(flow, first + second)
    == printed(flow, first) + printed(flow_after(flow, first), second)
  claim flow_after(flow, first + second) == flow_after(flow_after(flow, first), second)

  if first.first() is some(step) { formats_in_turn(step_flow(flow, step), first[1..], second) }
}

pub proof fn alike_in_turn(ours: [Step], theirs: [Step], our_rest: [Step], their_rest: [Step]) {
  claim if are_alike(ours, theirs) and are_alike(our_rest, their_rest) {
    are_alike(ours + our_rest, theirs + their_rest)
  }

  prove every flow: Flow {
    if are_alike(ours, theirs) and are_alike(our_rest, their_rest) {
      printed(flow, ours + our_rest) == printed(flow, theirs + their_rest)
        and flow_after(flow, ours + our_rest) == flow_after(flow, theirs + their_rest)
    }
  } by {
    formats_in_turn(flow, ours, our_rest)
    formats_in_turn(flow, theirs, their_rest)
  }
}

// Swapping steps for ones that are alike changes no text, whatever is written on either side.
pub proof fn alike_between(left: [Step], ours: [Step], theirs: [Step], right: [Step]) {
  require are_alike(ours, theirs)

  claim printed(at_start, left + ours + right) == printed(at_start, left + theirs + right)

  // They stay alike with the left side added, and then with the right.
  alike_in_turn(left, left, ours, theirs)
  alike_in_turn(left + ours, left + theirs, right, right)
}
