// Loads the active dictionaries from their files, and again whenever those change.
import io
import serving
import settings
import system
import ./dictionary { Layer }
import ./stack { Stack }

pub data Source { layer: Layer, path: Path }

// A pipe or a device can only be read once. A path that can't be examined is left for `load` to
// report.
pub fn Source.is_piped(self) -> Bool {
  stat = io.stat(@path) catch _ { none }
  stat is some(found) and found.kind != :file
}

// A request takes the stack once, so a reload never changes the dictionaries partway through it.
pub shared port Active = Loaded { current, replace }

pub data Loaded { stack: Stack }

fn Loaded.current(self) -> Stack { @stack }

fn Loaded.replace(edit self, take stack: Stack) { @stack = stack }

// Returns the dictionaries of `kept`, with one more for each source.
pub fn load(sources: [Source], kept: Stack = Stack()) -> Stack {
  // No file is skipped, so one that's bad or missing fails the whole load.
  claim if succeeds { io.read never failed and dictionary.parse never failed }
  claim if succeeds {
    result.dictionaries.size == kept.dictionaries.size + sources.size and every source in sources {
      result.dictionaries.any(loaded => loaded.layer == source.layer)
    }
  }

  claim if succeeds {
    every dictionary in kept.dictionaries { result.dictionaries.has(dictionary) }
  }

  var stack = kept
  for source in sources {
    contents = io.read(source.path)

    // A large file takes a while, and during a reload requests are still waiting for answers.
    loaded = serving.yielding(() => dictionary.parse(source.layer, contents)) catch e {
      fail settings.invalid(
        "dictionary",
        "{source.path.display()}: {system.unquoted_line(e.reason)}",
      )
    }

    stack.add(loaded)
  }

  stack
}

// Runs until it's canceled. If any file is bad, that's logged and the old dictionaries stay active.
// The piped ones stay as they are, and aren't among the sources.
pub fn follow_changes(sources: [Source], piped: Stack) {
  paths = sources.map(source => source.path)
  settings.on_reload(paths, 1s, _ => load(sources, piped), stack => Active.replace(stack))
}
