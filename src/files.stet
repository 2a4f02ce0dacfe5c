// Loads the active dictionaries from their files, and again whenever those change.
import io
import serving
import settings
import system
import ./dictionary { Layer }
import ./stack { Stack }

pub data DictionaryFile { layer: Layer, path: Path }

// A request takes the stack once, so a reload never changes the dictionaries partway through it.
pub shared port Active = Loaded { current, replace }

pub data Loaded { stack: Stack }

fn Loaded.current(self) -> Stack { @stack }

fn Loaded.replace(edit self, take stack: Stack) { @stack = stack }

// A pipe or a device can only be read once, so a reload starts from what those gave at startup, and
// reads the other files again.
pub type Reloader { piped: Stack, watched: List<DictionaryFile> }

// Returns all of the dictionaries, and what can reload them.
pub fn load_at_startup(files: [DictionaryFile]) -> (Stack, Reloader) {
  claim if succeeds { add_files never failed }
  claim if succeeds {
    every file in files {
      result.0.dictionaries.any(loaded => loaded.layer == file.layer)
    }
  }

  var pipes = List<DictionaryFile>(), watched = List<DictionaryFile>()
  for at, file in files {
    invariant every done in files[..at] { pipes.has(done) or watched.has(done) }

    if file.is_piped() { pipes.push(file) } else { watched.push(file) }
  }

  reloader = Reloader { piped: add_files(Stack(), pipes), watched }
  (reloader.load(), reloader)
}

// A path that can't be examined is left for `add_files` to report.
fn DictionaryFile.is_piped(self) -> Bool {
  stat = io.stat(@path) catch _ { none }
  stat is some(found) and found.kind != :file
}

fn Reloader.load(self) -> Stack { add_files(@piped, @watched) }

// Runs until it's canceled. If any file is bad, that's logged and the old dictionaries stay active.
pub fn Reloader.follow_changes(self) {
  paths = @watched.map(file => file.path)
  settings.on_reload(paths, 1s, _ => @load(), stack => Active.replace(stack))
}

// Returns the dictionaries of `start`, with one more for each file.
fn add_files(start: Stack, files: [DictionaryFile]) -> Stack {
  // No file is skipped, so one that's bad or missing fails the whole load.
  claim if succeeds { io.read never failed and dictionary.parse never failed }
  claim if succeeds {
    result.dictionaries.size == start.dictionaries.size + files.size and every file in files {
      result.dictionaries.any(loaded => loaded.layer == file.layer)
    }
  }

  claim if succeeds {
    every dictionary in start.dictionaries { result.dictionaries.has(dictionary) }
  }

  var stack = start
  for file in files {
    contents = io.read(file.path)

    // A large file takes a while, and during a reload requests are still waiting for answers.
    loaded = serving.yielding(() => dictionary.parse(file.layer, contents)) catch e {
      fail settings.invalid("dictionary", "{file.path.display()}: {system.unquoted_line(e.reason)}")
    }

    stack.add(loaded)
  }

  stack
}
