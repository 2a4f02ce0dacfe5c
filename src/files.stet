// Loads the active dictionaries from their files.
import io
import settings
import system
import ./dictionary { Layer }
import ./stack { Stack }

pub data Source { layer: Layer, path: Path }

pub fn load(sources: [Source]) -> Stack {
  var stack = Stack()
  for source in sources {
    contents = io.read(source.path)
    loaded = dictionary.parse(source.layer, contents) catch e {
      fail settings.invalid(
        "dictionary",
        "{source.path.display()}: {system.unquoted_line(e.reason)}",
      )
    }

    stack.add(loaded)
  }

  stack
}
