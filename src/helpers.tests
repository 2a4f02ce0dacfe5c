import ./dictionary
import ./stack { Stack }

// Builds a stack from the contents of three dictionary files.
pub fn stack_of(base: Str, personal: Str = `{}`, case: Str = `{}`) -> Stack {
  var stack = Stack()
  stack.add(dictionary.parse(:personal, personal))
  stack.add(dictionary.parse(:base, base))
  stack.add(dictionary.parse(:case, case))
  stack
}
