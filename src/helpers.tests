import ./dictionary
import ./stack { Stack }

// Builds a stack from the contents of three dictionary files.
pub fn stack_of(base: Str, personal: Str = `{}`, case: Str = `{}`) -> Stack {
  var stack = Stack()
  stack.add(dictionary.parse(:personal, personal))
  stack.add(dictionary.parse(:base, base))
  stack.add(dictionary.parse(:case, case))
  stack
}

// A base dictionary with each kind of formatting command.
pub const with_commands = `{"KWRE":"yes","SEUR":"sir","-T":"the","WAUBG":"walk","TPHO":"no",`
  + `"EUPB":"in","KW-BG":"{,}","TP-PL":"{.}","P-P":"{^.^}","-G":"{^ing}","*G":"{^ing}",`
  + `"EUPBG":"ing","TPH":"{in^}","RE":"{re^}","KPA":"{-|}","TK-LS":"{^}","PHR":"Mr.{-|}",`
  + `"KW-GS":"{~|\"^}","KR-GS":"{^~|\"}","A*":"{>}{&a}","PW*":"{>}{&b}","R-R":"{#Return}"}`

// A base dictionary with the words that go around numbers.
pub const with_exhibits = `{"KPEUBT":"exhibit","AT":"at","-T":"the","TWEFL":"12","TP-PL":"{.}",`
  + `"*T":"{^th}","A*":"{&A}","KHR-PB":"{^:^}","TKHRAR":"{$^}"}`
