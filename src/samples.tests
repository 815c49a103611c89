// Builds the values that several modules' tests need.
import ./lookalikes { Changes, Table }
import ./names { Name }
import ./slips { Change, Lookalike, Slip }

pub fn table_of(text: Str) -> Table {
  var built = Table()
  for line in text.lines() { built.add_line(line) }
  built
}

pub fn name_of(text: Str) -> Name { names.parse(text) else panic("the text is a name") }

pub fn every_letter() -> List<Char> {
  List.filled_by(0x11_0000, code => Char.of(u32(code))).filter_map(letter => letter)
}

pub fn replacing(from: Str, to: Str) -> Change {
  :replace(Lookalike { from: from.char_list(), to: to.char_list() })
}

pub fn slip_of(changes: Changes, at: u8, change: Change) -> Slip {
  Slip { at, change: u32(changes.all.find(change) else panic("the table allows it")) }
}
