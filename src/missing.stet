// The steps that a transaction was refused, and that haven't succeeded since.
import sorted { SortedMap }
import ./script { Line }

// The refusals are numbered, so that the earliest is quick to find however many are made up.
pub type MissingSteps {
  numbers: Map<Text, Int> = Map(),                // by wording
  lines: SortedMap<Int, Text> = SortedMap.new(),  // by number, as they were echoed
  next_number: Int = 0,
}

pub fn MissingSteps.new() -> MissingSteps {
  claim result.is_empty()

  MissingSteps {}
}

pub spec fn MissingSteps.has(self, wording: Text) -> Bool { @numbers.has(wording) }

pub spec fn MissingSteps.is_empty(self) -> Bool {
  every wording: Text { not @has(wording) }
}

// A step that's missing already keeps its place, and its first line.
pub fn MissingSteps.add(edit self, line: Line) {
  claim every wording: Text {
    @has(wording) == ((old self).has(wording) or wording == line.wording())
  }

  wording = line.wording()
  if @numbers.has(wording) { return }
  @numbers[wording] = @next_number
  _ = @lines.put(@next_number, line.text)
  @next_number += 1
}

pub fn MissingSteps.make_up(edit self, line: Line) {
  claim every wording: Text {
    @has(wording) == ((old self).has(wording) and wording != line.wording())
  }

  if @numbers.is_empty() { return }  // Most steps are spared the work of their wording.
  if @numbers.swap_remove(line.wording()) is some(number) { _ = @lines.remove(number) }
}

pub fn MissingSteps.earliest(self) -> Text? {
  claim (result is none) == @is_empty()

  if @numbers.is_empty() { return none }
  @lines.first()?.value else panic("each missing step has a line")
}
