// The texts that a model is read from, and mistakes that point into them.
import scan

// A model's file, or the value of one command-line option.
pub type Source { name: Text, pub readonly text: Text }

// The parser only ends a line or a comment at LF, but an editor ends one at a lone CR too.
pub fn Source.new(name: Str, text: Str) -> Source {
  Source { name, text: text.replace("\r\n", "\n").replace("\r", "\n") }
}

// `source` is an index into the list of sources.
pub data Place { source: Size, offset: Size }

pub data Mistake { place: Place?, message: Text }

// Gives the message with its position, and the line with a mark under that position.
pub fn Mistake.describe(self, sources: [Source]) -> Text {
  place = @place else return @message
  source = sources[place.source]
  position = scan.position(source.text, place.offset)
  line = source.text.split('\n').get(position.line - 1) else panic("a position is on some line")
  shown = line.trim_end().replace("\t", " ")
  mark = "^".pad_start(position.column)
  "{source.name}:{position.line}:{position.column}: {@message}\n  {shown}\n  {mark}"
}
