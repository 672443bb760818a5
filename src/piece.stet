// A part of a configuration, together with where it stands.
import ./config { Entry }
import ./outline { LineNumber }
import ./rules { Line }

// An entry, and the headers of the sections around it. If it isn't whole, the piece is just its
// first line, and its children are pieces of their own.
pub data Piece { path: List<Frozen<Line>>, entry: Frozen<Entry>, is_whole: Bool = true }

pub fn Piece.children(self) -> List<Piece> {
  @entry.children.map(entry => Piece { path: @inner_path(), entry })
}

pub fn Piece.inner_path(self) -> List<Frozen<Line>> { @path + [@entry.line] }

// The entry's first line and each that's below it, from the top down, without the entries that
// begin at the lines in `except`.
pub fn Piece.lines(self, except: Set<LineNumber> = Set()) -> List<Piece> {
  children = @children().filter(child => not except.has(child.entry.number))
  [Piece { ..self, is_whole: false }] + children.flat_map(child => child.lines(except))
}
