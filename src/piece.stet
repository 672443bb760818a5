// A part of a configuration, together with where it stands.
import ./config { Entry }
import ./outline { LineNumber }
import ./rules { Line }

// The headers that lead to a section, from the outermost. The top level's path is empty.
pub type SectionPath = List<Frozen<Line>>

// An entry, and the section that it's in. If it isn't whole, the piece is just its
// first line, and its children are pieces of their own.
pub data Piece { path: SectionPath, entry: Frozen<Entry>, is_whole: Bool = true }

pub fn Piece.children(self) -> List<Piece> {
  @entry.children.map(entry => Piece { path: @inner_path(), entry })
}

pub fn Piece.inner_path(self) -> SectionPath { @path + [@entry.line] }

// The entry's first line and each that's below it, from the top down, without the entries that
// begin at the lines in `except`.
pub fn Piece.lines(self, except: Set<LineNumber> = Set()) -> List<Piece> {
  children = @children().filter(child => not except.has(child.entry.number))
  [Piece { ..self, is_whole: false }] + children.flat_map(child => child.lines(except))
}
