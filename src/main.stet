// slim FILE --dpi N
//
// Reads a figure, and prints how many of its marks are needed.
import cli
import io
import ./band { Layout }
import ./cull
import ./figure { Figure }
import ./grid { Dpi, Grid }
import ./parse

// Shrinks a scatter plot, by dropping hidden marks and snapping the rest to a printer's pixels.
data Options {
  file: cli.FileOrDash,
  dpi: Dpi,  // the printer's resolution, in pixels per inch
}

Options is cli.Cli { file as "FILE" }

fn read_figure(file: Path?, block_size: Size = 1 << 23) -> Figure {
  var reader = io.reader_or_stdin(file), parser = parse.Parser.new(), wanted = block_size
  while reader.fill(wanted) >= wanted {
    if reader.buffered().find_last('\n') is some(last) {
      parser.add(reader.buffered()[..last + 1])
      reader.skip(last + 1)
      wanted = block_size
    } else {
      wanted = 2 * reader.buffered().size  // One line fills the whole buffer.
    }
  }

  parser.add(reader.buffered())
  parser.finish()
}

fn main() -> u8 {
  options = cli.read<Options>("slim") catch e { return cli.report(e) }
  drawn = read_figure(options.file.path()) catch e {
    return match e {
      parse.Mistake(m) => io.report(1, "slim: line {m.line_number}: {m.problem.message}")
      io.Error(reason) => io.report(2, "slim: {reason}")
    }
  }

  layout = Layout.new(Grid.new(drawn.page, options.dpi))
  kept = cull.survivors(drawn.marks, layout)
  Console.print("marks read: {drawn.marks.size}")
  Console.print("marks dropped: {drawn.marks.size - kept.ids.size}")
  Console.print("marks kept: {kept.ids.size}")
  Console.print("kept though hidden: {kept.hidden_count}")
  0
}
