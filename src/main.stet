// slim FILE --dpi N --out FIGURE.pdf --preview PREVIEW.png [--min-size P] [--drop-redundant]
//
// Only this module writes files, and only read/input.stet reads one. slim.stet does the job itself,
// and says where each of its stages is.
import cli
import file_details
import io
import unix { Stderr, Terminal }
import ./marks/grid { Dpi }
import ./read/input
import ./read/limit
import ./read/parse { MarkSize }
import ./slim { Slimmed }

// Shrinks a scatter plot, by dropping hidden marks and snapping the rest to a printer's pixels.
//
// FILE, or - for standard input, has the line `page WIDTH HEIGHT`, and then a line for each mark
// from back to front: `X Y SIZE #RRGGBB [circle|square|diamond|triangle]`. Lengths are in points.
data Options {
  file: cli.FileOrDash,
  dpi: Dpi,              // the printer's resolution, in pixels per inch
  out: cli.File,         // where to write the compact figure, as a PDF
  preview: cli.File,     // where to write the preview, as a PNG
  min_size: MarkSize?,   // print smaller marks at this size, in points (0.0001 to 14400)
  drop_redundant: Bool,  // also drop the marks that only show over their own color
}

Options is cli.Cli { file as "FILE", min_size as "--min-size P" }

fn Options.has_output(self, path: Path) -> Bool {
  io.is_same_file(path, @out.path()) or io.is_same_file(path, @preview.path())
}

table Clash        | message: LogLine {
  output_is_input  | "an output would overwrite the input"
  outputs_are_same | "--out and --preview are the same file"
}

fn check_paths(options: Options) {
  (out, preview) = (options.out.path(), options.preview.path())
  if io.is_same_file(out, preview) { fail Clash.outputs_are_same }
  if options.has_output(options.file.path() else "/dev/stdin") { fail Clash.output_is_input }
}

fn read_and_slim(options: Options) -> Slimmed {
  source = input.open(options.file.path(), options.dpi, min_size: options.min_size?.units else 1)
  slim.slim(source.grid, care => source.sift(care), options.drop_redundant)
}

// /dev/null doesn't count, since nothing that's sent there is kept.
fn is_standard_output(path: Path) -> Bool {
  io.is_same_file(path, "/dev/stdout") and not io.is_same_file(path, "/dev/null")
}

type ReportPlace = standard_output | standard_error | nowhere

// The report never goes into an output, though it may follow one on a terminal.
fn report_place(options: Options) -> ReportPlace {
  if not (is_standard_output(options.out.path()) or is_standard_output(options.preview.path())) {
    :standard_output
  } else if not options.has_output("/dev/stderr") or Terminal.is_terminal(:error) {
    :standard_error
  } else {
    :nowhere
  }
}

// io.save refuses a named pipe, and most links to standard output, so those are printed. A file
// that isn't empty is left to io.save, since printing wouldn't replace what it holds.
fn save(path: Path, bytes: [u8]) {
  if is_standard_output(path)
      and io.stat_no_follow(path)?.kind != :file
      and io.stat(path)?.size == 0 {
    io.write_stdout(bytes)
  } else {
    io.save(path, bytes)
  }
}

fn write_outputs(options: Options, slimmed: Slimmed) {
  (out, preview) = (options.out.path(), options.preview.path())
  place = report_place(options)  // Once a file is replaced, it no longer matches standard output.
  save(preview, slimmed.png)

  // Two names for a file that was missing can only be matched now that it's there.
  if io.is_same_file(out, preview) {
    io.remove(file_details.resolve_link(preview))
    fail Clash.outputs_are_same
  }

  save(out, slimmed.pdf)
  match place {
    :standard_output => io.write_stdout(slimmed.report)
    :standard_error => if Stderr.write(slimmed.report) is :failed(reason) {
      fail io.error("/dev/stderr", reason)
    }
    :nowhere => {}
  }
}

fn main() -> u8 {
  // Nothing is written unless the whole figure was read without a mistake.
  claim before io.save(_, _, _) { read_and_slim returned _ }

  // Nor is a file changed in any other way until then, or before the paths have been checked.
  claim before write_outputs(_, _) { check_paths returned _ and read_and_slim returned _ }
  claim never uses files except [files.read, write_outputs]

  options = cli.read<Options>("slim") catch e { return cli.report(e) }
  slimmed = {
    check_paths(options)
    read_and_slim(options)
  } catch e {
    return match e {
      parse.Mistake(m) => io.report(1, "slim: line {m.line_number}: {m.problem.message}")
      limit.TooManyPixels(refusal) => io.report(2, "slim: {refusal}")
      Clash(clash) => io.report(2, "slim: {clash.message}")
      io.Error(reason) => io.report(2, "slim: {reason}")
    }
  }

  write_outputs(options, slimmed) catch e {
    return match e {
      Clash(clash) => io.report(2, "slim: {clash.message}")
      io.Error(reason) => io.report(3, "slim: {reason}")
    }
  }

  0
}
