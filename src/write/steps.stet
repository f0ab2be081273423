// Writes and compresses the part of the PDF that places the marks, each as a step from the one
// before:
//
//   1 0 0 1 RIGHT UP cm/STAMP Do

import ../marks/figure { Shape }
import ../marks/grid { Pixels, Snapped }
import ./repeats { Step }
import ./zlib { Adler }

// Viewers add up the steps in floats, so each run of marks starts again from the page's corner.
const run_size = 256

pub data Stamp { shape: Shape, size: Pixels }

pub fn stamp_of(mark: Snapped) -> Stamp { Stamp { shape: mark.shape, size: mark.size } }

pub fn Stamp.name(self) -> Text { "/{Char(initial(@shape))}{@size}" }

table initial(shape: Shape) -> u8 {
  :circle   => 'C'
  :square   => 'S'
  :diamond  => 'D'
  :triangle => 'T'
}

// Some of a figure's marks, which start at position `first` in its order, after the mark `before`.
pub data Stretch { marks: [Snapped], first: Size, before: Snapped?, is_last: Bool }

pub fn compress(stretch: Stretch) -> zlib.Piece {
  (text, size, steps) = write(stretch)
  tokens = repeats.find(text, size, steps) else return zlib.compress(text[..size])
  tokens.piece(Adler.of(text[..size]))
}

// Up to 15 bytes.
data Word { bytes: [u8; 15] = [0; 15], size: u8 = 0 }

fn Word.of(text: Str) -> Word {
  var word = Word { size: u8(text.size) }
  word.bytes[..text.size].copy_from(text.bytes)
  word
}

inline fn put(edit text: [u8], edit at: Size, word: Word) {
  text[at..at + 15].copy_from(word.bytes)
  at += word.size
}

const max_short_step = 999

const short_steps: List<Word> =
  List.filled_by(2 * max_short_step + 1, n => Word.of("{n - max_short_step} "))

const levels: List<Word> = List.filled_by(256, level => Word.of("{level_text(u8(level))} "))

inline fn step_word(step: Int) -> Word {
  short_steps.get(step + max_short_step) else Word.of("{step} ")
}

fn level_text(level: u8) -> Text {
  n = thousandths(level)
  if n == 0 or n == 1000 { "{n / 1000}" } else { ".{n.zero_pad(3)}" }
}

fn thousandths(level: u8) -> Int {
  // A viewer gets the same level back, whether it rounds or truncates.
  claim 1000 * level <= 255 * result < 1000 * level + 500

  (1000 * Int(level)).ceil_div(255)
}

const start_run = Word.of("q\n")
const end_run = Word.of("Q\n")
const set_color = Word.of("rg\n")
const translate = Word.of("1 0 0 1 ")

const no_color = u32.max_value()
const max_mark_size = 128

// Returns the text with some spare bytes, its size without them, and where its steps are.
simd fn write(stretch: Stretch) -> (List<u8>, Size, List<Step>) {
  room = max_mark_size + repeats.spare_bytes
  var text = List.filled(26 * stretch.marks.size + room, u8(0)), at: Size = 0, steps = List<Step>()
  var left = 0
  var bottom = 0
  var color = no_color
  var stamp: Stamp? = none
  var draw = Word {}
  var stamp_hash = u32(0)
  if stretch.before is some(mark) {
    (left, bottom, color) = (mark.left, mark.bottom, mark.color.rgb())
  }

  steps.reserve_exact(stretch.marks.size)
  for i, mark in stretch.marks {
    if at + room > text.size { text.grow_by(text.size, 0) }
    var lead = stamp_hash
    if (stretch.first + i) % run_size == 0 {
      if stretch.first + i > 0 { put(edit text, edit at, end_run) }
      put(edit text, edit at, start_run)
      (left, bottom, color, lead) = (0, 0, no_color, ~lead)
    }

    if color != mark.color.rgb() {
      for level in [mark.color.red, mark.color.green, mark.color.blue] {
        put(edit text, edit at, levels[level])
      }

      put(edit text, edit at, set_color)
      color = mark.color.rgb()
      lead = mix(lead, color)
    }

    put(edit text, edit at, translate)
    start = at
    put(edit text, edit at, step_word(mark.left - left))
    put(edit text, edit at, step_word(mark.bottom - bottom))
    steps.push(Step { start: u32(start), end: u32(at), lead })
    if stamp != stamp_of(mark) {
      (stamp, draw) = (stamp_of(mark), Word.of("cm{stamp_of(mark).name()} Do\n"))
      stamp_hash = mix(u32(mark.size), u32(Int(mark.shape)))
    }

    put(edit text, edit at, draw)
    (left, bottom) = (mark.left, mark.bottom)
  }

  if stretch.is_last { put(edit text, edit at, end_run) }
  (text, at, steps)
}

inline fn mix(hash: u32, n: u32) -> u32 { (hash.rotate_left(15) +% n +% 1) *% 0x9e37_79b1 }
