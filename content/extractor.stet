// Takes pasted files out of a plain text as its decoded bytes arrive, and gives each as an
// attachment. It holds back only the few lines that it can't yet tell from text.

import /split/window { NeedMore }
import ./completeness { Completeness }
import ./part { Part, describe_pasted }
import ./uuencode { Line }
import ./walker { Content, PartEnd }

// A pasted file that has started and not yet ended.
type File { size: Size = 0, is_in_doubt: Bool }

type Place = line_start | mid_line | in_file(File)

// What the next bytes are.
type Step =
  | text(Size)
  | begin_line(Line, [u8])  // It comes with the file's name.
  | data_line(Line)
  | closing(Size)
  | cut  // They aren't the open file's, so that has lost its end.

pub type Extractor {
  part: Part,
  fallback_charset: Text,
  place: Place = :line_start,
  held: List<u8> = [],
  // The open file's latest bytes, which go out together and not a line at a time.
  decoded: List<u8> = [],
  // How many bytes have been given as text.
  pub readonly text_size: Size = 0,
}

pub fn Extractor.new(take part: Part, fallback_charset: Str) -> Extractor {
  Extractor { part, fallback_charset }
}

// Reads the next bytes of the text. If `is_last`, it holds none back, and leaves no file open.
pub fn Extractor.push(edit self, bytes: [u8], is_last: Bool, visit: fn(Content)) {
  var text = @held.take(), used = 0
  text.extend(bytes)
  while used < text.size or @place is :in_file(_) {
    step = next_step(@place, text[used..], is_last) catch NeedMore {} { break }
    used += @follow(step, text[used..], visit)
  }

  text.remove_range(0, used)
  @held = text
  @hand_out(visit)
}

fn next_step(place: Place, text: [u8], is_last: Bool) -> Step {
  from text

  if place is :in_file(_) {
    if uuencode.data_line(text, is_last) is some(line) { return :data_line(line) }
    return if uuencode.closing_size(text, is_last) is some(size) { :closing(size) } else { :cut }
  }

  if place is :line_start and uuencode.file_start(text, is_last) is some((line, name)) {
    return :begin_line(line, name)
  }

  if text.find_bytes(next_begin) is some(at) { return :text(at + 1) }
  if is_last { return :text(text.size) }

  // The last bytes may be the start of a begin line.
  if text.size < next_begin.size { fail NeedMore {} }
  :text(text.size - next_begin.size + 1)
}

const next_begin = "\nbegin "

// Does what a step calls for, and returns how many bytes of `text` that used.
fn Extractor.follow(edit self, step: Step, text: [u8], visit: fn(Content)) -> Size {
  match step {
    :text(size) => {
      visit(:text(text[..size]))
      @text_size += size
      @place = if text[..size].ends_with("\n") { :line_start } else { :mid_line }
      size
    }
    :begin_line(line, name) => {
      visit(:part_start(describe_pasted(name, @part, @fallback_charset)))
      @place = :in_file(File { is_in_doubt: uuencode.may_hide_data(line.chars) })
      line.size
    }
    :data_line(line) => {
      uuencode.decode(line.chars, edit @decoded)
      if edit @place is :in_file(file) and uuencode.is_short(line.chars) { file.is_in_doubt = true }
      line.size
    }
    :closing(size) => {
      @end_file(has_closing: true, visit)
      size
    }
    :cut => {
      @end_file(has_closing: false, visit)
      0
    }
  }
}

fn Extractor.hand_out(edit self, visit: fn(Content)) {
  if edit @place is :in_file(file) and not @decoded.is_empty() {
    visit(:attachment(@decoded))
    file.size += @decoded.size
    @decoded.clear()
  }
}

fn Extractor.end_file(edit self, has_closing: Bool, visit: fn(Content)) {
  @hand_out(visit)
  :in_file(file) = replace(edit @place, :line_start) else panic("no file is open")
  completeness = verdict(has_closing, file.is_in_doubt)
  visit(:part_end(PartEnd {
    depth: @part.depth + 1,
    kind: :attachment,
    size: file.size,
    completeness,
  }))
}

table verdict(has_closing: Bool, is_in_doubt: Bool) -> Completeness {
  true  | false => :complete
  true  | true  => :unconfirmed
  false | _     => :cut_off
}
