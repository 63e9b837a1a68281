// Takes pasted files out of a plain text as its decoded bytes arrive, and gives each as an
// attachment. It holds back only the few lines that it can't yet tell from text.

import /split/window { NeedMore }
import ./completeness { Completeness }
import ./events { Content, PartEnd }
import ./part { Part, describe_pasted }
import ./uuencode { Line }

// A pasted file that has started and not yet ended.
type File { size: Size = 0, is_in_doubt: Bool }

type Place = line_start | mid_line | in_file(File)

// What the next bytes are.
type Step =
  | text(Size)
  | begin_line(Line, [u8])  // It comes with the file's name.
  | data_line(Line)
  | closing(Size)
  | cut  // They aren't the open file's, so that has lost its end.

pub type Extractor {
  part: Part,
  fallback_charset: Text,
  place: Place = :line_start,
  held: List<u8> = [],
  // The open file's latest bytes, which go out together and not a line at a time.
  decoded: List<u8> = [],
  // How many bytes have been given as text.
  pub readonly text_size: Size = 0,
  // The bytes that have been given as text or taken as a file's lines, in order.
  pub readonly settled: ProofOnly<List<u8>> = proof_only([]),
}

// Whether a step may be taken at the start of `text`. Nothing is text while a file is open, and a
// file takes only whole lines of its own kinds.
spec fn Place.allows(self, step: Step, text: [u8], is_last: Bool) -> Bool {
  match step {
    :text(size) => self is not :in_file(_) and 1 <= size <= text.size
    :begin_line(line, _) =>
      self is :line_start and line.is_first_of(text, is_last) and line.chars.starts_with("begin ")
    :data_line(line) =>
      self is :in_file(_) and line.is_first_of(text, is_last) and line.may_be_data()
    :closing(size) => self is :in_file(_) and uuencode.is_closing(text, size, is_last)
    :cut => self is :in_file(_)
  }
}

pub fn Extractor.new(take part: Part, fallback_charset: Str) -> Extractor {
  Extractor { part, fallback_charset }
}

// Reads the next bytes of the text. If `is_last`, it holds none back, and leaves no file open.
pub fn Extractor.push(edit self, bytes: [u8], is_last: Bool, visit: fn(Content)) {
  // Each byte is settled once and in order. At the end none is left, and every file has its
  // verdict.
  claim @settled + @held == old @settled + old @held + bytes
  claim if is_last { @held.is_empty() and @place is not :in_file(_) }
  claim before Extractor.follow(extractor, step, rest) {
    extractor.settled + rest == old @settled + old @held + bytes
      and extractor.place.allows(step, rest, is_last)
  }

  var text = @held.take(), used = 0
  text.extend(bytes)
  while used < text.size or @place is :in_file(_) {
    invariant used <= text.size and @settled == old @settled + text[..used]

    step = next_step(@place, text[used..], is_last) catch NeedMore {} { break }
    used += @follow(step, text[used..], visit)
  }

  text.remove_range(0, used)
  @held = text
  @hand_out(visit)
}

fn next_step(place: Place, text: [u8], is_last: Bool) -> Step {
  from text
  claim if is_last { succeeds }
  claim if succeeds and (not text.is_empty() or place is :in_file(_)) {
    place.allows(result, text, is_last)
  }

  // No later line that may be a begin line is passed over, whatever comes after `text`.
  claim if succeeds and result is :text(size) {
    (is_last or size + "begin ".size <= text.size)
      and every at in 0..size - 1 { not appears_at(text, "\nbegin ".bytes, at) }
  }

  if place is :in_file(_) {
    if uuencode.data_line(text, is_last) is some(line) { return :data_line(line) }
    return if uuencode.closing_size(text, is_last) is some(size) { :closing(size) } else { :cut }
  }

  if place is :line_start and uuencode.file_start(text, is_last) is some((line, name)) {
    return :begin_line(line, name)
  }

  if text.find_bytes(next_begin) is some(at) { return :text(at + 1) }
  if is_last { return :text(text.size) }

  // The last bytes may be the start of a begin line.
  if text.size < next_begin.size { fail NeedMore {} }
  :text(text.size - next_begin.size + 1)
}

const next_begin = "\nbegin "

// A step that's taken on the first `size` bytes is still the right one when the rest arrive, except
// that a stretch of text may turn out to be longer.
pub proof fn steps_ignore_chunks(extractor: Extractor, text: [u8], size: Size, is_last: Bool) {
  require size <= text.size <= Size.max_items()
  claim if next_step(extractor.place, text[..size], false) returns early {
    if next_step(extractor.place, text, is_last) returns late {
      if early is :text(least) { late is :text(all) and least <= all } else { late == early }
    }
  }

  uuencode.lines_ignore_chunks(text, size, is_last)
}

// Does what a step calls for, and returns how many bytes of `text` that used.
fn Extractor.follow(edit self, step: Step, text: [u8], visit: fn(Content)) -> Size {
  proved require @place.allows(step, text, true)
  claim result <= text.size and @settled == old @settled + text[..result]

  // Text goes out unchanged, and only a begin line starts a file.
  claim if step is :text(_) | :begin_line(_, _) { report.calls.size == 1 }
  claim before report(content) {
    match content {
      :text(bytes) => step is :text(size) and bytes == text[..size]
      :part_start(_) => step is :begin_line(_, _)
      :attachment(_) => old @place is :in_file(_)
      :part_end(end) => old @place is :in_file(file) and match end.completeness {
        :complete => step is :closing(_) and not file.is_in_doubt
        :unconfirmed => step is :closing(_) and file.is_in_doubt
        else => step is :cut and end.completeness == :cut_off
      }
      :field(_) | :loose_text(_) => false
    }
  }

  // A file stays open until its verdict is given, and a short line is never forgotten.
  claim match step {
    :text(size) => result == size and (@place is :line_start) == text[..size].ends_with("\n")
    :begin_line(line, _) => result == line.size and @place is :in_file(_)
    :data_line(line) => result == line.size
      and if old @place is :in_file(before) and line.may_be_data() {
        @place is :in_file(file) and file.is_in_doubt == (before.is_in_doubt or line.lacks_bytes())
      }
    :closing(size) => result == size and any report(content) returned _ { content is :part_end(_) }
    :cut => result == 0 and any report(content) returned _ { content is :part_end(_) }
  }

  used = match step {
    :text(size) => {
      report(:text(text[..size]), visit)
      @text_size += size
      @place = if text[..size].ends_with("\n") { :line_start } else { :mid_line }
      size
    }
    :begin_line(line, name) => {
      report(:part_start(describe_pasted(name, @part, @fallback_charset)), visit)
      @place = :in_file(File { is_in_doubt: uuencode.may_hide_data(line.chars) })
      line.size
    }
    :data_line(line) => {
      uuencode.decode(line.chars, edit @decoded)
      if edit @place is :in_file(file) and uuencode.is_short(line.chars) { file.is_in_doubt = true }
      line.size
    }
    :closing(size) => {
      @end_file(has_closing: true, visit)
      size
    }
    :cut => {
      @end_file(has_closing: false, visit)
      0
    }
  }

  @settled = proof_only(@settled + text[..used])
  used
}

fn Extractor.hand_out(edit self, visit: fn(Content)) {
  if edit @place is :in_file(file) and not @decoded.is_empty() {
    report(:attachment(@decoded), visit)
    file.size += @decoded.size
    @decoded.clear()
  }
}

fn Extractor.end_file(edit self, has_closing: Bool, visit: fn(Content)) {
  @hand_out(visit)
  :in_file(file) = replace(edit @place, :line_start) else panic("no file is open")
  completeness = verdict(has_closing, file.is_in_doubt)
  end = PartEnd { depth: @part.depth + 1, kind: :attachment, size: file.size, completeness }
  report(:part_end(end), visit)
}

table verdict(has_closing: Bool, is_in_doubt: Bool) -> Completeness {
  true  | false => :complete
  true  | true  => :unconfirmed
  false | _     => :cut_off
}

// Everything has to go out through here, or the claims won't see it.
fn report(content: Content, visit: fn(Content)) { visit(content) }
