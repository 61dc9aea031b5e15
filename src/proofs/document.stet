// Lemmas for the claims in document.stet.
part of document

proof fn cut_keeps_marked(bytes: [u8], marks: [Bool], start: Int, end: Int) {
  require 0 <= start <= end <= bytes.size == marks.size, every at in start..end { not marks[at] }
  claim marked(bytes[..start] + bytes[end..], marks[..start] + marks[end..]) == marked(bytes, marks)
}
