// Lemmas for the claims in document.stet.
part of document

proof fn marked_in_two(a: [u8], a_marks: [Bool], b: [u8], b_marks: [Bool]) {
  require a.size == a_marks.size, b.size == b_marks.size
  claim marked(a + b, a_marks + b_marks) == marked(a, a_marks) + marked(b, b_marks)

  if b.size > 0 {
    marked_in_two(a, a_marks, b[..b.size - 1], b_marks[..b.size - 1])
  }
}

proof fn none_marked(bytes: [u8], marks: [Bool]) {
  require every mark in marks { not mark }
  claim marked(bytes, marks) == []
}

proof fn cut_keeps_marked(bytes: [u8], marks: [Bool], start: Int, end: Int) {
  require 0 <= start <= end <= bytes.size == marks.size, every at in start..end { not marks[at] }
  claim marked(bytes[..start] + bytes[end..], marks[..start] + marks[end..]) == marked(bytes, marks)

  none_marked(bytes[start..end], marks[start..end])
  marked_in_two(bytes[..start], marks[..start], bytes[start..end], marks[start..end])
  marked_in_two(bytes[..end], marks[..end], bytes[end..], marks[end..])
  marked_in_two(bytes[..start], marks[..start], bytes[end..], marks[end..])
}
