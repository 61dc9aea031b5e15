// The text that's left, which of it is protected, and how it divides into pieces.
part proofs/document

import ./characters

// The bytes from `start` up to but not including `end`.
pub data Span { start: Size, end: Size } where start <= end

pub type Unit = line | character
pub type Count = Size where it >= 1

// How big a cut is, such as 8 lines.
pub data Grain { unit: Unit, count: Count }

pub type Document { pub readonly bytes: List<u8>, pub readonly is_protected: List<Bool> }
  claim @is_protected.size == @bytes.size

pub fn Span.size(self) -> Size { @end - @start }

pub fn Span.has(self, at: Int) -> Bool { @start <= at < @end }

// Returns where a position comes to be once this span is removed.
pub fn Span.place_without(self, at: Size) -> Size {
  if at > @start { max(at - @size(), @start) } else { at }
}

pub fn Document.new(take bytes: List<u8>) -> Document {
  claim result.bytes == bytes and not result.is_protected.has(true)

  is_protected = List.filled(bytes.size, false)
  Document { bytes, is_protected }
}

// A cut has to remove something, and nothing that's protected.
pub spec fn Document.allows(self, cut: Span) -> Bool {
  cut.start < cut.end <= @bytes.size and every at in cut.start..cut.end { not @is_protected[at] }
}

pub fn Document.can_cut(self, cut: Span) -> Bool {
  claim result == @allows(cut)

  cut.start < cut.end <= @bytes.size and not @is_protected[cut.start..cut.end].has(true)
}

// Returns the candidate that this cut would leave.
pub fn without(bytes: [u8], cut: Span) -> List<u8> {
  require cut.end <= bytes.size
  claim result == bytes[..cut.start] + bytes[cut.end..]

  var candidate = copy bytes[..cut.start]
  candidate.extend(bytes[cut.end..])
  candidate
}

// Every protected byte of `before` is in `after`, in the same order, and is still protected.
pub spec fn keeps_protected(before: Document, after: Document, cut: Span) -> Bool {
  every at in 0..before.bytes.size {
    moved = if at < cut.start { at } else { at - (cut.end - cut.start) }
    if before.is_protected[at] {
      not cut.start <= at < cut.end
        and 0 <= moved < after.bytes.size
        and after.bytes[moved] == before.bytes[at]
        and after.is_protected[moved]
    }
  }
}

// The bytes that are marked, in order.
spec fn marked(bytes: [u8], marks: [Bool]) -> [u8] {
  last = bytes.last() else return []
  is_marked = marks.last() else return []
  earlier = marked(bytes[..bytes.size - 1], marks[..marks.size - 1])
  if is_marked { earlier + [last] } else { earlier }
}

// All that's protected, wherever in the text it is now.
pub spec fn Document.protected_bytes(self) -> [u8] { marked(@bytes, @is_protected) }

pub fn Document.remove(edit self, cut: Span) {
  proved require @allows(cut)
  claim @bytes == (old @bytes)[..cut.start] + (old @bytes)[cut.end..]
  claim @is_protected == (old @is_protected)[..cut.start] + (old @is_protected)[cut.end..]
  claim keeps_protected(old self, self, cut)
  claim @protected_bytes() == (old self).protected_bytes()

  proof cut_keeps_marked(@bytes, @is_protected, cut.start, cut.end)
  @bytes.remove_range(cut.start, cut.end)
  @is_protected.remove_range(cut.start, cut.end)
}

// `after` is `before` with a cut put back, unprotected. Every other byte is protected as it was.
pub spec fn restores(before: Document, after: Document, cut: Span) -> Bool {
  cut.end <= after.bytes.size
    and before.bytes == after.bytes[..cut.start] + after.bytes[cut.end..]
    and before.is_protected == after.is_protected[..cut.start] + after.is_protected[cut.end..]
    and every at in cut.start..cut.end { not after.is_protected[at] }
}

// Undoes a removal. What comes back is unprotected, as it was when it was cut.
pub fn Document.put_back(edit self, at: Size, removed: [u8]) {
  require at <= @bytes.size
  claim @bytes == (old @bytes)[..at] + removed + (old @bytes)[at..]
  claim restores(old self, self, Span { start: at, end: at + removed.size })
  claim @protected_bytes() == (old self).protected_bytes()

  @bytes.replace_range(at, at, copy removed)
  @is_protected.replace_range(at, at, List.filled(removed.size, false))
  proof cut_keeps_marked(@bytes, @is_protected, at, at + removed.size)
}

pub fn Document.set_protected(edit self, passage: Span, is_protected: Bool) {
  require passage.end <= @bytes.size
  claim @bytes == old @bytes
  claim every at in 0..@bytes.size {
    @is_protected[at] == if passage.has(at) { is_protected } else { (old @is_protected)[at] }
  }

  for at in passage.start..passage.end { @is_protected[at] = is_protected }
}

// These passages cover just what's protected.
pub spec fn Document.is_protected_by(self, passages: [Span]) -> Bool {
  (every passage in passages { passage.end <= @bytes.size }) and every at in 0..@bytes.size {
    @is_protected[at] == any passage in passages { passage.start <= at < passage.end }
  }
}

// Each of these has some text, and comes after those before it.
pub spec fn are_in_order(passages: [Span]) -> Bool {
  every later, passage in passages {
    passage.start < passage.end
      and every earlier in 0..later { passages[earlier].end <= passage.start }
  }
}

// Returns the protected passages, in order.
pub fn Document.passages(self) -> List<Span> {
  claim @is_protected_by(result) and are_in_order(result)

  var passages = List<Span>(), at = 0
  while @is_protected[at..].find(true) is some(skipped) {
    invariant at <= @bytes.size and every passage in passages { passage.end <= at }
    invariant every done in 0..at {
      @is_protected[done] == any passage in passages { passage.start <= done < passage.end }
    }

    start = at + skipped
    at = start + (@is_protected[start..].find(false) else @bytes.size - start)
    passages.push(Span { start, end: at })
  }

  passages
}

// `stretch` is in the passage, has only protected text before it there, and goes as far as it can.
pub spec fn Document.is_first_unprotected(self, passage: Span, stretch: Span) -> Bool {
  passage.start <= stretch.start
    and stretch.end <= passage.end <= @bytes.size
    and @allows(stretch)
    and (stretch.end == passage.end or @is_protected[stretch.end])
    and every at in passage.start..stretch.start { @is_protected[at] }
}

// Returns the first stretch of this passage that isn't protected.
pub fn Document.first_unprotected(self, passage: Span) -> Span? {
  require passage.end <= @bytes.size
  claim if result is some(stretch) {
    @is_first_unprotected(passage, stretch)
  } else {
    every at in passage.start..passage.end { @is_protected[at] }
  }

  start = passage.start + try @is_protected[passage.start..passage.end].find(false)
  size = @is_protected[start..passage.end].find(true) else passage.end - start
  Span { start, end: start + size }
}

// A piece ends where its line or its character does, or where protection begins or ends.
pub fn Document.is_boundary(self, unit: Unit, at: Int) -> Bool {
  if at <= 0 or at >= @bytes.size or @is_protected[at - 1] != @is_protected[at] { return true }
  match unit {
    :line => @bytes[at - 1] == '\n'
    :character => characters.is_start(@bytes, at)
  }
}

// A piece is an unprotected span from one boundary to the next.
pub spec fn Document.is_piece(self, unit: Unit, span: Span) -> Bool {
  @allows(span)
    and @is_boundary(unit, span.start)
    and @is_boundary(unit, span.end)
    and every at in span.start + 1..span.end { not @is_boundary(unit, at) }
}

// Returns a cut of `grain.count` pieces. It stops early at protected text, and a run of characters
// stops at the end of its line.
pub fn Document.cut_from(self, start: Size, grain: Grain) -> Span {
  proved require start < @bytes.size and not @is_protected[start]
  claim result.start == start and @allows(result)
  claim if grain.count == 1 {
    @is_boundary(grain.unit, result.end)
      and every at in start + 1..result.end { not @is_boundary(grain.unit, at) }
  }

  var end = start + 1, pieces = 0
  while end < @bytes.size and not @is_protected[end] {
    if @is_boundary(grain.unit, end) {
      pieces += 1
      if pieces == grain.count or (grain.unit is :character and @bytes[end - 1] == '\n') { break }
    }

    end += 1
  }

  Span { start, end }
}
