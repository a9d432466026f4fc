// Stretches of a page's text.

pub data Span { start: Size, end: Size } where start <= end

pub fn Span.of(self, text: Str) -> Str { text[@start..@end] }

// Returns spans that cover the same bytes, in order, and don't overlap.
pub fn outermost(spans: [Span]) -> List<Span> {
  var merged = List<Span>()
  for span in spans.sorted_by(each => each.start) {
    if edit merged.last() is some(last) and span.start < last.end {
      last.end = max(last.end, span.end)
    } else {
      merged.push(span)
    }
  }

  merged
}

// Says whether a position would cut one of the spans in two. They have to be as `outermost` gives.
pub fn is_inside(spans: [Span], position: Size) -> Bool {
  spans.get(spans.partition_point(span => span.end <= position)) is some(next)
    and next.start < position
}

// Says whether one of the spans holds all of `inner`. They have to be in order and apart.
pub fn covers(spans: [Span], inner: Span) -> Bool {
  spans.get(spans.partition_point(span => span.end < inner.end)) is some(next)
    and next.start <= inner.start
}

// Where the text after some spans begins.
spec fn end_of(spans: [Span]) -> Int { spans.last()?.end else 0 }

// Where that text begins once each of the spans has been replaced by `size` bytes.
spec fn moved_end_of(spans: [Span], size: Int) -> Int {
  end_of(spans) + spans.sum(span => size - (span.end - span.start))
}

// Returns the text with `replacement` in place of each span. They have to be in order and apart.
pub fn splice(text: [u8], spans: [Span], replacement: [u8]) -> List<u8> {
  // The bytes before each span are kept, and are followed by the replacement.
  claim every i in 0..spans.size {
    appears_at(
      result,
      text[end_of(spans[..i])..spans[i].start] + replacement,
      moved_end_of(spans[..i], replacement.size),
    )
  }

  // The bytes after the last span are kept, and nothing follows them.
  claim result[moved_end_of(spans, replacement.size)..] == text[end_of(spans)..]

  var spliced = List<u8>(), done: Size = 0
  for at, span in spans {
    invariant done == end_of(spans[..at])
      and spliced.size == moved_end_of(spans[..at], replacement.size)
    invariant every i in 0..at {
      appears_at(
        spliced,
        text[end_of(spans[..i])..spans[i].start] + replacement,
        moved_end_of(spans[..i], replacement.size),
      )
    }

    spliced.extend(text[done..span.start])
    spliced.extend(replacement)
    done = span.end
  }

  spliced.extend(text[done..])
  spliced
}
