// Stretches of a page's text.

pub data Span { start: Size, end: Size } where start <= end

pub fn Span.of(self, text: Str) -> Str { text[@start..@end] }

// Returns spans that cover the same bytes, in order, and don't overlap.
pub fn outermost(spans: [Span]) -> List<Span> {
  var merged = List<Span>()
  for span in spans.sorted_by(each => each.start) {
    if edit merged.last() is some(last) and span.start < last.end {
      last.end = max(last.end, span.end)
    } else {
      merged.push(span)
    }
  }

  merged
}

// Says whether a position would cut one of the spans in two. They have to be as `outermost` gives.
pub fn is_inside(spans: [Span], position: Size) -> Bool {
  spans.get(spans.partition_point(span => span.end <= position)) is some(next)
    and next.start < position
}

// Returns the text with `replacement` in place of each span. They have to be in order and apart.
pub fn splice(text: [u8], spans: [Span], replacement: [u8]) -> List<u8> {
  var spliced = List<u8>(), done: Size = 0
  for span in spans {
    spliced.extend(text[done..span.start])
    spliced.extend(replacement)
    done = span.end
  }

  spliced.extend(text[done..])
  spliced
}
