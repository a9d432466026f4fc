// Stretches of a page's text.

pub data Span { start: Size, end: Size } where start <= end

pub fn Span.of(self, text: Str) -> Str { text[@start..@end] }

// Returns spans that cover the same bytes, in order, and don't overlap.
pub fn outermost(spans: [Span]) -> List<Span> {
  var merged = List<Span>()
  for span in spans.sorted_by(each => each.start) {
    if edit merged.last() is some(last) and span.start < last.end {
      last.end = max(last.end, span.end)
    } else {
      merged.push(span)
    }
  }

  merged
}

// Says whether a position would cut one of the spans in two. They have to be as `outermost` gives.
pub fn is_inside(spans: [Span], position: Size) -> Bool {
  spans.get(spans.partition_point(span => span.end <= position)) is some(next)
    and next.start < position
}

// Says whether one of the spans holds all of `inner`. They have to be in order and apart.
pub fn covers(spans: [Span], inner: Span) -> Bool {
  spans.get(spans.partition_point(span => span.end < inner.end)) is some(next)
    and next.start <= inner.start
}

// New text for a span.
pub data Patch { span: Span, text: Text }

// Where the text after some patches begins.
spec fn end_of(patches: [Patch]) -> Int { patches.last()?.span.end else 0 }

// Where that text begins once they have been made.
spec fn moved_end_of(patches: [Patch]) -> Int {
  end_of(patches) + patches.sum(patch => patch.text.size - (patch.span.end - patch.span.start))
}

// Returns the text with the patches made. They have to be in order and apart.
pub fn splice(text: [u8], patches: [Patch]) -> List<u8> {
  // The bytes before each span are kept, and are followed by its new text.
  claim every i in 0..patches.size {
    appears_at(
      result,
      text[end_of(patches[..i])..patches[i].span.start] + patches[i].text.bytes,
      moved_end_of(patches[..i]),
    )
  }

  // The bytes after the last span are kept, and nothing follows them.
  claim result[moved_end_of(patches)..] == text[end_of(patches)..]

  var spliced = List<u8>(), done: Size = 0
  for at, patch in patches {
    invariant done == end_of(patches[..at]) and spliced.size == moved_end_of(patches[..at])
    invariant every i in 0..at {
      appears_at(
        spliced,
        text[end_of(patches[..i])..patches[i].span.start] + patches[i].text.bytes,
        moved_end_of(patches[..i]),
      )
    }

    spliced.extend(text[done..patch.span.start])
    spliced.extend(patch.text)
    done = patch.span.end
  }

  spliced.extend(text[done..])
  spliced
}
