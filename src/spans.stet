// Stretches of a page's text.

pub data Span { start: Size, end: Size } where start <= end

pub fn Span.of(self, text: Str) -> Str { text[@start..@end] }
