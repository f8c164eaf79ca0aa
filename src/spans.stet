// A set of numbers, kept as its runs of consecutive ones, so that a long run costs no more to print
// than a short one.
data Span { first: Int, last: Int }

// These are in order, with a gap between each and the next.
pub type Spans { spans: List<Span> = [] }

// The numbers may be in any order, and may repeat.
pub fn Spans.of(numbers: [Int]) -> Spans {
  var spans = List<Span>()
  for number in numbers.sorted() {
    if edit spans.last() is some(span) and number <= span.last + 1 {
      span.last = number
    } else {
      spans.push(Span { first: number, last: number })
    }
  }

  Spans { spans }
}

pub fn Spans.without(self, number: Int) -> Spans {
  var spans = List<Span>()
  for span in @spans {
    if span.first < number {
      spans.push(Span { ..span, last: min(span.last, number - 1) })
    }

    if span.last > number {
      spans.push(Span { ..span, first: max(span.first, number + 1) })
    }
  }

  Spans { spans }
}

pub fn Spans.count(self) -> Int { @spans.sum(span => span.last - span.first + 1) }

// As in "1-4, 6, 7, 9".
pub Spans is Shown {
  fn text(self) -> Text {
    @spans
      .map(span => match span.last - span.first {
        0 => "{span.first}"
        1 => "{span.first}, {span.last}"
        else => "{span.first}-{span.last}"
      })
      .join(", ")
  }
}
