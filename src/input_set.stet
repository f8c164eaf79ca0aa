// A set of inputs, kept as its runs of consecutive ones, so that a long run costs no more to print
// than a short one.
data Span { first: Int, last: Int }

// These are in order, with a gap between each and the next.
pub type InputSet { spans: List<Span> = [] }

// The inputs may be in any order, and may repeat.
pub fn InputSet.of(inputs: [Int]) -> InputSet {
  var spans = List<Span>()
  for input in inputs.sorted() {
    if edit spans.last() is some(span) and input <= span.last + 1 {
      span.last = input
    } else {
      spans.push(Span { first: input, last: input })
    }
  }

  InputSet { spans }
}

pub fn InputSet.without(self, input: Int) -> InputSet {
  var spans = List<Span>()
  for span in @spans {
    if span.first < input { spans.push(Span { ..span, last: min(span.last, input - 1) }) }

    if span.last > input {
      spans.push(Span { ..span, first: max(span.first, input + 1) })
    }
  }

  InputSet { spans }
}

pub fn InputSet.count(self) -> Int { @spans.sum(span => span.last - span.first + 1) }

// As in "1-4, 6, 7, 9". Like a Node, it counts from 1 only as it's shown.
pub InputSet is Shown {
  fn text(self) -> Text { @spans.map(span => span.text()).join(", ") }
}

fn Span.text(self) -> Text {
  first = @first + 1
  last = @last + 1
  match last - first {
    0 => "{first}"
    1 => "{first}, {last}"
    else => "{first}-{last}"
  }
}
