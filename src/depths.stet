// Depths are in millimetres, measured down from the top of the pile's casing.
import json { Json }

// This is about twice the depth of the deepest bored piles.
pub type Depth = Int where 0 <= it <= 300_000

// A range of depths that includes both its ends.
pub data Span is Json { from_mm: Depth, to_mm: Depth }
  where from_mm <= to_mm, "from_mm can't be deeper than to_mm"

pub fn Span.has(self, depth: Depth) -> Bool { @from_mm <= depth <= @to_mm }

pub fn Span.covers(self, other: Span) -> Bool {
  claim result == (@has(other.from_mm) and @has(other.to_mm))

  @from_mm <= other.from_mm and other.to_mm <= @to_mm
}

// Joins the spans that touch or overlap, and returns them from the top down.
pub fn merge(spans: [Span]) -> List<Span> {
  claim every span in spans {
    any whole in result { whole.covers(span) }
  }

  claim every i in 1..result.size { result[i - 1].to_mm < result[i].from_mm }

  // Joining adds no depth.
  claim every whole in result {
    every depth in whole.from_mm..=whole.to_mm {
      any span in spans { span.from_mm <= depth <= span.to_mm }
    }
  }

  sorted = spans.sorted_by(span => span.from_mm)
  var merged = List<Span>()
  for at, span in sorted {
    invariant if merged.last() is some(last) {
      every i in at..sorted.size { last.from_mm <= sorted[i].from_mm }
    }

    if merged.last() is some(last) and span.from_mm <= last.to_mm {
      merged[merged.size - 1] = Span { from_mm: last.from_mm, to_mm: max(last.to_mm, span.to_mm) }
    } else {
      merged.push(span)
    }
  }

  merged
}
