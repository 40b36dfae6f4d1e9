// A set of numbers that's kept as ranges, so that a long one costs no more than a short one.

import sorted { SortedMap }

// The numbers from `start` up to, but not including, `end`.
pub data Span { start: Size, end: Size } where start < end

pub spec fn Span.has(self, number: Int) -> Bool { @start <= number < @end }

// Each span's start, by its end. No two overlap.
pub type Spans { starts: SortedMap<Size, Size> = SortedMap.new() }
  claim @starts.is_valid()
  claim every a in @starts.entries() {
    a.value < a.key and every b in @starts.entries() {
      if a.key < b.key { a.key <= b.value }
    }
  }

pub fn Spans.new() -> Spans {
  claim every number: Size { not result.covers(number) }

  Spans {}
}

pub fn Spans.has(self, number: Size) -> Bool {
  claim result == @covers(number)

  @first_past(number) is some(span) and span.start <= number
}

pub fn Spans.add(edit self, span: Span) {
  claim every number: Size {
    @covers(number) == ((old self).covers(number) or span.has(number))
  }

  var merged = span
  while @first_past(merged.start) is some(other) and other.start < merged.end {
    invariant every number: Size {
      (@covers(number) or merged.has(number)) == ((old self).covers(number) or span.has(number))
    }

    _ = @starts.remove(other.end)
    merged = Span { start: min(merged.start, other.start), end: max(merged.end, other.end) }
  }

  _ = @starts.put(merged.end, merged.start)
}

// This takes time only for the smaller of the two.
pub fn Spans.add_all(edit self, take other: Spans) {
  claim every number: Size {
    @covers(number) == ((old self).covers(number) or (old other).covers(number))
  }

  if @starts.size < other.starts.size { swap(edit self, edit other) }
  while other.starts.pop_last() is some(entry) {
    invariant every number: Size {
      (@covers(number) or other.covers(number))
        == ((old self).covers(number) or (old other).covers(number))
    }

    @add(Span { start: entry.value, end: entry.key })
  }
}

// Returns the first span that has this number or a greater one.
fn Spans.first_past(self, number: Size) -> Span? {
  claim if result is some(span) {
    number < span.end
      and any entry in @starts.entries() { entry.key == span.end and entry.value == span.start }
  }

  claim every entry in @starts.entries() {
    entry.key <= number or (result is some(span) and span.end <= entry.key)
  }

  var later = @starts.iter().greater_than(number)
  entry = try later.next()
  Span { start: entry.value, end: entry.key }
}

pub spec fn Spans.covers(self, number: Int) -> Bool {
  any entry in @starts.entries() { entry.value <= number < entry.key }
}
