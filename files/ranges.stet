// Sets of stored values. However a query joins its comparisons on one attribute, they come down to
// one of these.
import ./range { Range }

pub type Ranges { pub readonly parts: List<Range> }
  claim are_apart(@parts)

// Whether they're in order, with none empty, and with a value left out between each and the next.
pub spec fn are_apart(parts: [Range]) -> Bool {
  every later in 0..parts.size {
    not parts[later].is_empty() and every earlier in 0..later {
      parts[earlier].high is some(high) and high.less(parts[later].low)
    }
  }
}

pub spec fn is_in_any(value: [u8], parts: [Range]) -> Bool { parts.any(part => part.has(value)) }

pub spec fn Ranges.holds(self, value: [u8]) -> Bool { is_in_any(value, @parts) }

// The values that are in any of these, which may overlap and come in any order.
pub fn Ranges.new(take given: List<Range>) -> Ranges {
  claim every value: [u8] { result.holds(value) == is_in_any(value, old given) }

  if given.size == 1 and not given[0].is_empty() { return Ranges { parts: given } }
  outside(outside(given).parts)
}

// The values that are in none of these.
pub fn outside(take given: List<Range>) -> Ranges {
  claim every value: [u8] { result.holds(value) != is_in_any(value, old given) }

  given.sort_by(part => part.low[..])
  var gaps = List<Range>(), start = List<u8>()
  for done, part in given {
    invariant every gap in gaps { gap.high is some(high) and high.less(start) }
    invariant every value: [u8] {
      (is_in_any(value, gaps) or not value.less(start)) != is_in_any(value, given[..done])
    }

    invariant every gap in gaps {
      every later in given[done..] { gap.high is some(high) and not later.low.less(high) }
    }

    if part.is_empty() { continue }
    if start.less(part.low) { gaps.push(Range { low: start, high: part.low }) }
    end = part.high else return Ranges { parts: gaps }
    if start.less(end) { start = end }
  }

  gaps.push(Range { low: start })
  Ranges { parts: gaps }
}

pub inline fn Ranges.has(self, value: [u8]) -> Bool {
  claim result == @holds(value)

  after = @parts.partition_point(part => not value.less(part.low))
  after > 0 and @parts[after - 1].ends_after(value)
}

// Whether it has just one value, which is where its first part starts.
pub fn Ranges.is_single(self) -> Bool { @parts.size == 1 and @parts[0].is_single() }
