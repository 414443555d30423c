// A warning is a measurement and the limit that it crossed.
import json { Json }
import server/store

pub table Kind | is_minimum: Bool | title: Str                    | unit: Str {
  shrinkage    | true             | "Shrinkage"                   | " bytes"
  low_variety  | true             | "Wholesale change"            | "% byte variety"
  high_variety | false            | "Wholesale change"            | "% byte variety"
  few_shared   | true             | "Wholesale change"            | "% shared blocks"
  sameness     | true             | "Unexpected sameness"         | " changed block groups"
  empty_files  | false            | "Empty files"                 | ""
  damaged      | false            | "The archive can't be opened" | " damaged archive"
  missed       | false            | "Missed nights"               | ""
}

pub Kind is Json

// The kinds that a technician can switch off for a sender, in the order that they're shown.
pub type Ignorable = shrinkage | low_variety | high_variety | few_shared | sameness | empty_files

pub fn Kind.is_among(self, ignored: [Ignorable]) -> Bool {
  match self {
    :shrinkage => ignored.has(:shrinkage)
    :low_variety => ignored.has(:low_variety)
    :high_variety => ignored.has(:high_variety)
    :few_shared => ignored.has(:few_shared)
    :sameness => ignored.has(:sameness)
    :empty_files => ignored.has(:empty_files)
    :damaged | :missed => false
  }
}

pub type Warning { pub readonly kind: Kind, pub readonly measured: Int, pub readonly limit: Int }
  // There's no warning about a measurement that's within its limit, or just on it.
  claim if @kind is :high_variety | :empty_files | :damaged | :missed {
    @measured > @limit
  } else {
    @measured < @limit
  }

pub Warning is store.Row
pub Warning is Equal

pub fn Warning.if_crossed(kind: Kind, measured: Int, limit: Int) -> Warning? {
  claim (result is not none)
    == if kind is :high_variety | :empty_files | :damaged | :missed {
      measured > limit
    } else {
      measured < limit
    }

  claim if result is some(it) {
    it.kind == kind and it.measured == measured and it.limit == limit
  }

  is_crossed = if kind.is_minimum { measured < limit } else { measured > limit }
  if is_crossed { Warning { kind, measured, limit } } else { none }
}

pub fn Warning.message(self) -> Text {
  // It has both numbers, and neither can be taken for the other.
  claim result.contains("measured {@measured}") and result.contains("the limit of {@limit}")

  side = if @kind.is_minimum { "below" } else { "above" }
  "{@kind.title}: measured {@measured}{@kind.unit}, {side} the limit of {@limit}."
}
