// Finds the few selectors that might fit an object, by their id or prefix and their last label.

import ./rules { Label, Selector, fits }
import ./world { Fields, Value }

// The numbers of the selectors that have one id or prefix.
type Shelf {
  unlabeled: List<Size> = [],
  labeled: Map<Text, Map<Value, List<Size>>> = Map(),  // By their last label's field and value.
}

fn Shelf.add(edit self, label: Label?, number: Size) {
  claim @holds(label, number)
  claim every other: Label?, earlier: Size {
    if (old self).holds(other, earlier) { @holds(other, earlier) }
  }

  if label is some(Label { field, value }) {
    @labeled.get_or_insert(field, Map()).get_or_insert(value, []).push(number)
  } else {
    @unlabeled.push(number)
  }
}

// A missing object fits whatever a selector's labels are.
fn Shelf.collect(self, fields: read Fields?, edit found: List<Size>) {
  claim every number in old found { found.has(number) }
  claim every label: Label?, number: Size {
    if @holds(label, number) and is_met(label, fields) { found.has(number) }
  }

  found.extend(@unlabeled)
  for field, by_value in @labeled {
    invariant every label: Label, number: Size {
      if @holds(label, number) and is_met(label, fields) and not _rest.has(label.field) {
        found.has(number)
      }
    }

    if fields is none {
      found.append(by_value.values().flatten())
    } else if fields?.get(field) is some(value) and by_value.get(value) is some(numbers) {
      found.extend(numbers)
    }
  }
}

pub type RuleIndex { shelves: Map<Text, Shelf> = Map(), prefix_sizes: Set<Int> = Set() }

pub fn RuleIndex.new() -> RuleIndex { RuleIndex {} }

pub fn RuleIndex.add(edit self, selector: Selector, number: Size) {
  claim @holds(selector, number)
  claim every other: Selector, earlier: Size {
    if (old self).holds(other, earlier) { @holds(other, earlier) }
  }

  @shelves.get_or_insert(text_of(selector), Shelf {}).add(selector.labels.last(), number)
  if selector.ids is :starting_with(prefix) { @prefix_sizes.add(prefix.size) }
}

// Returns the number of every selector that fits the object, and perhaps some others.
pub fn RuleIndex.find(self, id: Str, fields: read Fields?) -> List<Size> {
  claim every selector: Selector, number: Size {
    if @holds(selector, number) and fits(selector, id, fields) { result.has(number) }
  }

  var found = List<Size>()
  if @shelves.get(id) is some(shelf) { shelf.collect(fields, edit found) }
  for size in @prefix_sizes {
    invariant every selector: Selector, number: Size {
      if @holds(selector, number) and fits(selector, id, fields) {
        found.has(number)
          or (text_of(selector).size < id.size and _rest.has(text_of(selector).size))
      }
    }

    prove every prefix: Text {
      if prefix.size == size and id.starts_with(prefix) { id.first_bytes(size) == prefix }
    } by {
      utf8_match(id.bytes, prefix.bytes, 0)
    }

    if size < id.size and @shelves.get(id.first_bytes(size)) is some(shelf) {
      shelf.collect(fields, edit found)
    }
  }

  found
}

fn text_of(selector: Selector) -> Str {
  match selector.ids {
    :exactly(text) | :starting_with(text) => text
  }
}

// The rest is for claims.

pub spec fn RuleIndex.holds(self, selector: Selector, number: Size) -> Bool {
  opaque

  @shelves.get(text_of(selector)) is some(shelf)
    and shelf.holds(selector.labels.last(), number)
    and if selector.ids is :starting_with(prefix) { @prefix_sizes.has(prefix.size) }
}

spec fn Shelf.holds(self, label: Label?, number: Size) -> Bool {
  Label { field, value } = label else return @unlabeled.has(number)
  @labeled.get(field) is some(by_value)
    and by_value.get(value) is some(numbers)
    and numbers.has(number)
}

spec fn is_met(label: Label?, fields: Fields?) -> Bool {
  if label is some(last) and fields is some(existing) { existing.get(last.field) == last.value }
}
