// How a browser counts the items of one numbered list.

// The list's `start` and `reversed`, and the `value` of each item. A browser's numbers have 32
// bits.
pub data Counting { start: i32?, is_reversed: Bool, values: List<i32?> }

pub fn Counting.numbers(self) -> List<i32> {
  claim result.size == @values.size
  claim every at, number in result { number == shown(self, at) }

  var numbers = List<i32>(), next = @first()
  for value in @values {
    number = value else next
    numbers.push(number)
    next = after(number, @is_reversed)
  }

  numbers
}

// Returns a counting that shows the `wanted` numbers, where none means that any will do. It changes
// the start if that helps, and then the value of each item that would still be wrong.
pub fn Counting.showing(self, wanted: [i32?]) -> Counting {
  require wanted.size == @values.size
  claim result.values.size == wanted.size
  claim every at, wish in wanted { wish is none or wish == shown(result, at) }

  started = Counting { ..self, start: @start_for(wanted) }
  var values = List<i32?>(), next = started.first()
  for at, wish in wanted {
    invariant values.size == at and next == next_number(started.first(), @is_reversed, values)
    invariant every i in 0..at {
      wanted[i] is none
        or wanted[i] == (values[i] else next_number(started.first(), @is_reversed, values[..i]))
    }

    value = if wish is none or wish == (@values[at] else next) { @values[at] } else { wish }
    values.push(value)
    next = after(value else next, @is_reversed)
  }

  Counting { ..started, values }
}

// A start has no effect on an item that has a value, or on those after it.
fn Counting.start_for(self, wanted: [i32?]) -> i32? {
  at = wanted.find_where(wish => wish is not none) else return @start
  if @values[..at + 1].any(value => value is not none) { return @start }
  number = Int(try wanted[at])
  start = i32.of(if @is_reversed { number + at } else { number - at })
  if start == @first() { return @start }
  if start == @default_start() { none } else { start }
}

fn Counting.first(self) -> i32 { @start else @default_start() }

fn Counting.default_start(self) -> i32 {
  if @is_reversed { i32(@values.size) } else { 1 }
}

// A browser's count stops at the end of its range.
fn after(number: i32, is_reversed: Bool) -> i32 {
  if is_reversed { number.saturating_sub(1) } else { number.saturating_add(1) }
}

// The number that's shown for the item at this index.
spec fn shown(counting: Counting, at: Int) -> i32 {
  counting.values[at]
    else next_number(counting.first(), counting.is_reversed, counting.values[..at])
}

// The number for an item with no value, after items that have these.
spec fn next_number(first: i32, is_reversed: Bool, values: [i32?]) -> i32 {
  last = values.last() else return first
  after(last else next_number(first, is_reversed, values[..values.size - 1]), is_reversed)
}
