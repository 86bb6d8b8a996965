// Finds the lists of tokens that could hold a pattern, without looking at them all.

// The lists are numbered from 0, in the order that they were added.
pub type Index { lists_by_token: Map<Text, List<Size>>, pub readonly size: Size }
  claim every _, lists in @lists_by_token { are_rising_below(lists, @size) }

pub spec fn are_rising_below(numbers: [Size], limit: Int) -> Bool {
  every at, number in numbers {
    number < limit and every earlier in 0..at { numbers[earlier] < number }
  }
}

pub fn Index.new() -> Index {
  claim result.size == 0

  Index { lists_by_token: Map(), size: 0 }
}

pub fn Index.add(edit self, tokens: [Text]) {
  proved require @size < 1 << 56
  claim @size == old @size + 1

  for token in tokens {
    invariant every _, lists in @lists_by_token { are_rising_below(lists, @size + 1) }

    edit lists = @lists_by_token.get_or_insert(token, [])
    if lists.last() != @size { lists.push(@size) }
  }

  @size += 1
}

// Returns the numbers of the lists that have every one of these tokens, in order.
pub fn Index.with_all(self, tokens: [Text]) -> List<Size> {
  claim are_rising_below(result, @size)

  var postings = List<[Size]>()
  for token in Set.of(tokens) { postings.push(@lists_by_token.get(token) else return []) }
  postings.sort_by(lists => lists.size)

  rarest = postings.first() else return List.filled_by(@size, number => number)
  rarest.filter(number => postings[1..].all(lists => has_sorted(lists, number)))
}

fn has_sorted(numbers: [Size], wanted: Size) -> Bool {
  numbers.get(numbers.partition_point(number => number < wanted)) == wanted
}
