// Finds the lists of tokens that could hold a pattern, without looking at them all.

// The lists are numbered from 0, in the order that they were added.
pub type Index { lists_by_token: Map<Text, List<Size>>, size: Size }

pub fn Index.new() -> Index { Index { lists_by_token: Map(), size: 0 } }

pub fn Index.add(edit self, tokens: [Text]) {
  for token in tokens {
    edit lists = @lists_by_token.get_or_insert(token, [])
    if lists.last() != @size { lists.push(@size) }
  }

  @size += 1
}

// Returns the numbers of the lists that have every one of these tokens, in order.
pub fn Index.with_all(self, tokens: [Text]) -> List<Size> {
  var postings = List<[Size]>()
  for token in Set.of(tokens) { postings.push(@lists_by_token.get(token) else return []) }
  postings.sort_by(lists => lists.size)

  rarest = postings.first() else return List.filled_by(@size, number => number)
  rarest.filter(number => postings[1..].all(lists => has_sorted(lists, number)))
}

fn has_sorted(numbers: [Size], wanted: Size) -> Bool {
  numbers.get(numbers.partition_point(number => number < wanted)) == wanted
}
