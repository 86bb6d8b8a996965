// Searches for the steps that make a part of a change, working from left to right.
//
// Some step has to mend the first token that differs from the after side, so the search tries those
// that reach it. Any other is a detour, which only helps if it lets a later step fit, as renaming
// `get` does in `db.get(a)` → `await db.fetch(a)`.

import ../budget { Budget }
import ../holes { Span }
import ../runs { common_prefix }
import ./marks { Marked, Site }
import ./rewrite { Rewrite }

// A step, as the search finds it: the rewrite with this id put `tokens` in place of `span`.
pub data Splice { id: Size, span: Span, tokens: List<Text> }

// The text agrees with `after` up to `start`, and no step begins ahead of that. The steps have to
// make it a start of `after`, or all of it if the change has no `later` tokens.
pub data Window { rewrites: [read Rewrite], after: [Text], start: Size, later: [Text] }

// A search is unfinished if more detours, or a larger budget, might have found the steps.
pub type Outcome = found(List<Splice>) | impossible | unfinished

// How far a search has come: how many of the text's first tokens agree with the after side, the
// most that ever did, how many of its last tokens no step has touched, and how many detours it may
// make before it has to get further.
data Progress { agreed: Size, furthest: Size, untouched: Size, detours: Size }

data Move { rewrite: Size, site: Site, gets_further: Bool, is_detour: Bool }

// The moves that are yet to be tried on a text of `size` tokens, with the best last.
data Node { progress: Progress, size: Size, moves: List<Move> }

// A move that has been made from a node, and what takes it back.
data Branch { node: Node, splice: Splice, made: Span, was: Marked }

// A token that's stored costs memory as well as time.
const cost_to_keep = 16

// Leaves the text as the steps made it, or else as it was.
pub fn Window.search(self, edit text: Marked, detours: Size, edit budget: Budget) -> Outcome {
  proved require @start <= min(text.tokens.size, @after.size)
  claim never panics
  claim terminates
  claim budget.left <= old budget.left
  claim if result is :found(_) {
    text.tokens.size <= @after.size
  } else {
    text.tokens.size == old text.tokens.size
  }

  agreed = @agreed_from(@start, text.tokens)
  first = Progress { agreed, furthest: agreed, untouched: text.tokens.size, detours }
  var node = @node(first, text.tokens, edit budget), path = List<Branch>()
  var seen = Set<(Progress, Marked)>(), needs_detours = false
  while not @is_done(node.progress, text.tokens) {
    invariant node.size == text.tokens.size and @can_resume(node) and budget.left <= old budget.left
    invariant leads_from(old text.tokens.size, path, node.size)
    invariant every branch in path { @can_resume(branch.node) }
    decreases (budget.left, path.size)

    if node.progress.detours == 0 { needs_detours = true }
    if budget.spend(1) and node.moves.pop() is some(move) {
      span = move.site.span
      was = text.part(span)
      made = @rewrites[move.rewrite].step(move.site, edit text, @later) else continue
      splice = Splice { id: @rewrites[move.rewrite].id(), span, tokens: made.of(text.tokens) }
      reached = @agreed_from(min(span.start, node.progress.agreed), text.tokens)
      progress = node.progress.after(move, reached, text.tokens.size - made.end, detours)
      path.push(Branch { node, splice, made, was })

      // The same steps in another order lead to the same text.
      unsettled = text.part(progress.unsettled(text.tokens.size))
      budget.spend(cost_to_keep * (span.size() + made.size() + unsettled.tokens.size))
      is_new = seen.add((progress, unsettled))
      node = if is_new {
        @node(progress, text.tokens, edit budget)
      } else {
        Node { progress, size: text.tokens.size, moves: [] }
      }
    } else if take path.pop() is some(branch) {
      text.replace(branch.made, branch.was)
      node = branch.node
    } else {
      return if needs_detours or budget.left == 0 { :unfinished } else { :impossible }
    }
  }

  :found(path.map(branch => branch.splice))
}

fn Window.agreed_from(self, start: Size, tokens: [Text]) -> Size {
  proved require start <= min(tokens.size, @after.size)
  claim result <= min(tokens.size, @after.size)

  start + common_prefix(tokens[start..], @after[start..])
}

fn Window.is_done(self, progress: Progress, tokens: [Text]) -> Bool {
  progress.agreed == tokens.size and (not @later.is_empty() or tokens.size == @after.size)
}

fn Progress.after(self, move: Move, agreed: Size, behind: Size, most_detours: Size) -> Progress {
  proved require @detours > 0 or not move.is_detour

  Progress {
    agreed,
    furthest: max(@furthest, agreed),
    untouched: min(@untouched, behind),
    detours: if agreed > @furthest { most_detours } else { @detours - Int(move.is_detour) },
  }
}

// The tokens that steps have touched, and that don't agree with the after side yet.
fn Progress.unsettled(self, size: Size) -> Span {
  Span { start: @agreed, end: max(@agreed, size - @untouched) }
}

fn Window.node(self, progress: Progress, tokens: [Text], edit budget: Budget) -> Node {
  proved require progress.agreed <= min(tokens.size, @after.size)
  claim never panics
  claim result.size == tokens.size and @can_resume(result) and budget.left <= old budget.left

  var moves = List<Move>()
  if @is_done(progress, tokens) { return Node { progress, size: tokens.size, moves } }

  last_start = if progress.detours > 0 { tokens.size } else { progress.agreed }
  for number, rewrite in @rewrites {
    invariant @can_make(moves, progress, tokens.size) and budget.left <= old budget.left

    for start in reverse @start..last_start + 1 {
      if not budget.spend(1) { break }
      for site in take rewrite.sites(tokens, start, edit budget) {
        if not budget.spend(cost_to_keep + site.span.size()) { break }
        move = @move(number, site, progress.agreed, tokens) else continue
        if progress.detours > 0 or not move.is_detour { moves.push(move) }
      }
    }
  }

  moves.sort_by(move => move.rank(progress.agreed))
  moves.reverse()
  Node { progress, size: tokens.size, moves }
}

// Moves that get further come first, and detours last, with the nearest ahead of the others.
fn Move.rank(self, agreed: Size) -> (Int, Int) {
  if @is_detour { (2, (@site.span.start - agreed).abs()) } else { (Int(not @gets_further), 0) }
}

// Returns none if the step would change nothing.
fn Window.move(self, rewrite: Size, take site: Site, agreed: Size, tokens: [Text]) -> Move? {
  proved require rewrite < @rewrites.size and agreed <= @after.size
  proved require site.is_for(@rewrites[rewrite].effect.pattern.before, tokens)
  claim if result is some(move) { move.rewrite == rewrite and move.site == old site }

  Span { start, end } = site.span
  made = @rewrites[rewrite].made_at(site, tokens)
  if made.size == end - start and agreeing(made, tokens[start..]) == made.size { return none }
  if start > agreed {
    return Move { rewrite, site, gets_further: false, is_detour: true }
  }

  matched = agreeing(made, @after[start..])
  var reached = start + matched
  if matched == made.size { reached += common_prefix(tokens[end..], @after[reached..]) }

  // A step that gets no further may still put the right filling here, for another to edit.
  writes_wrong_token = made.get(matched) is some(token) and @rewrites[rewrite].gain_of(token) > 0
  is_direct = reached > agreed or (agreed < end and not writes_wrong_token)
  Move { rewrite, site, gets_further: reached > agreed, is_detour: not is_direct }
}

// Returns how many of the first tokens are the same.
fn agreeing(made: [Str], tokens: [Text]) -> Size {
  claim result <= min(made.size, tokens.size)

  var size: Size = 0
  while size < made.size and size < tokens.size and made[size] == tokens[size] { size += 1 }
  size
}

spec fn Window.can_resume(self, node: Node) -> Bool {
  node.progress.agreed <= min(node.size, @after.size)
    and @can_make(node.moves, node.progress, node.size)
}

spec fn Window.can_make(self, moves: [Move], progress: Progress, size: Int) -> Bool {
  every move in moves {
    move.rewrite < @rewrites.size
      and move.site.pieces.size == @rewrites[move.rewrite].effect.pattern.before.size
      and move.site.is_within(size)
      and (progress.detours > 0 or not move.is_detour)
  }
}

// Taking the branches back, from a text of `last` tokens, gives each node a text of its size again.
spec fn leads_from(first: Int, path: [Branch], last: Int) -> Bool {
  first == (if path.is_empty() { last } else { path[0].node.size }) and every at, branch in path {
    size = if at + 1 < path.size { path[at + 1].node.size } else { last }
    branch.made.start <= branch.made.end <= size
      and size - (branch.made.end - branch.made.start) + branch.was.tokens.size == branch.node.size
  }
}
