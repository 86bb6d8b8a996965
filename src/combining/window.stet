// Searches for the steps that make a part of a change, working from left to right.
//
// Some step has to mend the first token that differs from the after side, so the search tries those
// that reach it. Any other is a detour, which only helps if it lets a later step fit, as renaming
// `get` does in `db.get(a)` → `await db.fetch(a)`.

import ../holes { Span }
import ../runs { common_prefix }
import ./budget { Budget }
import ./marks { Marked, Site }
import ./rewrite { Rewrite }

// A step, as the search finds it: the rewrite with this id put `tokens` in place of `span`.
pub data Splice { id: Size, span: Span, tokens: List<Text> }

// The text agrees with `after` up to `start`, and no step begins ahead of that. The steps have to
// make it a start of `after`, or all of it if the window is the last.
pub data Window { rewrites: [read Rewrite], after: [Text], start: Size, is_last: Bool }

// A search is unfinished if more detours, or a larger budget, might have found the steps.
pub type Outcome = found(List<Splice>) | impossible | unfinished

// How far a search has come: how many of the text's first tokens agree with the after side, the
// most that ever did, how many of its last tokens no step has touched, and how many detours it may
// make before it has to get further.
data Progress { agreed: Size, furthest: Size, untouched: Size, detours: Size }

// `agreed` is what the progress would be after the step.
data Move { rewrite: Size, site: Site, agreed: Size, is_detour: Bool }

// The moves that are yet to be tried, with the best last.
data Node { progress: Progress, moves: List<Move> }

// A move that has been made from a node, and what takes it back.
data Branch { node: Node, splice: Splice, made: Span, was: Marked }

// A token that's stored costs memory as well as time.
const cost_to_keep = 16

// Leaves the text as the steps made it, or else as it was.
pub fn Window.search(self, edit text: Marked, detours: Size, edit budget: Budget) -> Outcome {
  proved require @start <= min(text.tokens.size, @after.size)

  agreed = @start + common_prefix(text.tokens[@start..], @after[@start..])
  first = Progress { agreed, furthest: agreed, untouched: text.tokens.size, detours }
  var node = @node(first, text.tokens, edit budget), path = List<Branch>()
  var seen = Set<(Progress, Marked)>(), needs_detours = false
  while not @is_done(node.progress, text.tokens) {
    if node.progress.detours == 0 { needs_detours = true }
    if budget.spend(1) and node.moves.pop() is some(move) {
      span = move.site.span
      progress = node.progress.after(move, text.tokens.size - span.end, detours)
      was = text.part(span)
      made = @rewrites[move.rewrite].step(move.site, edit text) else continue
      splice = Splice { id: @rewrites[move.rewrite].id(), span, tokens: made.of(text.tokens) }
      path.push(Branch { node, splice, made, was })

      // The same steps in another order lead to the same text.
      unsettled = text.part(progress.unsettled(text.tokens.size))
      _ = budget.spend(cost_to_keep * (span.size() + made.size() + unsettled.tokens.size))
      is_new = seen.add((progress, unsettled))
      node = if is_new {
        @node(progress, text.tokens, edit budget)
      } else {
        Node { progress, moves: [] }
      }
    } else if take path.pop() is some(branch) {
      text.replace(branch.made, branch.was)
      node = branch.node
    } else {
      return if needs_detours or budget.left == 0 { :unfinished } else { :impossible }
    }
  }

  :found(path.map(branch => branch.splice))
}

fn Window.is_done(self, progress: Progress, tokens: [Text]) -> Bool {
  progress.agreed == tokens.size and (not @is_last or tokens.size == @after.size)
}

fn Progress.after(self, move: Move, behind: Size, most_detours: Size) -> Progress {
  Progress {
    agreed: move.agreed,
    furthest: max(@furthest, move.agreed),
    untouched: min(@untouched, behind),
    detours: if move.agreed > @furthest { most_detours } else { @detours - Int(move.is_detour) },
  }
}

// The tokens that steps have touched, and that don't agree with the after side yet.
fn Progress.unsettled(self, size: Size) -> Span {
  Span { start: @agreed, end: max(@agreed, size - @untouched) }
}

fn Window.node(self, progress: Progress, tokens: [Text], edit budget: Budget) -> Node {
  var moves = List<Move>()
  if @is_done(progress, tokens) { return Node { progress, moves } }

  last_start = if progress.detours > 0 { tokens.size } else { progress.agreed }
  for number, rewrite in @rewrites {
    for start in reverse @start..last_start + 1 {
      if not budget.spend(1) { break }
      for site in take rewrite.sites(tokens, start, edit budget) {
        if not budget.spend(cost_to_keep + site.span.size()) { break }
        move = @move(number, site, progress.agreed, tokens) else continue
        if progress.detours > 0 or not move.is_detour { moves.push(move) }
      }
    }
  }

  moves.sort_by(move => move.rank(progress.agreed))
  moves.reverse()
  Node { progress, moves }
}

// Moves that get further come first, and detours last, with the nearest ahead of the others.
fn Move.rank(self, agreed: Size) -> (Int, Int) {
  if @is_detour { (2, (@site.span.start - agreed).abs()) } else { (Int(@agreed <= agreed), 0) }
}

// Returns none if the step would change nothing.
fn Window.move(self, rewrite: Size, take site: Site, agreed: Size, tokens: [Text]) -> Move? {
  Span { start, end } = site.span
  made = @rewrites[rewrite].made_at(site, tokens)
  if made == tokens[start..end] { return none }
  if start > agreed { return Move { rewrite, site, agreed, is_detour: true } }

  matched = common_prefix(made, @after[start..])
  var reached = start + matched
  if matched == made.size { reached += common_prefix(tokens[end..], @after[reached..]) }

  // A step that gets no further may still put the right filling here, for another to edit.
  writes_wrong_token = made.get(matched) is some(token) and @rewrites[rewrite].gain_of(token) > 0
  is_direct = reached > agreed or (agreed < end and not writes_wrong_token)
  Move { rewrite, site, agreed: reached, is_detour: not is_direct }
}
