import ./audit
import ./cases { Case }
import ./expansion
import ./fixtures { TreeOfLookalikes }
import ./layout { lay_out }
import ./matching
import ./outcome { check_searched_plan, pick_startup }
import ./plan { with_size }

type Move = alias(u8) | fallback(u8) | forget

fn Draft.make(edit self, move: Move) {
  ids = List.filled_by(@facts.size, id => Size(id))
  match move {
    :alias(pick) => {
      allowed = ids.filter(id => @may_switch_alias(id))
      if not allowed.is_empty() { @switch_alias(allowed[Int(pick) % allowed.size]) }
    }
    :fallback(pick) => {
      allowed = ids.filter(id => @may_switch_fallback(id))
      if not allowed.is_empty() { @switch_fallback(allowed[Int(pick) % allowed.size]) }
    }
    :forget => @forget_unused()
  }
}

test "any moves give a right plan, which costs what the draft says, and each can be undone" (
  recipe: TreeOfLookalikes,
  picks: List<u8>,
  is_merged: Bool,
  moves: List<Move>,
) {
  tree = recipe.tree()
  sizes = expansion.full_sizes(tree)
  kinds = matching.kinds_of(tree, sizes)
  startup = pick_startup(tree, picks)
  form = if is_merged { matching.merged(tree, kinds) } else { tree }
  start = Case { tree: form, startup }.plan()
  layout = lay_out(form, sizes, startup)
  var draft = Draft.new(tree, sizes, layout, fallback.permitted(tree, kinds, layout), start.table)
  for move in moves.first_items(10) {
    if move is not :forget {
      (before, checkpoint) = (copy draft, draft.checkpoint())
      draft.make(move)
      draft.go_back(checkpoint)
      expect draft == before
    }

    draft.make(move)
    plan = with_size(tree, sizes, draft.items(tree), draft.table(tree))
    check_searched_plan(tree, plan, startup)
    expect audit.passes(plan, tree, startup, draft.evidence(kinds))
    expect draft.cost.bytes() == plan.size.bytes and draft.cost.lines == plan.table.size
    expect draft.cost.fallbacks == plan.table.count(line => line.path.ends_with("/"))
  }
}
