// Which pins are marked after they've refused an edit.
import ./outline { Outline, Stack }
import ./pile { Pile }
import ./tiling { half_of_top, is_paved }

// What the viewer asked for. A mirroring has the pile as it stood then, since the shuffle goes on
// changing the twins of the pinned stacks.
pub type RefusedEdit = reshape(Outline) | mirror(Pile)

pub fn RefusedEdit.is_blocked_by(self, pile: Pile, stack: Stack) -> Bool {
  match self {
    :reshape(outline) => pile.is_in_way_of(stack, outline)
    :mirror(then) => then.is_in_way_of_mirror(stack)
  }
}

// A bite hides only the tops of full stacks in the back quarter of the floor, and of empty ones in
// the front quarter. No outline changes those, so every pin that has to be marked is drawn.
pub proof fn pins_in_the_way_are_in_view(pile: Pile, stack: Stack, goal: Outline) {
  require goal.side == pile.outline.side and pile.is_in_way_of(stack, goal)
  claim pile.outline.has(stack) and is_paved(pile.outline, half_of_top(pile, stack))
}

// Nor does mirroring, since the same bite holds their twins.
pub proof fn pins_that_refuse_a_mirror_are_in_view(pile: Pile, stack: Stack) {
  require pile.outline.is_symmetric() and pile.is_in_way_of_mirror(stack)
  claim pile.outline.has(stack) and is_paved(pile.outline, half_of_top(pile, stack))
}
