// What the viewer is told when an edit is refused.
import widgets/toasts
import ./world { Refusal }

table message_of(refusal: Refusal) -> Str {
  :full     => "No stack has room for another cube."
  :empty    => "No stack has a cube to spare."
  :pinned   => "A pinned stack is in the way."
  :lopsided => "This outline isn't the same on both sides."
}

// An edit that's held is refused in every frame, but one toast at a time is enough.
pub action explain(refusal: Refusal) {
  skip if running for refusal

  toasts.show(message_of(refusal), duration: 3s)
  await sleep(3s)
}
