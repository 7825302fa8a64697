test "memory only grows when no freed frame is left" (rounds: List<(u8, u8)>) {
  var frames = Frames.new(4), held = List<Frame>(), most = 0
  for (taken, freed) in rounds {
    for _ in 0..taken % 8 {
      held.push(frames.duplicate(zero_frame, proof_only(:cache(Id.from_number(0), 0))))
    }

    most = max(most, held.size)
    for _ in 0..freed % 8 { frames.release(held.pop() else zero_frame) }
    expect frames.used_count() == held.size and Set.of(held).size == held.size
    expect frames.bytes.size == 4 * (1 + most)
  }
}

test "a private copy is freed when its last holder lets go" {
  var frames = Frames.new(4)
  frame = frames.make_copy(
    zero_frame,
    proof_only((Id.from_number(0), 0)),
    proof_only((Id.from_number(0), 0)),
  )
  count = each(1, 2, 300)
  for i in 1..count { frames.hold(frame, proof_only((Id.from_number(0), i))) }
  for i in 0..count {
    expect frames.hold_count(frame) == count - i and frames.used_count() == 1
    frames.let_go(frame, proof_only((Id.from_number(0), i)))
  }

  expect not frames.is_copy(frame) and frames.used_count() == 0
}
