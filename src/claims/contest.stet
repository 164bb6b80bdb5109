// What's proved about luck by comparing two contests. These functions are never run, and are only
// functions because a claim can't change a contest.
part of contest

// The water's seed alone gives the first round's water and the generator for the next round's, and
// the hand's seed alone gives the errors. So the level changes no luck, and a restart moves no
// water.
pub fn luck_goes_by_the_seeds_alone(
  a: Seeds,
  level_a: Level,
  b: Seeds,
  level_b: Level,
) -> ProofOnly<Bool> {
  claim result

  (first, second) = (Contest(a, level_a), Contest(b, level_b))
  spec same_water = first.round == second.round and identical(first.spills, second.spills)
  spec same_errors = identical(first.hand, second.hand)
  proof_only((a.water != b.water or same_water) and (a.hand != b.hand or same_errors))
}

// This error and all later ones depend on the hand alone, and not on the clerk, the shot or the
// score.
pub fn the_hand_plays_no_favorites(
  take a: Contest,
  shot_a: Shot,
  take b: Contest,
  shot_b: Shot,
) -> ProofOnly<Bool> {
  proved require a.round.can_slide(shot_a.kind) and b.round.can_slide(shot_b.kind)
  proved require identical(a.hand, b.hand)
  claim result

  (turn_a, turn_b) = (a.take_turn(shot_a), b.take_turn(shot_b))
  proof_only(turn_a.wobble == turn_b.wobble and identical(a.hand, b.hand))
}

// The next round's water depends on its generator alone, and not on the level or the play so far.
pub fn the_water_plays_no_favorites(take a: Contest, take b: Contest) -> ProofOnly<Bool> {
  proved require a.round.is_over() and not a.is_over() and b.round.is_over() and not b.is_over()
  proved require identical(a.spills, b.spills)
  claim result

  a.start_next_round()
  b.start_next_round()
  proof_only(a.round.counter.wet == b.round.counter.wet and identical(a.spills, b.spills))
}
