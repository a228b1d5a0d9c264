import random { Rng }
import ./block { block_size }
import ./group { write_lane }
import ./sample_blocks { fp8_bytes, one_unit, whole }

// An fp8 group that has these blocks in one lane, and zeros in the others.
fn group_with(blocks: [Block], lane: Int) -> List<u8> {
  bytes = fp8_bytes(blocks)
  var group = List.filled(bytes.size * group_size, u8(0))
  write_lane(edit group, lane, bytes)
  group
}

test "doubles are used for just as long as they're exact" {
  query = [one_unit(1, 0); 3]
  for gap in 0..100 {
    lane = gap % group_size
    group = group_with([one_unit(1, gap), one_unit(1, 0), one_unit(-1, gap)], lane)
    expect score_group(query, group, :fp8, none)[lane] == 1.0
    in_doubt: List<Lane> = if gap >= 52 { [lane] } else { [] }
    expect draft_in_doubles(query, group, :fp8).doubtful_lanes() == in_doubt
  }
}

test "a block of zeros doesn't call for the wide accumulator, though its scale is the smallest" {
  group = group_with([Block { scale: 0, codes: [0; block_size] }, one_unit(1, 0)], 0)
  draft = draft_in_doubles([one_unit(1, 0); 2], group, :fp8)
  expect draft.doubtful_lanes() == [] and draft.scores[0] == 1.0
}

// A mean's terms may be far apart, as when most of its dimensions are almost zero.
test "an ordinary mean doesn't call for the wide accumulator, though no double holds its total" {
  var rng = random.new(1)
  for gap in 0..=120 {
    query = List.filled_by(24, _ => random_block(edit rng, whole))
    mean = List.filled_by(24, i => random_block(edit rng, whole - u8(i % 2 * gap)))
    mean_dot = MeanDot.new(query, fp8_bytes(mean), :fp8)
    group = group_with(List.filled_by(24, _ => random_block(edit rng, whole - 3)), gap % group_size)
    draft = draft_in_doubles(query, group, :fp8).plus(mean_dot.estimate)
    expect draft.doubtful_lanes() == []
    expect draft.scores == reference_scores(query, group, :fp8, mean_dot)
  }
}

fn random_block(edit rng: Rng, scale: u8) -> Block {
  var codes = [u8(0); block_size]
  for edit code in codes { code = u8(rng.below(256)) }
  Block { scale, codes }
}
