import random { Rng }
import ./block { block_size }
import ./group { read_lane, write_lane }

// A block whose first element is one unit, under a scale.
fn one_unit(scale: u8, is_negative: Bool = false) -> Block {
  var codes = [u8(0); block_size]
  codes[0] = if is_negative { 0x81 } else { 0x01 }
  Block { scale, codes }
}

// An fp8 group that has these blocks in one lane, and zeros in the others.
fn group_with(blocks: [Block], lane: Int) -> List<u8> {
  var bytes = List.filled(33 * blocks.size, u8(0))
  for number, block in blocks { block.pack(:fp8, edit bytes.chunk(number, 33)) }
  var group = List.filled(bytes.size * group_size, u8(0))
  write_lane(edit group, lane, bytes)
  group
}

// A unit is worth 1 under this scale.
const whole: u8 = 132

test "doubles are used for just as long as they're exact" {
  query = [one_unit(whole); 3]
  for gap in 0..100 {
    lane = gap % group_size
    large = whole + u8(gap)
    group = group_with([one_unit(large), one_unit(whole), one_unit(large, true)], lane)
    expect score_group(query, group, :fp8, none)[lane] == 1.0
    in_doubt: List<Lane> = if gap >= 52 { [lane] } else { [] }
    expect draft_in_doubles(query, group, :fp8).doubtful_lanes() == in_doubt
  }
}

test "a block of zeros doesn't call for the wide accumulator, though its scale is the smallest" {
  group = group_with([Block { scale: 0, codes: [0; block_size] }, one_unit(whole)], 0)
  draft = draft_in_doubles([one_unit(whole); 2], group, :fp8)
  expect draft.doubtful_lanes() == [] and draft.scores[0] == 1.0
}

// A mean's terms may be far apart, as when most of its dimensions are almost zero.
test "an ordinary mean doesn't call for the wide accumulator, though no double holds its total" {
  var rng = random.new(1)
  for gap in 0..=120 {
    query = List.filled_by(24, _ => random_block(edit rng, whole))
    mean = List.filled_by(24, i => random_block(edit rng, whole - u8(i % 2 * gap)))
    mean_dot = MeanDot.new(query, read_lane(group_with(mean, 0), 0), :fp8)
    group = group_with(List.filled_by(24, _ => random_block(edit rng, whole - 3)), gap % group_size)
    draft = draft_in_doubles(query, group, :fp8).plus(mean_dot.estimate)
    expect draft.doubtful_lanes() == []
    expect draft.scores == reference_scores(query, group, :fp8, mean_dot)
  }
}

fn random_block(edit rng: Rng, scale: u8) -> Block {
  var codes = [u8(0); block_size]
  for edit code in codes { code = u8(rng.below(256)) }
  Block { scale, codes }
}
