// Helpers that the tests share.

import ./code { Code }

type Few = Int where 1 <= it <= 3

// A shape that's small enough to try every set of its blocks.
pub data SmallCode { groups: Few, group_size: Few, global_parities: Few }

pub fn SmallCode.code(self) -> Code {
  Code { groups: @groups, group_size: @group_size, global_parities: @global_parities }
}
