// Why a class has no version at some length. explaining.stet puts each into words.

pub type Misfit =
  | essential_left_out(name: Text)
  | too_short(longest: Int)  // with every pose at its longest
  | too_long(shortest: Int)  // with only what can't be dropped, at its shortest
  | inexact                  // No choice of poses adds up.
  | gave_up                  // There may be a choice that does.
