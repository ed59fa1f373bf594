// The rules for one square of four soundings, with row 0 drawn at the top.
//
// An outline keeps deep water on its right. That decides, for each crossed side, whether the
// outline comes in or goes out there, so neighboring squares always agree.

pub type Side = top | right | bottom | left

// Which of a square's soundings are deeper than the level.
pub data Corners { top_left: Bool, top_right: Bool, bottom_right: Bool, bottom_left: Bool }

// Whether a side's two ends are deep, in clockwise order around the square.
fn Corners.ends(self, side: Side) -> (Bool, Bool) {
  match side {
    :top => (@top_left, @top_right)
    :right => (@top_right, @bottom_right)
    :bottom => (@bottom_right, @bottom_left)
    :left => (@bottom_left, @top_left)
  }
}

pub fn Corners.is_entry(self, side: Side) -> Bool { @ends(side) == (true, false) }

pub spec fn Corners.is_exit(self, side: Side) -> Bool { @ends(side) == (false, true) }

// A saddle has its deep corners on one diagonal and its shallow ones on the other. It's the only
// kind of square that holds two pieces of outline.
pub fn Corners.is_saddle(self) -> Bool {
  @top_left == @bottom_right and @top_right == @bottom_left and @top_left != @top_right
}

// Returns the side by which an outline leaves. It turns right if it can, so in a saddle it cuts off
// a deep corner and leaves the two shoals joined.
pub fn Corners.exit(self, entry: Side) -> Side {
  claim if @is_entry(entry) { @is_exit(result) }

  match entry {
    :top => if not @bottom_left { :left } else if not @bottom_right { :bottom } else { :right }
    :right => if not @top_left { :top } else if not @bottom_left { :left } else { :bottom }
    :bottom => if not @top_right { :right } else if not @top_left { :top } else { :left }
    :left => if not @bottom_right { :bottom } else if not @top_right { :right } else { :top }
  }
}

// Outlines never merge inside a square, and none starts there.
pub proof fn each_exit_has_one_entry(corners: Corners, exit: Side) {
  claim if corners.is_exit(exit) {
    Side.all.count(entry => corners.is_entry(entry) and corners.exit(entry) == exit) == 1
  }
}

// If two diagonal corners are shallow, no outline passes between them. One that did would show a
// channel where nobody has sounded one.
pub proof fn shoals_stay_joined(corners: Corners, entry: Side) {
  require corners.is_entry(entry)

  claim if not corners.top_left and not corners.bottom_right {
    (entry is :top | :right) == (corners.exit(entry) is :top | :right)
  }

  claim if not corners.top_right and not corners.bottom_left {
    (entry is :top | :left) == (corners.exit(entry) is :top | :left)
  }
}
