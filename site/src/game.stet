// Which lane is being played.
import ./rules/lanes

pub var lane_index = 0
pub live lane = lanes.all[@lane_index]

pub fn open_lane(index: Int) { @lane_index = index }
