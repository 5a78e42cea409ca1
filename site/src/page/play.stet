// The tale that's being played.
import ../rules/tale { Tale }
import ../story/lines { Line, beat_count }

pub var tale = Tale()

// How many panels have gone by.
pub live position = @tale.lap() * beat_count + @tale.beat

pub live can_step_back = @tale.beat > 0

pub fn step_on() { @tale.step_on() }

pub fn step_back() { @tale.step_back() }

pub fn say(line: Line) { @tale.say(line) }
