// The names and times that every other module uses.

// Names a bulletin, a segment, a feed, a story or a presenter.
pub type Name = Text where is_name(it), "must be 1 to 40 lower-case letters, digits and hyphens"

fn is_name(text: Str) -> Bool {
  1 <= text.size <= 40 and text.bytes.all(c => c is 'a'..='z' | '0'..='9' | '-')
}

// A feed is what one studio puts to air. Each region has one, and so does the national studio.
pub const national: Name = "national"

pub fn share_viewers(a: Name, b: Name) -> Bool {
  claim result == any region: Name { is_seen_in(region, a) and is_seen_in(region, b) }

  a == b or a == national or b == national
}

spec fn is_seen_in(region: Name, feed: Name) -> Bool { feed == national or feed == region }

// A time, in whole seconds since 1970. The last is the start of the year 3000.
pub type Second = Int where 0 <= it <= 32_503_680_000

// Drops any fraction of a second.
pub fn second_of(moment: Moment) -> Second? { Second.of(moment.seconds()) }

pub fn clock_second(now: Moment) -> Second {
  second_of(now) else panic("the machine's clock is between 1970 and 3000")
}
