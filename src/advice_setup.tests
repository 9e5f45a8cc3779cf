// What the tests of advice share. Unless they say otherwise, they use NSW's part of the split.
import ./names { Name }
import ./newsroom { Clip, Newsroom, TestBlockId, schedule_with }

// The three-minute split, with a required story of this length in NSW.
pub fn with_lead(seconds: Int) -> Newsroom {
  var room = Newsroom()
  room.add_clip("nsw", "states", "lead", seconds)
  room
}

// NSW's part of the split is this long, and has these clips.
pub fn with_block(length: Int, clips: [Clip]) -> Newsroom {
  var room = Newsroom(schedule_with(states: length))
  room.add_clips("nsw", "states", clips)
  room
}

pub fn advice_in(room: Newsroom, feed: Name = "nsw", segment: Str = "states") -> Text {
  advice = room.block(feed, segment).advice else return "none"
  "drop [{advice.drop.join(" ")}] add [{advice.add.join(" ")}] leaves {advice.leaves}"
}

pub fn over_in(room: Newsroom, id: TestBlockId = :nsw) -> Int {
  room.block_at(id).over else panic("it's timed")
}
