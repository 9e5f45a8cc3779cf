// Keeps a client's copy of a version up to date. Each update has the whole running order, which is
// small, and only the stories that have changed. So a client never sees half of a change.
import json { Json }
import ./names { Name }
import ./story { Story }
import ./version { Order, Version }

pub data Update is Json { order: Order, stories: Map<Name, Frozen<Story>>, removed: List<Name> }

// `sent` is what the client has, or none at first. Returns none if that's up to date.
pub fn update_from(sent: Version?, latest: Version) -> Update? {
  // A client that applies each update has exactly the latest version.
  claim (result is none) == (sent == latest)
  claim if result is some(update) { update.order == latest.order }
  claim if result is some(update) {
    every name: Name { story_after(sent, update, name) == latest.stories.get(name) }
  }

  earlier = sent else return Update { order: latest.order, stories: latest.stories, removed: [] }
  if earlier == latest { return none }

  var stories = copy latest.stories
  stories.retain((name, story) => earlier.stories.get(name) != story)
  removed = earlier.stories.keys().filter(name => not latest.stories.has(name))
  Update { order: latest.order, stories, removed }
}

spec fn story_after(sent: Version?, update: Update, name: Name) -> Frozen<Story>? {
  if update.removed.has(name) { return none }
  if update.stories.has(name) { return update.stories.get(name) }
  (try sent).stories.get(name)
}
