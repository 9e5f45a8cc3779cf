// Keeps a client's copy of a version up to date. Each update has the whole running order, which is
// small, and only the stories that have changed. So a client never sees half of a change.
import json { Json }
import ./names { Name }
import ./story { Story }
import ./version { Order, Version }

pub data Update is Json { order: Order, stories: Map<Name, Frozen<Story>>, removed: List<Name> }

// What a client was last sent. Of the `outdated` stories, only the names are kept.
pub data Sent { version: Version, outdated: List<Name> = [] }

// `sent` is none at first. Returns none if the client is up to date.
pub fn update_from(sent: Sent?, latest: Version) -> Update? {
  // A client that applies each update has exactly the latest version.
  claim (result is none)
    == (sent is some(earlier) and earlier.version == latest and earlier.outdated.is_empty())
  claim if result is some(update) { update.order == latest.order }
  claim every held: Version? {
    if describes(sent, held) {
      match result {
        some(update) => every name: Name {
          story_after(held, update, name) == latest.stories.get(name)
        }
        none => held == latest
      }
    }
  }

  earlier = sent else return Update { order: latest.order, stories: latest.stories, removed: [] }
  if earlier.version == latest and earlier.outdated.is_empty() { return none }

  var stories = copy latest.stories
  stories.retain((name, story) => earlier.version.stories.get(name) != story)
  names = earlier.version.stories.keys() + earlier.outdated
  Update {
    order: latest.order,
    stories,
    removed: names.filter(name => not latest.stories.has(name)),
  }
}

// Lets go of the stories that the bulletin no longer has, which will have to be sent again anyway.
pub fn Sent.forget_outdated(edit self, current: Map<Name, Frozen<Story>>) {
  claim every held: Version? {
    if describes(old self, held) { describes(self, held) }
  }

  claim every name, story in @version.stories { current.get(name) == story }

  names = @version.stories.keys()
  @version.stories.retain((name, story) => current.get(name) == story)
  @outdated += names.filter(name => not @version.stories.has(name))
}

// `held` is the version that the client has.
spec fn describes(sent: Sent?, held: Version?) -> Bool {
  earlier = sent else return held is none
  held is some(version) and version.order == earlier.version.order and every name: Name {
    match earlier.version.stories.get(name) {
      some(story) => version.stories.get(name) == story
      none => version.stories.has(name) == earlier.outdated.has(name)
    }
  }
}

spec fn story_after(held: Version?, update: Update, name: Name) -> Frozen<Story>? {
  if update.removed.has(name) { return none }
  if update.stories.has(name) { return update.stories.get(name) }
  (try held).stories.get(name)
}
