// Keeps a client's copy of a version up to date. Each update has the whole running order, which is
// small, and only the stories that have changed. So a client never sees half of a change.
import json { Json }
import ./names { Name }
import ./protocol { View }
import ./story { Story }
import ./version { Order, Version }

pub data Update is Json { order: Order, stories: Map<Name, Frozen<Story>>, removed: List<Name> }

// What a client is watching, and what it has been sent of it.
pub type Mirror {
  pub readonly view: View,
  sent: Version? = none,      // the last that was sent, without its outdated stories
  outdated: List<Name> = [],  // the names of those stories
}

pub fn Mirror.new(view: View) -> Mirror {
  claim describes(result, none)

  Mirror { view }
}

// Returns the update to send, or none if the client is up to date.
pub fn Mirror.catch_up(edit self, take latest: Version) -> Update? {
  update = try @update_to(latest)
  @sent = latest
  @outdated = []
  update
}

fn Mirror.update_to(self, latest: Version) -> Update? {
  // A client that applies each update has exactly the latest version.
  claim (result is none) == (@sent == latest and @outdated.is_empty())
  claim if result is some(update) { update.order == latest.order }
  claim every held: Version? {
    if describes(self, held) {
      match result {
        some(update) => every name: Name {
          story_after(held, update, name) == latest.stories.get(name)
        }
        none => held == latest
      }
    }
  }

  sent = @sent else return Update { order: latest.order, stories: latest.stories, removed: [] }
  if sent == latest and @outdated.is_empty() { return none }

  var stories = copy latest.stories
  stories.retain((name, story) => sent.stories.get(name) != story)
  names = sent.stories.keys() + @outdated
  Update {
    order: latest.order,
    stories,
    removed: names.filter(name => not latest.stories.has(name)),
  }
}

// Lets go of the stories that the bulletin no longer has, which will have to be sent again anyway.
// Otherwise each mirror that has fallen behind could keep a different copy of every script alive.
pub fn Mirror.forget_outdated(edit self, current: Map<Name, Frozen<Story>>) {
  claim every held: Version? {
    if describes(old self, held) { describes(self, held) }
  }

  claim if @sent is some(kept) {
    every name, story in kept.stories { current.get(name) == story }
  }

  edit sent = @sent else return
  names = sent.stories.keys()
  sent.stories.retain((name, story) => current.get(name) == story)
  @outdated += names.filter(name => not sent.stories.has(name))
}

// `held` is the version that the client has.
spec fn describes(mirror: Mirror, held: Version?) -> Bool {
  sent = mirror.sent else return held is none
  held is some(version) and version.order == sent.order and every name: Name {
    match sent.stories.get(name) {
      some(story) => version.stories.get(name) == story
      none => version.stories.has(name) == mirror.outdated.has(name)
    }
  }
}

spec fn story_after(held: Version?, update: Update, name: Name) -> Frozen<Story>? {
  if update.removed.has(name) { return none }
  if update.stories.has(name) { return update.stories.get(name) }
  (try held).stories.get(name)
}
