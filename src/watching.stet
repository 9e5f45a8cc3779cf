// Runs a connection's mirror, between its requests and while it waits to send a reply.
import json
import tasks
import server/listener
import ./mirror { Mirror }
import ./names { Name, clock_second }
import ./protocol { View, max_line_size }
import ./sending { Sender }
import ./state { database }
import ./story { Story }
import ./version { Version }

// Sends updates until a request has arrived. It fails with a Refusal if the bulletin is deleted.
// Each update is worked out from the latest state, so a slow client skips ahead and needs no queue.
pub fn follow(edit connection: listener.Connection, sender: Sender, edit mirror: Mirror) {
  view = mirror.view
  loop {
    // The watch comes first, so that no change can fall between the read and the wait.
    news = database.watch(state => state.is_missing(view.bulletin)) catch _ {
      fail listener.EndReason.aborted
    }

    // The timings can change with each second, even if nothing else does.
    next_second = Moment.from_seconds(clock_second(Clock.now()) + 1)
    if not sender.send_version(edit connection, view, 1s, latest => line_for(edit mirror, latest)) {
      mirror.forget_outdated(current_stories(view))
    }

    loop {
      connection.mark_idle()
      if connection.buffered().has('\n') or connection.buffered_size() > max_line_size { return }
      if listener.is_draining() { fail listener.EndReason.draining }
      timeout = min(next_second - Clock.now(), 1s)
      if connection.wait_for_more_input_or(news.key, timeout, () => news.is_due()) is not :input {
        break
      }
    }
  }
}

// Returns the line that brings the client up to date, which is empty if it already is.
fn line_for(edit mirror: Mirror, take latest: Version) -> Text {
  update = mirror.catch_up(latest) else return ""
  "MIRROR {json.encode(update)}\n"
}

// A mirror falls behind during this wait, so each second it lets go of its outdated stories.
pub fn while_mirror_waits<E>(edit mirror: Mirror?, wait: fn() fails E) fails E {
  edit watched = mirror else return wait()
  tasks.cancel_when_with(edit watched, wait, behind => {
    while tasks.sleep(1s) is :woke { behind.forget_outdated(current_stories(behind.view)) }
  })
}

// A bulletin that has been deleted has none.
fn current_stories(view: View) -> Map<Name, Frozen<Story>> {
  database.state().plan(view.bulletin).stories catch _ { Map() }
}
