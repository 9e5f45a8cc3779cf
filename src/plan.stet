// The part of a bulletin that producers edit. Each story is kept once, however many regions carry
// it.
import json { Json }
import server/store
import ./names { Name }
import ./refusal { Refusal }
import ./schedule { Schedule }
import ./story { ClipSeconds, Line, Script, Story, WordsPerMinute }

const max_presenters = 100
const max_stories = 500
const max_total_script_size = 1 << 20

pub type Plan {
  pub readonly schedule: Schedule,
  pub readonly presenters: Map<Name, WordsPerMinute> = Map(),
  pub readonly stories: Map<Name, Story> = Map(),
}

pub Plan is store.Row

pub fn Plan.new(schedule: Schedule) -> Plan { Plan { schedule } }

pub type Edit = presenter(Presenter) | write(Draft)

pub data Presenter is Json { name: Name, words_per_minute: WordsPerMinute }

pub data Draft is Json {
  story: Name,
  replaces: Size = 0,  // the revision that the producer started from, or 0 for a new story
  title: Line,
  script: Script = [],
  clip_seconds: ClipSeconds = 0,
  introduces: Name?,
}

pub fn Plan.apply(edit self, change: Edit) {
  match change {
    :presenter(presenter) => @set_presenter(presenter)
    :write(draft) => @write(draft)
  }
}

// ## Presenters and stories

fn Plan.set_presenter(edit self, presenter: Presenter) {
  if not @presenters.has(presenter.name) and @presenters.size >= max_presenters {
    fail Refusal.full
  }

  @presenters[presenter.name] = presenter.words_per_minute
}

fn Plan.write(edit self, draft: Draft) {
  // Otherwise one producer's rewrite could silently undo another's.
  if draft.replaces != (@stories.get(draft.story)?.revision else 0) { fail Refusal.stale }
  if draft.introduces is some(report) and (report == draft.story or not @stories.has(report)) {
    fail Refusal.no_report
  }

  rewritten = Story {
    title: draft.title,
    script: draft.script,
    clip_seconds: draft.clip_seconds,
    introduces: draft.introduces,
    revision: draft.replaces + 1,
  }

  if not @has_room_for(draft.story, rewritten) { fail Refusal.full }
  @stories[draft.story] = rewritten
}

fn Plan.has_room_for(self, name: Name, rewritten: Story) -> Bool {
  var count = 1, script_size = rewritten.script_size()
  for other_name, other in @stories {
    if other_name == name { continue }
    count += 1
    script_size += other.script_size()
  }

  count <= max_stories and script_size <= max_total_script_size
}
