// The part of a bulletin that producers edit. Each story is kept once, however many regions carry
// it.
import json { Json }
import server/store
import ./advice_rules { is_ahead_of, will_air }
import ./aired
import ./as_run { AsRun }
import ./consistency
import ./correction { Corrected, Correction, correct }
import ./fixed { fixed_in }
import ./lead_in
import ./names { Name, share_viewers }
import ./refusal { Refusal }
import ./safe_changes
import ./schedule { BlockId, Schedule, Slack }
import ./story { ClipSeconds, Line, Script, Story, WordsPerMinute, count_words }

const max_presenters = 100
const max_places = 1_000  // counting those that have aired
const max_total_script_size = 1 << 20

// Take care in raising this: with this many, the costs in fit.stet's `Prices` only just fit an Int.
pub const max_stories = 500

// A standby story keeps its place in the order, but isn't timed and doesn't air.
pub type Role = required | optional | standby

// How much a story matters to advice. 5 matters most.
pub type Priority = Int where 1 <= it <= 5

// A story's place in one feed's running order.
pub data Place { block: BlockId, story: Name, presenter: Name, role: Role, priority: Priority = 1 }

pub Place is store.Row { block as "lane" }

pub type Plan {
  pub readonly schedule: Schedule,
  pub readonly presenters: Map<Name, WordsPerMinute> = Map(),
  pub readonly stories: Map<Name, Frozen<Story>> = Map(),  // shared with the mirrors
  // Each block's places are in order. A place leaves this list when its story goes on air.
  pub readonly places: List<Place> = [],
  // A block that isn't here still has its segment's starting slack.
  pub readonly slacks: Map<BlockId, Slack> = Map(),
}

pub Plan is store.Row { places as "slots" }

pub fn Plan.new(schedule: Schedule) -> Plan { Plan { schedule } }

pub type Edit =
  | presenter(Presenter)
  | write(Draft)
  | correct(Correction)
  | discard(Discard)
  | place(Placement)
  | move(Move)
  | set(Setting)
  | remove(Removal)
  | accept(Acceptance)
  | slack(SlackSetting)

pub data Presenter is Json { name: Name, words_per_minute: WordsPerMinute }

pub data Draft is Json {
  story: Name,
  replaces: Size = 0,  // the revision that the producer started from, or 0 for a new story
  title: Line,
  script: Script = [],
  clip_seconds: ClipSeconds = 0,
  introduces: Name?,
}

pub data Discard is Json { story: Name }

pub data Placement is Json {
  feed: Name,
  story: Name,
  segment: Name,
  before: Name?,  // the story that will follow it, or none for the end of the segment
  presenter: Name,
  role: Role = :required,
  priority: Priority = 1,
}

// A story is in a feed at most once, so these find its place by those two names.
pub data Move is Json { feed: Name, story: Name, segment: Name, before: Name? }
pub data Removal is Json { feed: Name, story: Name }

pub data Setting is Json {
  feed: Name,
  story: Name,
  presenter: Name?,
  role: Role?,
  priority: Priority??,  // A plain optional would take a null as if it had been left out.
} where priority is not some(none), "priority must be 1 to 5"

pub data Acceptance is Json {
  feed: Name,
  segment: Name,
  drop: List<Name> = [],
  add: List<Name> = [],
}

pub data SlackSetting is Json { feed: Name, segment: Name, seconds: Slack }

// An edit that's refused may be left half done, so discard the Plan.
pub fn Plan.apply(edit self, change: Edit, as_run: AsRun) -> Corrected? {
  claim aired.is_kept(as_run, old self, self)
  claim if succeeds and consistency.holds(old self, as_run) { consistency.holds(self, as_run) }
  claim change is :slack(_) or identical(@slacks, old @slacks)

  match change {
    :presenter(presenter) => @set_presenter(presenter)
    :write(draft) => @write(draft, as_run)
    :correct(correction) => return correct(edit self, correction, as_run)
    :discard(discard) => @discard(discard.story, as_run)
    :place(placement) => @place(placement, as_run)
    :move(move) => @move(move, as_run)
    :set(setting) => @set(setting)
    :remove(removal) => @remove(removal)
    :accept(acceptance) => @accept(acceptance, as_run)
    :slack(setting) => @set_slack(setting, as_run)
  }

  none
}

// ## Presenters and stories

pub fn Plan.story(self, name: Name) -> read Story {
  @stories.get(name) else panic("a story that's placed or has aired is never discarded")
}

pub fn Plan.speed_of(self, presenter: Name) -> WordsPerMinute {
  @presenters.get(presenter) else panic("a presenter is never removed")
}

fn Plan.set_presenter(edit self, presenter: Presenter) {
  claim if succeeds {
    @presenters.get(presenter.name) == presenter.words_per_minute
  }

  if not @presenters.has(presenter.name) and @presenters.size >= max_presenters {
    fail Refusal.full
  }

  @presenters[presenter.name] = presenter.words_per_minute
}

pub fn Plan.write(edit self, draft: Draft, as_run: AsRun) {
  // The story is as it was sent, and replaces the revision that the producer saw.
  claim if succeeds {
    draft.replaces == ((old @stories).get(draft.story)?.revision else 0)
      and @stories.get(draft.story) is some(written)
      and written.revision == draft.replaces + 1
      and written.title == draft.title
      and written.script == draft.script
      and written.clip_seconds == draft.clip_seconds
      and written.introduces == draft.introduces
  }

  claim @differs_only_in_stories(old self)
  claim every other: Name {
    other == draft.story or @stories.get(other) == (old @stories).get(other)
  }

  // Otherwise one producer's rewrite could silently undo another's.
  if draft.replaces != (@stories.get(draft.story)?.revision else 0) { fail Refusal.stale }
  if draft.introduces is some(report) and (report == draft.story or not @stories.has(report)) {
    fail Refusal.no_report
  }

  rewritten = Story {
    title: draft.title,
    script: draft.script,
    clip_seconds: draft.clip_seconds,
    introduces: draft.introduces,
    revision: draft.replaces + 1,
    words: count_words(draft.script),
  }

  if @stories.get(draft.story) is some(current)
      and not fixed_in(as_run, draft.story).allows_rewrite(current, rewritten) {
    fail Refusal.aired
  }

  if not @has_room_for(draft.story, rewritten) { fail Refusal.full }
  @stories[draft.story] = Frozen.of(rewritten)
}

fn Plan.has_room_for(self, name: Name, rewritten: Story) -> Bool {
  var count = 1, script_size = rewritten.script_size()
  for other_name, other in @stories {
    if other_name == name { continue }
    count += 1
    script_size += other.script_size()
  }

  count <= max_stories and script_size <= max_total_script_size
}

fn Plan.discard(edit self, name: Name, as_run: AsRun) {
  // It deletes that story, and nothing else.
  claim if succeeds { not @stories.has(name) }
  claim @differs_only_in_stories(old self)
  claim every other: Name {
    other == name or @stories.get(other) == (old @stories).get(other)
  }

  if not @stories.has(name) { fail Refusal.no_story }
  if as_run.airings.any(airing => airing.story == name) { fail Refusal.aired }
  is_placed = @places.any(place => place.story == name)
  if is_placed or @stories.any((_, other) => other.introduces == name) { fail Refusal.in_use }
  @stories.swap_remove(name)
}

pub spec fn Plan.differs_only_in_stories(self, other: Plan) -> Bool {
  identical(self, Plan { ..other, stories: @stories })
}

// ## The running order

pub fn Plan.places_in(self, block: BlockId) -> List<Place> {
  @places.filter(place => place.block == block)
}

// Removes the block's next story, so that it can go on air.
pub fn Plan.remove_next(edit self, block: BlockId) -> Place? {
  @places.remove(
    try @places.find_where(place => place.block == block and place.role is not :standby)
  )
}

fn Plan.find_place(self, feed: Name, name: Name) -> Size {
  @places.find_where(place => place.block.feed == feed and place.story == name)
    else fail Refusal.not_placed
}

fn Plan.place(edit self, placement: Placement, as_run: AsRun) {
  // The story goes where it was asked to, and the others keep their order.
  claim if succeeds {
    any at, place in @places {
      @places.without(at) == old @places
        and place.story == placement.story
        and place.presenter == placement.presenter
        and place.role == placement.role
        and place.priority == placement.priority
        and is_at(self, at, placement.feed, placement.segment, placement.before)
    }
  }

  Placement { feed, story: name, segment, before, presenter, role, priority } = placement
  block = @schedule.find_block(segment, feed)
  if not @stories.has(name) { fail Refusal.no_story }
  if not @presenters.has(presenter) { fail Refusal.no_presenter }
  is_repeat = @places.any(place => place.story == name and share_viewers(place.block.feed, feed))
    or as_run.airings.any(airing => airing.story == name and share_viewers(airing.block.feed, feed))
  if is_repeat { fail Refusal.repeated }

  if @places.size + as_run.airings.size >= max_places { fail Refusal.full }
  @insert(Place { block, story: name, presenter, role, priority }, before, as_run)
}

fn Plan.move(edit self, move: Move, as_run: AsRun) {
  // The story keeps its presenter, role and priority, and the others keep their order.
  claim if succeeds {
    any from, place in old @places {
      place.story == move.story and place.block.feed == move.feed and any at, moved in @places {
        @places.without(at) == (old @places).without(from)
          and moved == Place { ..place, block: moved.block }
          and is_at(self, at, move.feed, move.segment, move.before)
      }
    }
  }

  block = @schedule.find_block(move.segment, move.feed)
  place = @places.remove(@find_place(move.feed, move.story))
  @insert(Place { ..place, block }, move.before, as_run)
}

// The place at this position is in that block, and is either just ahead of `before` or last.
spec fn is_at(plan: Plan, at: Int, feed: Name, segment: Name, before: Name?) -> Bool {
  place = plan.places.get(at) else return false
  place.block.feed == feed
    and plan.schedule.segments.get(place.block.segment)?.name == segment
    and match plan.places.get(at + 1) {
      some(next) => next.block == place.block and before == next.story
      none => before is none
    }
}

fn Plan.insert(edit self, place: Place, before: Name?, as_run: AsRun) {
  if as_run.is_past(place.block.segment) { fail Refusal.past }
  next = before else return @places.push(place)
  at = @places.find_where(other => other.block == place.block and other.story == next)
    else fail Refusal.not_placed
  @places.insert(at, place)
}

fn Plan.set(edit self, setting: Setting) {
  claim if succeeds {
    any at, place in old @places {
      place.story == setting.story
        and place.block.feed == setting.feed
        and @places == (old @places).with_item_at(at, Place {
          ..place,
          presenter: setting.presenter else place.presenter,
          role: setting.role else place.role,
          priority: if setting.priority is some(some(given)) { given } else { place.priority },
        })
    }
  }

  at = @find_place(setting.feed, setting.story)
  if setting.presenter is some(presenter) {
    if not @presenters.has(presenter) { fail Refusal.no_presenter }
    @places[at].presenter = presenter
  }

  if setting.role is some(role) { @places[at].role = role }
  if setting.priority is some(some(priority)) { @places[at].priority = priority }
}

fn Plan.remove(edit self, removal: Removal) {
  claim if succeeds {
    any at, place in old @places {
      place.story == removal.story
        and place.block.feed == removal.feed
        and @places == (old @places).without(at)
    }
  }

  _ = @places.remove(@find_place(removal.feed, removal.story))
}

// A dropped story goes on standby and an added one becomes optional, so either can be undone.
fn Plan.accept(edit self, acceptance: Acceptance, as_run: AsRun) {
  claim if succeeds {
    safe_changes.allows(drop: acceptance.drop, add: acceptance.add) returned true
  }

  // Only the named stories in that one block change, and only in their roles.
  claim identical(self, Plan { ..old self, places: @places }) and @places.size == old @places.size
  claim if succeeds {
    every i, place in old @places {
      @places[i] == Place { ..place, role: role_after(@schedule, acceptance, place) }
    }
  }

  // Every required story, in every block, is still required.
  claim every i, place in old @places {
    if place.role is :required { @places[i] == place }
  }

  // No introduction is left without its report, whether the one was added or the other dropped.
  claim every i, place in old @places {
    if place.role is not :standby and @places[i].role is :standby {
      not is_introduced(self, as_run, place)
    }
  }

  claim every i, place in old @places {
    if place.role is :standby and @places[i].role is not :standby { has_report(self, place) }
  }

  // Where a report was next after its introduction, viewers get nothing unrelated between the two.
  claim every region in @schedule.regions {
    every to, report in old @places {
      every from in -1..@places.size {
        if lead_in.is_lead_in(old self, as_run, region, from, to) {
          every at, place in @places {
            if lead_in.is_between(old self, as_run, region, from, at, to) {
              place.role is :standby or @stories.get(place.story)?.introduces == report.story
            }
          }
        }
      }
    }
  }

  Acceptance { feed, segment, drop, add } = acceptance
  block = @schedule.find_block(segment, feed)
  if as_run.is_past(block.segment) { fail Refusal.past }
  if not safe_changes.allows(self, as_run, block, drop, add) { fail Refusal.unsafe }

  for edit place in @places {
    if place.block != block { continue }
    match place.role {
      :optional => if drop.has(place.story) { place.role = :standby }
      :standby => if add.has(place.story) { place.role = :optional }
      :required => {}
    }
  }
}

spec fn role_after(schedule: Schedule, acceptance: Acceptance, place: Place) -> Role {
  is_in_block = place.block.feed == acceptance.feed
    and schedule.segments.find_where(segment => segment.name == acceptance.segment)
      == place.block.segment
  if is_in_block and place.role is :optional and acceptance.drop.has(place.story) {
    return :standby
  }

  if is_in_block and place.role is :standby and acceptance.add.has(place.story) { return :optional }
  place.role
}

// Whether any of this place's viewers has seen an introduction to its story, or is due to.
spec fn is_introduced(plan: Plan, as_run: AsRun, report: Place) -> Bool {
  (any airing in as_run.airings {
    share_viewers(airing.block.feed, report.block.feed)
      and plan.stories.get(airing.story)?.introduces == report.story
  })
    or any place in plan.places {
      will_air(as_run, place)
        and share_viewers(place.block.feed, report.block.feed)
        and plan.stories.get(place.story)?.introduces == report.story
    }
}

// If this place's story is an introduction, its report is later in the same block, and isn't on
// standby.
spec fn has_report(plan: Plan, introduction: Place) -> Bool {
  report = plan.stories.get(introduction.story)?.introduces else return true
  is_ahead_of(plan.places, introduction.block, introduction.story, report)
    and any place in plan.places {
      place.block == introduction.block and place.story == report and place.role is not :standby
    }
}

// ## Slack

pub fn Plan.slack_in(self, block: BlockId) -> Slack {
  @slacks.get(block) else @schedule.segments[block.segment].starting_slack
}

fn Plan.set_slack(edit self, setting: SlackSetting, as_run: AsRun) {
  // It changes that one block's slack and nothing else, and only until the segment is over.
  claim identical(self, Plan { ..old self, slacks: @slacks })
  claim if succeeds {
    any at, segment in @schedule.segments {
      segment.name == setting.segment and not as_run.is_past(at) and every other: BlockId {
        is_named = other.segment == at and other.feed == setting.feed
        @slacks.get(other) == if is_named { setting.seconds } else { (old @slacks).get(other) }
      }
    }
  }

  block = @schedule.find_block(setting.segment, setting.feed)
  if as_run.is_past(block.segment) { fail Refusal.past }
  @slacks[block] = setting.seconds
}
