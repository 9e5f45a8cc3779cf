# Live Bulletin Running Order
This is a TCP server for a news bulletin that splits into state segments and then rejoins the national
broadcast. It helps every region to reach that join at the same second. Producers write and reorder
stories while directors take them to air. Each studio and prompter mirrors its own running order, which
says how many seconds over or under it is, and which stories to drop or add. Every change is on disk
before it's confirmed or mirrored.

These words mean the same here as in the code:
- A **bulletin** is divided into **segments**, and each ends at a fixed time, its **join**. In a **split**
  segment each region airs its own stories, and in any other they all take the national broadcast.
- A **feed** is what one studio puts to air. It has its region's name, or is called `national`.
- A **block** is one feed's part of one segment.
- A story's **place** is its entry in one block, with its presenter, role and priority. Regions share a
  story by each giving it a place.
- A place's **role** is `required`, `optional` or `standby`. A standby story stays in the order, but isn't
  timed and doesn't air.
- An **introduction** is a story that leads into another, its **report**. It's a **tease** if other
  stories air between the two.
- A **version** is one feed's view of a bulletin, and a **mirror** is a client's live copy of it.

## Running it
This example runs in bash on Linux. First, build the server and start it with a token for each of three jobs:
```sh
stet build
token() { od -An -N16 -tx1 /dev/urandom | tr -d ' '; }
PRODUCER=$(token) DIRECTOR=$(token) MONITOR=$(token)
TOKENS="producer:$PRODUCER,director.national:$DIRECTOR,monitor:$MONITOR" \
  tmp/main --listen 127.0.0.1:7700 --data data &
sleep 1
```
A producer plans a one-minute split that starts in ten minutes. This prints `OK` seven times:
```sh
now=$(date +%s)
in_minutes() { date -u -d "@$((now + $1 * 60))" +%FT%TZ; }
exec 3<> /dev/tcp/127.0.0.1/7700
cat >&3 <<END
AUTH $PRODUCER
CREATE seven {"regions":["nsw","vic"],"starts":"$(in_minutes 10)","segments":[{"name":"states","split":true,"join":"$(in_minutes 11)"}]}
PRESENTER seven {"name":"ann","words_per_minute":180}
WRITE seven {"story":"storm","title":"Storm","script":["A storm has hit the coast."],"clip_seconds":58}
WRITE seven {"story":"koala","title":"Koala","clip_seconds":20}
PLACE seven {"feed":"nsw","segment":"states","story":"storm","presenter":"ann"}
PLACE seven {"feed":"nsw","segment":"states","story":"koala","presenter":"ann","role":"optional"}
END
head -n 7 <&3
```
A monitor in the New South Wales studio mirrors that feed:
```sh
exec 4<> /dev/tcp/127.0.0.1/7700
cat >&4 <<END
AUTH $MONITOR
WATCH seven {"feed":"nsw"}
END
head -n 3 <&4
```
After two `OK`s, its `MIRROR` line says that the block is 20 seconds too long, and what to do about it:
`"over":20,"advice":{"drop":["koala"],"add":[],"leaves":0}`.

The national director now takes the split to air, without waiting for its time:
```sh
exec 5<> /dev/tcp/127.0.0.1/7700
cat >&5 <<END
AUTH $DIRECTOR
BEGIN seven {"segment":"states"}
END
head -n 2 <&5
head -n 1 <&4
```
The director gets two `OK`s, and the monitor is sent another `MIRROR` line without asking. That has
`"on_air":{"story":"storm"`, and its `over` is now negative, because the segment began early. Stop the
server with `kill $!`. The bulletin stays in the folder `data`, so remove that to run the example again.

`TOKENS` is a list of `job:token` pairs, with commas between. A job is `producer`, `director.FEED`,
`prompter.FEED` or `monitor`, and may have several tokens. There's no TLS, so keep the server on the
station's own network.

## The protocol
The first line is `AUTH token`. `LIST` returns the bulletins' names. Every other request is a line
with a verb, a bulletin's name and a JSON object, which can be left out if it's empty. Each gets one
line in reply, in order: `OK`, `OK json` or `ERR code message`.

| Job | Verb | Fields (`?` if optional) | What it does |
|-|-|-|-|
| any | `SHOW` | feed | Returns that feed's version, as `order` and `stories` |
| any | `WATCH` | feed | Mirrors that version, instead of any earlier one |
| producer | `CREATE` | regions, starts, segments: [name, split?, join, slack?] | Makes a bulletin. A segment ends at its `join` |
| producer | `DELETE` | | Deletes a bulletin that isn't on air |
| producer | `PRESENTER` | name, words_per_minute | Adds a presenter, or changes their speed |
| producer | `WRITE` | story, replaces?, title, script?, clip_seconds?, introduces? | Writes the whole story. `script` is a list of prompter lines, and `replaces` is the revision that you started from |
| producer | `CORRECT` | from, to | Replaces a name in every title and script, apart from what has aired, and returns the `stories` that changed and any that it `skipped` |
| producer | `DISCARD` | story | Deletes a story that nothing uses |
| producer | `PLACE` | feed, story, segment, before?, presenter, role?, priority? | Puts a story in a running order, as `required` (the default), `optional` or `standby`. To share it, place it in several regions |
| producer | `MOVE` | feed, story, segment, before? | Reorders it. Without `before`, it goes last |
| producer | `SET` | feed, story, presenter?, role?, priority? | Changes who reads it, its role or its priority |
| producer | `REMOVE` | feed, story | Takes it out of that feed's running order |
| producer | `ACCEPT` | feed, segment, drop?, add? | Applies advice in one step, if it's still safe |
| producer | `SLACK` | feed, segment, seconds | Changes one block's slack, until its segment is over |
| director.national | `BEGIN` | segment | Takes every feed into the next segment, and its first story there |
| director.national | `FINISH` | | Ends the bulletin |
| director.FEED | `ADVANCE` | feed, from? | Ends the story on air, which `from` has to name, and starts the next |
| prompter.FEED | `SCROLL` | feed, story, line | Moves the prompter to a line, counting from 0 |

Names are lower-case letters, digits and hyphens. Times are RFC 3339, and are sent back in UTC.
Requests may end with LF, or CR and LF. Split what the server sends only at LF, because U+0085 and U+2028
in a title or a script are sent unescaped.

### Mirrors
After `WATCH`, a `MIRROR json` line arrives whenever the version changes, between any replies. To
apply one, replace your `order`, add or replace the `stories` that it has, and forget those in
`removed`. The first has every story. A slow mirror skips to the latest version, so it may not see each
step between. `GONE` means that the bulletin was deleted.

A region's version has the national segments and its own part of each split. The national version has
every region's, and the stories that aren't placed yet. Each block in `order.blocks` has these fields:

- `segment`, `feed` and `join` say which block it is, and its `stage` is `past`, `current` or `future`.
- `over` is the seconds by which it will miss its join, or did. It's negative when it's under.
- `slack` is the seconds by which it may be under.
- `advice` is there if a change would help. It has the stories to `drop` and `add`, and the `over` that
  it `leaves`.
- `aired` lists the stories that have ended, and when they `started` and `ended`.
- `on_air` is there while a story is. It has its prompter's `line`, and when it probably `ends`.
- `waiting` lists the rest, each with its `role`, its `priority`, its `seconds`, when it probably
  `starts`, and its `back_time`, which is when it must start to make the join.

**A story that the join cut off looks as if it fitted.** It ends when the next segment begins, so if
that's on time, its block's `over` becomes 0. Nothing marks the story as cut off, and placing it again
for those viewers gets `ERR repeated`. A past block in which nothing aired has no `over` field.

A story on air is forecast from when its prompter reached the current line, so a scroll usually starts
that line, and the clip after it, again. **A nudge doesn't.** If the prompter scrolls up from the
furthest line that it has reached, and is back on it within 5 seconds by any route above it, the
forecast is as if it had never left. That's counted in the clock's whole seconds, and includes exactly 5.
While it's away, or if it's any later, `over` counts the whole clip again.

### Refusals and failures
A request that gets any of these codes has changed nothing, except perhaps after `unsure`.

| Code | What it means |
|-|-|
| `sign_in` | The first line wasn't `AUTH` with a known token. The connection is closed. |
| `busy` | The job has all the connections that it may, or the client has to wait before it tries another token. The connection is closed. |
| `malformed` | The line isn't a request, or a field is missing, unknown or out of range. |
| `forbidden` | Your job doesn't allow that request. |
| `no_bulletin`, `no_feed`, `no_segment`, `no_story`, `no_presenter` | The request names one that doesn't exist. |
| `no_report` | `introduces` has to name another story that exists. |
| `no_line` | The script has no such line. |
| `exists` | A bulletin already has that name. |
| `bad_regions` | Each region needs a name of its own, other than `national`. |
| `bad_segments` | Each segment needs a name of its own. |
| `bad_time` | Each segment must last from a second to an hour, between 1970 and 3000. |
| `stale` | `replaces` isn't the story's latest revision, or an `ADVANCE` or a `SCROLL` doesn't name the story on air. |
| `wrong_feed` | Only regions air a split segment, and only `national` airs the others. |
| `not_placed` | The story, or the one in `before`, isn't waiting to air there. |
| `repeated` | Some viewers would see that story twice. |
| `in_use` | The story can't be discarded, because it's placed or has an introduction. |
| `aired` | That would change what has aired, or a line that a prompter has reached. |
| `past` | That segment is over. |
| `unsafe` | The rules for advice don't allow those changes now. |
| `not_next` | That segment isn't the next one. |
| `off_air` | The bulletin hasn't begun, or has finished. |
| `on_air` | The bulletin can't be deleted while it's on air. |
| `full` | The change would go over a limit (see "Limits"). |
| `not_saved` | The server couldn't save the change. |
| `unsure` | The change may or may not have been saved. |

A change may also have been saved if no reply comes. It's safe to repeat a `WRITE`, `BEGIN` or `ADVANCE`,
which is refused the second time if the first changed anything, unless the story has since been
discarded, or the feed has run out of stories again. As it closes a connection, the server may send
`BYE full` if it has no room, `BYE stopping` if it's shutting down, or `BYE too_long` for too long a line.

### Editing stories
**What has aired is fixed.** Once a story has ended in any region, none of it can change, even if it was
cut short or another region has yet to air it. While it's on air, only the lines below the furthest that
any prompter has reached can change.

**Take care when you reuse a name.** A story's revisions start again at 1 once it's discarded, or its
bulletin is deleted. A `WRITE` from an old copy can then replace the new story, if their revisions
happen to match.

### Correcting a name
One request corrects a name in the title and script of every story, whether it's placed or not:
```
CORRECT seven {"from":"Smyth","to":"Smith"}
OK {"stories":["koala","storm"]}
```
The reply lists the stories that changed, sorted by name, and may be empty. Each goes up by one
revision, and its timings follow the new text. They're saved and mirrored together, as one change.

- `from` may be several words. It matches exactly, case included, and never across two lines. Text
  that only looks the same doesn't match, such as a no-break space for a space, or `e` with a combining
  accent for `ë`.
- It doesn't match next to a letter or digit of any alphabet, and an accent is part of its letter. So
  `Ann` matches in `Ann's`, but not in `Anna`, `JoAnn` or `Ann2`.
- `from` and `to` have to differ, and each is 1 to 500 bytes with no control characters. If a title, a
  line or the bulletin's scripts would get too long, the reply is `ERR full`, and nothing changes.

**What has aired keeps the old spelling.** A correction leaves the text that's fixed, and corrects all the
rest. The reply then also has `skipped`, the stories with a match that was left, sorted by name, so
that you can warn their presenters. A story can be in both lists, and `skipped` is left out if it's empty:
```
OK {"stories":["koala","storm"],"skipped":["storm"]}
```

**If `to` contains `from`, a name that's already right is changed too.** Correcting `Wagga` to
`Wagga Wagga` turns `Wagga Wagga` into four of them. So look before you send such a correction, or repeat
it after `unsure` or no reply.

### Advice
Advice suggests optional stories to drop and standby ones to add, so that a block makes its join. Nothing
changes until a producer sends it back in an `ACCEPT`, which puts the dropped stories on standby and
makes the added ones optional.

Advice never drops a report whose introduction its viewers will get, but it has these limits:
- It never drops an optional tease or introduction for a required report in the same block.
- It may add a tease that was passed over, or a report that's placed ahead of its introduction.
- It may drop an introduction whose report is across a join, but never adds one back, and an `ACCEPT`
  that tries gets `ERR unsafe`. Use `SET` for that.

**Have a tease name the report itself** in `introduces`, and not the report's introduction. Advice
then drops all three together, if they're optional and in one block. A tease that names the
introduction is dropped only by itself, and is never added.

### Priorities and slack
These tell advice what matters, and how close is close enough. Neither changes a join, a back time or
`over`, and `ACCEPT` looks at neither.

- A story's **priority** is from 1 (the default) to 5, where 5 matters most. Give it in `PLACE` or
  `SET`. Each region gives a shared story its own. Advice drops a story above priority 1 only if
  dropping less important ones wouldn't make the join.
- A block's **slack** is how many seconds under it may be, from 0 (the default) to 600. A segment in
  `CREATE` gives its blocks one to start with, and `SLACK` changes one block's, even on air. A block
  that's within its slack gets no advice, but slack never excuses being over.

**A story that's left at priority 1 may be swapped out just for a closer fit.** Say that a two-minute
block has a budget story of 90 seconds and an optional fete of 20, with a koala of 30 on standby. It's
10 seconds under, so the advice is to drop the fete and add the koala. Either of these stops that. The
first says that the fete is worth keeping, and the second that the weather can fill 10 seconds:
```
SET seven {"feed":"nsw","story":"fete","priority":2}
SLACK seven {"feed":"nsw","segment":"states","seconds":10}
```
Advice makes the join first, then drops as few important stories as it can, and then leaves out as few
promised reports as it can. After that it comes as near to the slack as it can, makes the fewest
changes, and adds the most important stories. NOTES.md has the exact steps.

### Promised reports
A report is *promised* if any of its block's viewers has seen an introduction to it, or will see one
ahead of it. A story that's itself an introduction never is. Advice adds a promised report that's on
standby sooner than a closer fit, and will drop stories of priority 1 to make room. If the introduction
is optional, advice may drop that instead, but an `ACCEPT` that does both gets `ERR unsafe`.

**Advice can still leave a promised report out, and doesn't warn you.** That happens when:
- The block already makes its join within its slack, and so gets no advice.
- The report would make the block miss its join, or miss it by more. Any standby introductions ahead of
  it in the block are added with it, so those have to fit too.
- Making room would drop more stories above priority 1, or more important ones, than the join needs.
- There's room for only some of the promised reports.
- The report would come between another introduction and its own report.
- A segment began so early that its block has over two hours to fill (see NOTES.md).

### Limits
The server holds 1,000 bulletins. Each can have 16 regions, 24 segments of up to an hour, 100
presenters, 500 stories with 1 MiB of scripts, and 1,000 places in its running orders. A script can
have 200 lines of 500 bytes, a clip can last an hour, and a presenter reads 60 to 400 words a minute.
A title can have 500 bytes too. A request can be 128 KiB, counting its JSON escapes.

**Stored bulletins need memory,** so delete the old ones. At 256M, about 180 bulletins with 1 MB of
scripts each made an `ADVANCE` get `ERR not_saved`.

A job, with all of its tokens together, may hold half of the connections that the server has room
for, rounded down. Each feed's director is a job of its own, and so is its prompter. A further `AUTH`
gets `ERR busy`, and its connection is closed. Nobody who has signed in is put off, and a
connection stops counting once it ends. The server has room for two connections for each MiB of memory,
if `ulimit -Hn` allows, so `STET_MEMORY=256M` gives 512. Several jobs together can still fill it, and a
new client then gets `BYE full`. Rule 13 in NOTES.md gives the other way that it can fill.

**A client that reads nothing for 5 seconds, while the server is waiting to send it more, is reset.** A
mirror that's only idle stays connected. Until then, a client that has stopped partway through a version
holds a *turn* to send. Each job has one turn of its own, and they all share one spare turn for each 64
connections that the server has room for, which is 8 at 256M. While the spare turns are all held, each
job's connections queue for its own. So a job is only held up by its own slow or stalled clients. Its
`SHOW`s then wait, its mirrors skip ahead when their turn comes, and a mirror's other requests can each
take a second longer. At 256M, 256 stalled monitors can hold up the rest of the monitors for about two
minutes.

**A program that has several connections should read them all at once.** If it waits on just one, then
another of the same job may be holding the turn, and will be reset for not reading.

A turn can take 7 MiB with the largest bulletin, so allow that much memory for each job in `TOKENS`. At
256M that bulletin leaves room for about a dozen jobs to stall at once, and more could exhaust it.

## What's proved
`stet prove` shows that the rules below hold for every input, and `stet test --scripts` runs the tests.
The proofs don't cover parsing a request or writing JSON. They take the store's word for how it keeps
rows, and say nothing of a call that panics. Most say what a request does if it's accepted. That it's
accepted when it should be is only tested, except for `BEGIN`.

- **Shared stories.** Every version has the bulletin's one copy of each story that it carries. At any
  one second, every region has the same national blocks, and the national version has each region's
  block just as that region does. An update turns the version that a client was last sent into
  exactly the latest one, however far behind it has fallen.
- **What has aired.** No command changes a story that has ended in any region, or the record of it,
  short of deleting a whole bulletin that's off air. No producer's command changes what's on air,
  where a prompter is, or any line down to the furthest that a prompter has reached. A finished
  bulletin stays finished, and a bulletin's regions and joins stay as they were asked for.
- **Advice** drops only optional stories and adds only standby ones. It never drops a report whose
  introduction those viewers have seen or will see, and never adds an introduction unless its report
  will follow it in that block. It never adds a report while it drops an introduction to it, unless that
  report is itself an introduction. `ACCEPT` keeps to the same rules, and changes only the roles of the
  named stories in that one block. Every required story stays required. A block that makes its join
  and is within its slack gets no advice.
- **Introductions.** Neither advice nor `ACCEPT` puts an unrelated story between an introduction and a
  report that was to follow it directly for any region's viewers, even across a join. The introduction
  may be waiting, on air or the last story that they saw. One that's on standby only protects a report
  in its own block.
- **Blocks and timing.** A version has one block for each part that its viewers see. A block has what
  aired, what's on air with its prompter's line, and the waiting stories in order, each at its own
  presenter's speed. From any story's back time, it and those after it reach the join on the second.
  From its forecast start, they miss the join by `over`. A block shows its own slack and its stories'
  priorities, and its join, back times and `over` would be the same with any others.
- **Cues.** `BEGIN` is accepted for the next segment of an unfinished bulletin, and for no other. It
  ends all that's on air, and starts each feed's first story that isn't on standby, all at the same
  second. `ADVANCE` ends the story that it names and starts that feed's next. `SCROLL` puts the
  prompter on the line that it names.
- **Edits.** `WRITE` keeps the story as it was sent, and only over the revision that it names. `PLACE`,
  `MOVE`, `SET` and `REMOVE` change the place that they name, and leave the others in their order.
  A place has the priority that `PLACE` or `SET` gave it, which `MOVE`, `WRITE` and `ACCEPT` keep.
  `DISCARD` deletes only the story that it names. `SLACK` changes only the slack of the block that it
  names, in a segment that isn't over, and no other edit changes a slack. An edit or a correction
  that's refused changes nothing.
- **Corrections.** `CORRECT` replaces each match, from left to right, in every title and line that may
  still change (see "Correcting a name"). It changes no other text, and no story's name, clip, report
  or place. It lists just the stories that changed, and each goes up by one revision. It lists as
  `skipped` just those with a match in text that can't change.
- **Who may do what.** Every change is a command, which runs as the job that its connection signed in
  as. Only producers create, edit or delete. A prompter only scrolls its own feed, and a director only
  ends and starts its own feed's stories, except that the national director begins each segment and
  finishes for all. No director reorders the stories that are waiting. A monitor changes nothing. A
  change gets `OK` only once the store says it's saved.
- **Consistency.** Every change keeps these true: a placed or aired story exists, and so do its
  presenter and any report that it introduces; no viewer gets a story twice; a feed has at most one
  story on air; a prompter is within its script; and a story's `words` is its script's count. So a
  mirror finds each story, presenter and line that it looks up. Data that's loaded from disk isn't
  checked for these again.

The rules on what has aired, on staying finished and on fixed joins are also checked at run time, as
each change is saved.

## What's only tested
Tests check each of these, but no proof covers them:
- Each line is parsed correctly, and a token's name gives the right job.
- A request reaches the right edit, cue or version with its own bulletin, and what the edit or cue did
  is put back in the store.
- Each refusal has the right code, and a correction's lists are sorted and reach the reply.
- Advice is given when a change would help, can be accepted, and `leaves` what it says. It makes the
  join if it can, spares important stories, adds promised reports and follows the rest of its steps.
  The tests compare it with every change that `ACCEPT` would take. Just two facts are proved of its
  search: it never picks more seconds than it's given to fill, and it keeps a story above priority 1 if
  there's time for all that matter as much. Giving the search the right stories, priorities and time is
  only tested.
- A bulletin that an older build saved opens, with the default priorities and slack.
- A script is split into the right words, and the segment on air is forecast from its prompter and the
  clock.
- The server remembers what it last sent each mirror, and updates are written out and delivered.
- Confirmed changes survive crashes and races.
- A crowd of monitors doesn't hold up a prompter. It's only proved that no version is built without
  taking a turn.
- Clients that stop reading don't cost another job a connection, a reply or an update.
  test/stalled.stet runs crowds of them against the built server, with 256M.
- A job gets exactly half of the connections, and gets each one back. It's only proved that no request
  is served unless its connection is counted against a limit.
- The other limits hold. test/run.stet runs the largest bulletin, with 40 mirrors, through the built
  server.
