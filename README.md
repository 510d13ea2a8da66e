# Job Backlog Curves

When a popular post swamps a small social server, deliveries lag for hours. This page draws the
running totals of jobs joining and leaving the queue. The gap upward is the backlog, the gap
sideways is how long a post waited, and each pileup is labeled as a surge, a slowdown or both,
where the counts can show which. It also says when a pileup should clear, how many workers would
have been enough, and what share of jobs went out on time.

It's written in Stet, whose pages are experimental, and has been tried only in Chromium. There's no
server. Pasted counts are kept in the browser until others replace them.

    stet run --watch    # serves the page
    stet prove          # proves the claims
    stet test           # runs the tests, which need Chromium
    stet release        # writes the site to site/dist

## What the counts can support

A summary shouldn't give a cause that the counts don't support. Each of these rules is simple, and
so has a limit.

1. **A small change isn't a cause.** Without a burst, arrivals are named only if they're at least 5%
   above usual, and the build-up had at least 10 jobs more than the usual rate would bring. Workers
   that didn't stop are named only if their work is at least 5% below usual. *Limit:* these are fixed
   floors, and not a test of chance. A long 4% overload is "Cause unclear", and 10 chance jobs can be
   a "Surge".
2. **A burst names the arrivals,** whatever the floors say of the whole build-up. Take the build-up's
   15 minutes running with the most jobs queued, the earliest on a tie, or all of it if it's shorter.
   They're a burst if they had at least 1.5 times the usual rate, and their jobs above that rate come
   to at least 10, and at least a fifth of the pileup's peak backlog. Nothing is rounded. If only this
   rule names the arrivals, the explanation adds those minutes' rate and start. Holes, "Began earlier"
   and counts that were never calm come first. *Limit:* a surge that's spread more thinly, or is small
   beside a long stop, can still be missed, and one after the peak isn't looked at. The usual rate is
   the whole build-up's, so in a long one, a rush that comes every day can be a burst.
3. **A stop names the workers,** even if it was never calm. A stop is five or more minutes running
   in a pileup, each with nothing finished and jobs left waiting, whatever limit you choose. The
   explanation and the summary give the longest, or the earliest on a tie. *Limit:* four minutes
   aren't a stop, and one finished job ends one.
4. **"Began earlier" comes first,** and its stop is given in the same way. *Limit:* a later surge
   or slowdown in that pileup isn't named.
5. **A hole is unknown, and not idle.** A hole is five or more minutes running with no line. Its
   minutes count as 0 in the totals, backlogs and waits, but are never calm. A pileup that has any
   is "Cause unclear", unless it began earlier, and gets no stop and no rates. Its explanation and
   summary say how many of its minutes are in holes, and that its figures may be off. The advice is
   to supply those lines, as zeros if the server was really idle, or if the clocks changed, to give
   the times in UTC or with their offsets. *Limit:* shorter gaps and blank cells are idle, so they
   can be part of a stop. An export that leaves out a real stop's minutes gets no cause. The hour
   that clocks skip in spring is a hole if the times have no offset, and the page can't tell it from
   any other, so the advice always mentions both.
6. **A time of day can't go forward by more than 12 hours** from the line above. That line is
   refused, as either out of order or in need of a date. *Limit:* a longer gap needs its dates in
   the same cells as its times, since a column of dates is ignored.
7. **Three plain numbers that may be minute numbers are refused,** with a request for a header.
   That's a table with no header and at least three lines, whose first number goes up by exactly one
   on every line. A blank cell is 0 here too. *Limit:* minute numbers that skip one, or that have
   only two lines, are still read as jobs queued.
8. **Running totals get a warning** when the queued counts rise at least ten times, and at least ten
   times as often as they fall. Zeros are passed over. *Limit:* a counter that's reset more often
   gets none, and a real, steady climb gets one too.
9. **A pileup lasts until all the jobs that it held up have left,** at every limit. A job is held up
   if it waits over a fifth of the limit, or is still waiting at the end. Stretches that meet are one,
   even if only one of them has a wait that reaches the limit. So a stop, a purge or a hole that those
   jobs wait through is in the pileup. *Limit:* it starts with its first held-up job, which can come
   later with a longer limit. A hole or part of a stop before that isn't in it, though what such a
   hole hides can put its waits off. Stretches stay apart if no held-up job is waiting at the end of
   even one minute between them, so one pileup can begin at the time that another ends.

These must always hold:

- A pileup never ends while a job that it held up is still waiting.
- Arrivals that pass rule 2 are always named, and steady arrivals are never a surge.

## When it will clear, and how many workers it takes

1. **"Workers"** goes from 1.0× to 10.0× in tenths. It isn't saved, and returns to 1.0× when other
   counts open, though not when the limit or the starting backlog changes. *Limit:* it assumes that
   work grows in step with workers, which a struggling database may not allow.
2. **The replay** runs all the counts again, with the same starting backlog and arrivals. Each
   minute can finish its finished count times the setting, rounded down. Discards happen as they
   did, but no more jobs leave than are there, and its waits follow the usual rules. Above 1.0×, the
   chart draws its lower curve dashed, the caliper's readout adds its backlog and wait, and the table
   adds its peak backlog and longest wait within each real pileup. *Limit:* a finished count is taken
   as all that the workers could do, even if they were partly idle. A stop stays a stop, and
   rounding loses a quiet server's gains: 3 jobs a minute are still 3 at 1.3×.
3. **Enough workers** is the lowest setting whose replay keeps all of a pileup's waits under the
   chosen limit. A wait of exactly the limit isn't under it, and nor is any minimum. *Limit:* it's
   for those workers all along, and for that pileup alone. If the counts end in the pileup, the
   replay has to end with no job waiting, however new.
4. **A forecast** is given for a pileup that the counts end in. It uses the pileup's last 15 minutes,
   or all if there are fewer, but only those after its latest stop. The backlog falls each minute by
   their average finished, plus their lowest discard count, minus their average queued. The final
   backlog is divided by that, exactly, and rounded up to whole minutes. In its place, the page may
   say that the counts end in a stop, that it isn't clearing, or that it would take over a day.
   *Limit:* the recent rates may not last, and just after a stop they may be one minute's. A purge
   that fills all of those minutes is expected to go on. Its length runs from the end of the
   counts, and not from when you read it.
5. **Adding workers now** multiplies that average finished by the setting, unrounded, and starts
   from the real final backlog. The page also gives the lowest setting that would clear it in an hour
   or less, which may be 1.0×. It gives neither if the counts end in a stop. *Limit:* the new workers
   are taken to start as the counts end, at full speed.
6. **The summary** ends with the forecast of rule 4, or with what's said in its place. The setting
   never changes it. *Limit:* so it doesn't tell your members of workers that you've just added.
7. **Counts that can't be trusted.** A pileup with a hole gets no replay figures in the table, no
   suggested setting and no forecast. Inconsistent counts get none of this until they're mended. The
   page says why, and so does the summary of a pileup that loses its forecast to a hole. *Limit:* the
   replay still runs through a hole as if it were idle, on the chart and in the readout. What the
   hole hides can put a later pileup's figures off too.

These must always hold:

- The replay's backlog is never negative. At 1.0× its backlogs and waits are the real ones, and a
  higher setting never makes any of them larger.
- A suggested setting does what the page says it would, and no lower setting does.
- No setting or forecast changes a real backlog, wait, pileup or label. A job still waiting at the
  end keeps only its minimum wait.

## The share of jobs that were on time

A line under the chart names the time on show and the limit. It gives how many jobs were queued in
that time, how many were on time, how many were late, and the share that were on time.

1. **A minute's jobs all take the wait that the caliper reads at its end,** even if that wait ends
   after the time on show. They're on time if it's less than the limit under "Count waits of at
   least", and late if it's that long or longer. The starting backlog isn't among the jobs queued.
   *Limit:* the waits are estimates, and a minute's first jobs may have waited more or less than its
   last. Discards count as leaving, so a job that was soon thrown away is on time, and rule 6 warns of
   that.
2. **A job that's still waiting at the end has only a minimum wait, so it's never on time.** It's
   late if that minimum has reached the limit. Otherwise it's neither, and the line says how many
   came too near the end of the counts to tell. They're still among the jobs queued, so the share is
   then given as "at least". *Limit:* one job left waiting does that to all of its minute's jobs, so
   even a healthy server can fall short of 100.0% when the end of the counts is on show.
3. **The share** is a percentage of the jobs queued, rounded down to a tenth, so 100.0% means every
   one. If no jobs were queued, the line says only that, unless there's a hole on show. *Limit:* 0.0%
   can hide a few that were on time.
4. **Above 1.0× workers,** the line adds the replay's share, by the same rules and marked as
   imagined. *Limit:* it has all of the replay's limits.
5. **Counts that can't be trusted.** If any minute on show is in a hole, the line adds that its
   figures may be off. It does so even if no jobs were queued, since a hole is unknown, and not idle.
   Inconsistent counts get no figures until they're mended, whatever is on show, and the line says
   why. *Limit:* a hole that isn't on show gets no warning, though it can put these waits off too.
6. **Discards are given.** Whenever the line gives figures and any jobs were discarded in the time on
   show, it adds how many, and that discards count as leaving, so on time doesn't mean delivered.
   "No jobs were queued" isn't a figure, so it gets no such note. *Limit:* the counts can't tell which
   jobs those were, so the share doesn't change. They may have been queued earlier, and a job on show
   that's discarded later isn't mentioned.

These must always hold:

- A longer limit never lowers the share, and a higher setting never lowers the replay's.
- The line changes no backlog, wait, pileup, label or summary.

## Using it

The page opens on the worst pileup of a made-up week. For your own, choose **Paste counts**:

    time,queued,finished,discarded
    2027-01-05 14:00,310,308,2
    2027-01-05 14:01,1250,470,0

- Drag across the chart, or use the arrow keys, to move the caliper.
- Pan and zoom with the strip at the bottom, or choose a pileup from the table.
- **Tilt** takes away the average arrival rate of the time on show, which enlarges small gaps.
- Slide **Workers**, or choose a setting that a pileup's explanation suggests, to see a replay.
- Quote the line under the chart for the share of the jobs on show that were on time.

On a touch screen, a swipe that scrolls the page changes neither the time on show nor the caliper,
nor Workers. A tap, a sideways drag or a pinch does. *Limit:* the browser decides what scrolls, and a
swipe that sets off more sideways than up or down is a drag. A slider jumps to the finger until the
page starts to scroll, and is then put back. So is a drag that's interrupted, as by a call.

The header, the times and the discards are optional. Times can be ISO dates, Unix times, times of
day or minute numbers, and are shown on the first line's clock, which is UTC for Unix times. Missing
minutes and blank cells count as 0, and the page says so. It refuses lines that are out of order,
counts that aren't by the minute, and more than 62 days, which take several seconds to open. If
spaces separate the columns, the counts can't have commas. If it finds no column of times, it says
so, and takes each line as one minute, even if the lines are really hours or days.

A heading is known by any of these words, in capitals or not. It means the first row that has one
of its words, and a column with any other heading is ignored.

| Column | Words |
|-|-|
| Queued | queued, enqueued, arrived, arrivals, added |
| Finished | finished, processed, completed, done, delivered |
| Discarded | discarded, dropped, dead, deleted, purged |
| Time | time, timestamp, datetime, minute |

*Limit:* one word is enough, so "not delivered" is read as finished, and "wait time" as the time. The
dialog names the columns that it ignored, but doesn't say which heading it took for what.

The dialog also opens a file, or takes one that's dropped on it. *Limit:* of two that are dropped
together, only the first is read, with no word of the other.

The dialog opens with the last counts that you gave, and their starting backlog. *Limit:* only "Clear"
resets that backlog. Opening a file or pasting over the text doesn't, so healthy counts can show a
pileup that "Began earlier".

For inconsistent counts, the page offers the least starting backlog that would mend them. *Limit:* it
does so however late the shortfall comes. If the real fault is one miscounted minute, that turns all
the time before it into a pileup that "Began earlier".

Each tab shows its own counts, and a reload opens the latest that were pasted in any of them. Counts
of over about 5 MB can't be saved, and the page says so. A reload then brings back the ones before.

## Its rules

### Proved

Pileups, calm minutes, usual rates and the slowest stretch are defined under "Choices that the brief
left open". A pileup's build-up is the time from its start to its peak.

**The backlog and the waits,** for all counts (queue/totals.stet and waits.stet):

- The backlog always equals the starting backlog plus arrivals, minus finished and discarded jobs.
- A moment is flagged as inconsistent exactly when that's negative, and it's given no wait. The
  number of jobs found missing from the starting backlog is the least that would mend it.
- A job that's still waiting at the end gets only a minimum wait, which is the time until the end.
- Any other wait ends at the second when the departures catch up with that job's place.
- The oldest waiting job's age runs from the end of the minute in which it came, or from the start
  if it was already there. The caliper never finds an older one that's still waiting.

**The pileups,** in the list that the page gets (`explain` in queue/causes.stet):

- Every wait that reaches the chosen limit is inside a pileup, and every pileup has such a wait.
- They're in order, share no minute, and start and end as described below.
- None ends while a job that it held up is still waiting, at any limit.
- At a limit of 5 minutes, that's the same as lasting while jobs are held up, and one minute more.
- Each one's peak is its largest backlog, and its longest wait is its longest. That wait is only a
  minimum exactly when one of its jobs is still waiting at the end.

All that's proved of a pileup's peak, stop, holes and cause covers only the time between its start
and its end.

**Their causes,** from the counts through to the label (queue/causes.stet, rates.stet,
bursts.stet and stops.stet):

- The arrivals are the average queued in the build-up. The work is the average finished in the
  slowest stretch, and no stretch of that length is slower. The floors of 5% and 10 jobs use the exact
  averages, and the other comparisons use whole jobs an hour, rounded down.
- The calm minutes, the usual rates and "Began earlier" are just as described below. No minute of a
  hole goes into a usual rate. The slow start of a surge can, if it comes before the pileup begins.
- A pileup's minutes in holes are counted exactly. If it has any, neither arrivals nor workers are
  blamed, and it has no stop and no rates. That's so whenever a wait that reaches the limit runs
  through a hole.
- A pileup with a stop and no hole always reports its longest stop, and the earliest on a tie,
  whatever its label. No stop is reported that didn't happen.
- Arrivals aren't blamed unless the build-up had a burst, or was at least 5% and 10 jobs above usual.
  Workers aren't unless they had a stop, or in the slowest stretch finished nothing or at least 5%
  less than usual.
- Unless the pileup began earlier or has a hole, workers who had a stop or finished nothing in that
  stretch are always named.
- With the same two exceptions, and unless it was never calm, a burst anywhere in the build-up always
  names the arrivals. The one that's found has the busiest minutes, and the earliest on a tie. It's
  picked for the explanation exactly when nothing else names the arrivals.
- With those three exceptions, a rise in arrivals or a fall in work is also named if it passes the
  floors, shows in whole jobs an hour, and either is by a factor of 1.5 or makes up a third of the two
  changes together. Nothing else is named, so if it was never calm, only stopped workers are.
- If the same number of jobs is queued every minute, no pileup is called a surge, alone or with a
  slowdown.
- Workers are judged only by minutes that ended with jobs still waiting. They aren't blamed if, in
  each minute of the pileup, they either kept up the pace of their best calm minute, finishing at
  least one job, or caught up. To catch up is to clear every job that was waiting as the minute
  began, and leave fewer new ones than that pace.

**The replay,** at every setting (queue/replay.stet):

- Each minute, it finishes the real count times the setting, rounded down, and discards as before,
  but never takes more jobs than are there. So its backlog is never negative.
- Its waits end as real ones do, and a job that's still waiting at its end gets only a minimum.
- At 1.0×, if the counts are consistent, its backlogs and waits are the real ones. A higher setting
  never makes any of them larger, or turns a full wait into a minimum.
- Given a real pileup, the replay's figures are its largest backlog and longest wait in that time.
- The setting that's called enough keeps all of those waits under the limit, with none a minimum,
  and no lower one does. If none is given, none does.

**The forecast,** given the pileup that the counts end in (queue/forecast.stet):

- There's none exactly when the counts end in a stop. Otherwise it uses the real final backlog, and
  the pileup's last 15 minutes at most, leaving out any up to the end of its latest stop.
- At every setting, its length is the first whole minute by which those rates leave nothing, with no
  other rounding. It "isn't clearing" exactly when the backlog wouldn't fall, and otherwise takes
  "over a day" exactly when some would be left after 24 hours.
- The setting that's suggested for now clears it in an hour or less, and no lower one does. If none
  is given, none does.

**The share on time,** given the minutes on show and the limit (queue/punctuality.stet):

- The jobs queued are the sum of those minutes' counts.
- A minute's jobs are on time exactly when the last of them was finished or discarded before the
  limit, by the caliper's estimate. So on time doesn't mean delivered. The replay's jobs on time are
  found in the same way, from its own waits.
- A minute's jobs are late exactly when that wait, or its minimum, reaches the limit. If the counts
  are consistent, and run on past those minutes for as long as the limit, every job is either on time
  or late.
- The share is rounded down to a tenth, and is 100.0% exactly when every job was on time.
- A longer limit never lowers the share or the replay's, and a higher setting never lowers the
  replay's.

**Reading pasted text,** whenever it's accepted (input/):

- Given the separator, the rows and cells are those of the CSV. Only a header and blank rows are
  left out.
- Given what each heading means, each column is read as that, and none as two things. If no heading
  means the time, a spare column is read as the time if its first cell is one that the page knows,
  such as 14:05 or 2027-01-05 14:05. A date alone isn't, and nor is 1/5/2027 14:05.
- A count is the number that its digits spell, and a blank is 0. Any count up to a billion is
  accepted, with or without commas between its thousands.
- Given each row's time, its counts go in that minute. For times of day, that's the same time on the
  clock, on the day described below. The minutes between are 0, and are a hole exactly where five or
  more run together.
- The jobs queued, finished and discarded add up to the totals of their columns.
- Times that have been read are accepted exactly when they're in order, fit in 62 days, and have at
  least one pair of lines a minute apart, unless there's only one line. A time of day isn't in order
  if it's over 12 hours after the one above.
- Given that there's no header or time column, three or more lines of three numbers are never
  accepted if the first number goes up by one on every line.

**The tilt** (drawing/plot.stet):

- At any tilt, the two curves' points for a minute are one above the other, and their gap is the
  backlog, to a tenth of a job, on one scale for the whole chart.
- The rate to tilt away is the average of the arrivals on show, or a part of it as the chart swings.
- Both are proved for running totals of up to a trillion jobs, and before a path is rounded to a
  tenth of a pixel.

### Only tested

- **In pasted text:** choosing the separator, splitting at spaces, handing the split rows on to the
  next stage, telling whether there's a header or a time column, what a heading or a time means, the
  notes and messages, the warning about running totals, and that a good table is accepted as a
  whole. Generated tables are read back, with shuffled columns, gaps, holes, blanks and four forms
  of time.
- **On the chart:** that the curves are tilted by that rate, that this enlarges small gaps and keeps
  them for larger totals, that the curves fit and fill the chart, that the caliper's sideways arm
  ends on the lower curve, and that a narrow chart keeps its highest and lowest backlogs.
- **With more workers:** that the figures are worked out for the right pileup and limit, which
  pileups get a forecast, that holes and inconsistent counts are left out, the forecast's time on the
  clock, that the replay's curve lies between the real ones, and that the setting resets and changes
  no real figure and no summary. The code that finds the real backlogs, waits, pileups and labels is
  never given the setting.
- **The on-time line:** that it's given the time on show, the limit and the setting, when it says "at
  least", its count of discards, its warning about holes, and that inconsistent counts get no figures.
  It only reads the page's state, so it has no way to change another figure.
- **Touch:** that a swipe which scrolls changes nothing, and that taps, drags and pinches still work.
  That's with Chromium's emulated fingers, and not on a real phone. A pen is handled as a finger is,
  which isn't tested.
- **Saving:** that the latest paste is kept, with its own starting backlog, whatever other tabs do.
- **All that the page draws and says,** including the bursts, stops, holes, suggestions and forecasts
  in its explanations and summaries. Page tests read back the figures and the drawings, and compare
  them with answers that were worked out by hand. After each event, they check that the caliper is on
  show, and that the view belongs to the open counts.

Waits, the replay and the jobs on time are also compared with a queue that's run a job at a time,
pileups with their held-up jobs' waits, and forecasts with a backlog that's run on a minute at a time.

### Checked as it runs

The proofs are about calls that return. An index or a sum that isn't proved safe is checked as the
page runs, and stops that action if it fails. That no input causes this is only tested.

## Choices that the brief left open

- **Waits are estimates.** They assume that jobs leave oldest first, evenly through each minute.
  Discards count as leaving, so the lower curve is finished plus discarded.
- **A pileup** has a wait of at least 5 minutes, or the limit that you choose. It lasts while any
  job that was held up is still waiting, as in rule 9. Its times run from the last moment before that
  to the first one after.
- **Its cause** compares the arrivals up to its peak, and the work in its slowest stretch, with the
  usual rates. Each is named if it passes the floors in rule 1, and either is worse by a factor of
  1.5 or makes up a third of the two changes. Workers that had a stop, or finished nothing in that
  stretch, are named too, and so are arrivals that had a burst.
- **The slowest stretch** is as long as the build-up to the peak, but from 5 to 15 minutes if they
  fit. It leaves out the pileup's last minute, when the workers may just have run out of jobs,
  unless the counts end with a job that has waited right through that minute.
- **Usual** is the average of the jobs queued, and of those finished, in the calm minutes of the
  build-up's hours on other days, up to a week away. Hours that a long build-up has twice count
  twice. If those come to less than an hour, or less than the build-up, it takes the last 60 calm
  minutes before the pileup, and makes up any shortfall with later ones. A minute is calm if it's in
  no pileup or hole, and doesn't end with a negative backlog. If it was never calm, no usual figures
  are shown.
- **"Began earlier"** is the label for a pileup that was there at the start and grew by no
  more than a tenth. The counts can't show what caused it.
- **"Cause unclear"** is for any other pileup in which neither the arrivals nor the workers are
  named. Its summary names no cause. If it has no hole, the page suggests counts that begin before
  the trouble, or a longer limit if the queue always has some wait.
- **Inconsistent counts** are still drawn, with the negative backlog as it is, under a warning.
- **A row of blank cells** is an idle minute if the table has no times, unless it's above or below
  the table. An empty line is skipped.
- **A time of day** that goes back by over 12 hours is on the next day. One that goes forward is on
  the same day.
- **Three plain numbers** with no header are queued, finished and discarded. So minute numbers need
  a header or a column of discards.

## The code

In site/src, queue/ has the rules, input/ reads and simulates counts, and drawing/ has the geometry.
None of those has vars or views. state/ has the vars, and views/ has the page.

It uses Stet's look, data_table, code_view, gestures, uploads, icons, dialog, menus, range_slider,
shortcuts, toasts and tooltips. It leaves extra/zoomable, which scales a picture in both directions,
since these charts zoom only in time and refit their height. Workers has one thumb, so it's the
browser's own slider.
