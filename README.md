# Job Backlog Curves

When a popular post swamps a small social server, deliveries lag for hours. This page helps its
admin find out how bad the lag was and why, and tell the members.

You give it the jobs that were queued, finished and discarded in each minute, and it draws the
running totals of jobs joining and leaving the queue. The gap upward is the backlog, and the gap
sideways is how long a post waited. It finds each pileup, which is a stretch of long waits, and
labels it as a surge in arrivals, a slowdown in work or both, where the counts can show which. It
also says when a pileup should clear, how many workers would have been enough, and what share of
jobs went out on time.

It runs in the browser, with no server. It's written in Stet, whose pages are experimental, and has
been tried only in Chromium.

## Using it

    stet run --watch    # serves the page, and prints its address
    stet prove          # proves the claims
    stet test           # runs the tests, which need Chromium
    stet release        # writes the site to site/dist

The page first opens on the worst pileup of a made-up week. To try other counts, choose **Paste
counts**, and then **Clear** if it holds earlier ones. Paste these, and choose **Draw the curves**:

    time,queued,finished,discarded
    2027-01-05 14:00,100,100,0
    2027-01-05 14:01,100,100,0
    2027-01-05 14:02,1400,200,0
    2027-01-05 14:03,50,200,0
    2027-01-05 14:04,50,200,0
    2027-01-05 14:05,50,200,0
    2027-01-05 14:06,50,200,0
    2027-01-05 14:07,50,200,0
    2027-01-05 14:08,50,200,0
    2027-01-05 14:09,50,200,0
    2027-01-05 14:10,50,200,0
    2027-01-05 14:11,100,100,0

The page finds one pileup, and labels it **Surge**. That's because 1,400 jobs came in one minute,
and only 100 came in each of the minutes outside the pileup. The page calls those minutes *calm*,
and takes the *usual* rates from them. The pileup's explanation ends with this summary, and **Copy a
summary to post** copies it:

> Deliveries lagged from Tue 5 Jan, 14:02 to 14:11, probably because more jobs arrived than usual.
> The backlog reached 1,200 jobs, and the longest wait was about 6 min.

From there you can look closer:

- Drag across the chart, or use the arrow keys, to move the caliper, which reads the backlog and the
  wait at one moment.
- Pan and zoom with the strip at the bottom, or choose a pileup from the table.
- Turn on **Tilt** to take away the average arrival rate of the time on show, which enlarges small
  gaps.
- Slide **Workers**, or choose a setting that the explanation suggests, to replay the counts with
  more workers.
- Quote the line under the chart for the share of the jobs on show that were on time.

## The rules

Each rule is simple, and so most have a *Limit*, which says where it can mislead. The last group has
the rules that must always hold.

### Reading the counts

1. **A table has a line for each minute, oldest first.** The header, the times and the discards are
   optional. Lines that are out of order, counts that aren't by the minute, and more than 62 days
   are refused. *Limit:* 62 days take several seconds to open. If spaces separate the columns, the
   counts can't have commas.

2. **A heading is known by one of its words,** in capitals or not. A heading that has words from two
   of these rows means the upper one.

   | Column | Words |
   |-|-|
   | Queued | queued, enqueued, arrived, arrivals, added |
   | Finished | finished, processed, completed, done, delivered |
   | Discarded | discarded, dropped, dead, deleted, purged |
   | Time | time, timestamp, datetime, minute |

   If no heading means the time, a spare column is read as the time if its first cell is one such as
   14:05 or 2027-01-05 14:05. Any other column is ignored, and a note names it. *Limit:* one word is
   enough, so "not delivered" is read as finished, and "wait time" as the time. The dialog doesn't
   say which heading it took for what.

3. **Three plain numbers with no header are queued, finished and discarded.** So minute numbers need
   a header or a column of discards. If there are at least three such lines, and the first number
   goes up by exactly one on every line, the page refuses them and asks for a header. A blank cell
   is 0 here too. *Limit:* minute numbers that skip one, or that have only two lines, are still read
   as jobs queued.

4. **Times can be ISO dates with times, Unix times, times of day or minute numbers.** They're shown
   on the first line's clock, which is UTC for Unix times. *Limit:* a date alone isn't a time, and
   nor is 1/5/2027 14:05. If the page finds no column of times, it says so, and takes each line as
   one minute, even if the lines are really hours or days.

5. **A time of day that goes back by over 12 hours is on the next day.** One that goes forward is on
   the same day, and is refused if that's by more than 12 hours, as either out of order or in need
   of a date. *Limit:* a column of dates is ignored, even if its days skip or go backward. So a
   longer gap needs its dates in the same cells as its times.

6. **Missing minutes and blank cells count as 0,** and a note says so. Five or more minutes running
   with no line are a *hole*, which is unknown (rule 29). Shorter gaps and blank cells are taken as
   idle. If the table has no times, a row of blank cells is an idle minute too, unless it's above or
   below the table. An empty line is skipped. *Limit:* minutes that are wrongly taken as idle can
   lengthen a pileup, or look like stopped workers, and only the note warns of it. The hour that
   clocks skip in spring is a hole if the times have no offset.

7. **Running totals get a warning** when the queued counts rise at least ten times, and at least ten
   times as often as they fall. Zeros are passed over. *Limit:* a counter that's reset more often
   gets none, and a real, steady climb gets one too.

8. **The dialog can also open a file,** or take one that's dropped on it. *Limit:* of two files that
   are dropped together, only the first is read, with no word of the other.

9. **The starting backlog is the jobs that were waiting before the first line.** The dialog opens
   with the last counts that you gave, and their starting backlog. *Limit:* "Clear" resets it, but
   opening a file or pasting over the text doesn't. So unless you notice, healthy counts can be
   drawn with the old backlog, as a pileup that "Began earlier".

10. **Your counts are kept in the browser until others replace them.** Each tab shows its own, and a
    reload opens the latest that were pasted in any tab. *Limit:* counts of over about 5 MB can't be
    saved. The page says so, and a reload brings back the ones before.

### Waits and pileups

11. **A wait runs until the jobs ahead have left.** Discards count as leaving, so the lower curve is
    finished plus discarded. *Limit:* waits are estimates, which assume that jobs leave oldest
    first, evenly through each minute.

12. **A pileup has a wait that reaches the limit,** which is 5 minutes unless you choose another
    under "Count waits of at least". A job is *held up* if it waits over a fifth of the limit, or is
    still waiting at the end of the counts. A pileup runs from the last moment before a held-up job
    is waiting, to the first moment when none is. Stretches that meet are one, even if only one of
    them has a wait that reaches the limit. So any stop in the work, purge of jobs or hole that its
    jobs wait through is in the pileup. Its *build-up* is the time from its start to its peak
    backlog. *Limit:* its first held-up job can come later with a longer limit. A hole or part of a
    stop before that job isn't in it. Stretches stay apart if no held-up job is waiting at the end
    of even one minute between them, so one pileup can begin at the time that another ends.

### Causes

A summary shouldn't give a cause that the counts don't support. A pileup is a "Surge" if these rules
name the arrivals, a "Slowdown" if they name the workers, and "Surge + slowdown" if they name both.
Over a narrow chart, that last label is shortened to "Both".

13. **The usual rates come from calm minutes.** A minute is *calm* if it's in no pileup or hole, and
    doesn't end with a negative backlog. *Usual* is the average of the jobs queued, and of those
    finished, in the calm minutes of the build-up's hours on other days, up to a week away. Hours
    that a long build-up has twice count twice. If those minutes come to less than an hour, or less
    than the build-up, the page takes the last 60 calm minutes before the pileup, and makes up any
    shortfall with later ones. If it was never calm, no usual figures are shown, and only rule 17
    can name a cause. *Limit:* the slow start of a surge counts as calm, if it comes before the
    pileup begins.

14. **A pileup's arrivals are the average queued in its build-up, and its work is the average
    finished in its slowest stretch.** That stretch is as long as the build-up, but from 5 to 15
    minutes if they fit. It leaves out the pileup's last minute, when the workers may just have run
    out of jobs, unless the counts end with a job that has waited right through that minute.

15. **A large enough change from usual is named.** Arrivals have to be at least 5% above usual, with
    at least 10 jobs more than the usual rate would bring. Work has to be at least 5% below usual. A
    change that passes those floors is named if it's by a factor of 1.5, or makes up a third of the
    two changes together. The floors use the exact averages. The rest uses whole jobs an hour,
    rounded down, so the change has to show in those. *Limit:* these are fixed floors, and not a
    test of chance. A long 4% overload is "Cause unclear", and 10 chance jobs can be a "Surge".

16. **A burst names the arrivals,** whatever rule 15 says of the whole build-up. Take the build-up's
    15 minutes running with the most jobs queued, the earliest on a tie, or all of it if it's
    shorter. They're a *burst* if they had at least 1.5 times the usual rate, and their jobs above
    that rate come to at least 10, and at least a fifth of the peak backlog. Nothing is rounded. If
    only this rule names the arrivals, the explanation adds those minutes' rate and start. *Limit:*
    a surge that's spread more thinly, or is small beside a long stop, can still be missed, and one
    after the peak isn't looked at. The usual rate is the whole build-up's, so in a long one, a rush
    that comes every day can be a burst.

17. **A stop names the workers,** and so does a slowest stretch with nothing finished. A *stop* is
    five or more minutes running in a pileup, each with nothing finished and jobs left waiting,
    whatever limit you choose. The explanation and the summary give the longest, or the earliest on
    a tie. *Limit:* four minutes aren't a stop, and one finished job ends one. A stop is timed from
    the pileup's start at the earliest, even if the work ceased before that.

18. **"Began earlier" comes before any other label.** It's for a pileup that was there at the start
    of the counts and grew by no more than a tenth, since the counts can't show what caused that.
    Its stop is given as any other's is. *Limit:* a later surge or slowdown in that pileup isn't
    named.

19. **"Cause unclear" is for any other pileup in which neither side is named.** Its summary gives no
    cause. If it has no hole, the page suggests counts that begin before the trouble, or a longer
    limit if the queue always has some wait.

### More workers, and when a pileup will clear

20. **The Workers setting goes from 1.0× to 10.0× in tenths.** It isn't saved, and returns to 1.0×
    when other counts open, though not when the limit or the starting backlog changes. *Limit:* it
    assumes that work grows in step with workers, which a struggling database may not allow.

21. **The replay runs all the counts again,** with the same starting backlog and arrivals. Each
    minute can finish its finished count times the setting, rounded down. Discards happen as they
    did, but no more jobs leave than are there, and waits are found as real ones are. Above 1.0×,
    the chart draws the replay's lower curve dashed, the caliper's readout adds its backlog and
    wait, and the table adds its peak backlog and longest wait within each real pileup. *Limit:* a
    finished count is taken as all that the workers could do, even if they were partly idle. A stop
    stays a stop, and rounding loses a quiet server's gains: 3 jobs a minute are still 3 at 1.3×.

22. **The setting that's enough is the lowest whose replay keeps all of a pileup's waits under the
    limit.** A wait of exactly the limit isn't under it, and nor is the minimum wait of a job that's
    still waiting. *Limit:* it's for those workers all along, and for that pileup alone. If the
    counts end in the pileup, the replay has to end with no job waiting, however new.

23. **A pileup that the counts end in gets a forecast,** which also ends its summary. It uses the
    pileup's last 15 minutes, or all if there are fewer, but only those after its latest stop. The
    backlog falls each minute by their average finished, plus their lowest discard count, minus
    their average queued. The final backlog is divided by that, exactly, and rounded up to whole
    minutes. In its place, the page may say that the counts end in a stop, that it isn't clearing,
    or that it would take over a day. *Limit:* the recent rates may not last, and just after a stop
    they may be one minute's. They're an average, which the last few minutes can disagree with. A
    purge that fills all of those minutes is expected to go on. The forecast runs from the end of
    the counts, and not from when you read it.

24. **Adding workers now multiplies that average finished by the setting,** unrounded, and starts
    from the real final backlog. The page also gives the lowest setting that would clear it in an
    hour or less, which may be 1.0×. It gives neither if the counts end in a stop. *Limit:* the new
    workers are taken to start as the counts end, at full speed. The summary doesn't tell your
    members of them.

### The share of jobs that were on time

The line under the chart names the time on show and the limit. It gives how many jobs were queued in
that time, how many were on time, how many were late, and the share that were on time.

25. **A minute's jobs all take the wait that the caliper reads at its end,** even if that wait ends
    after the time on show. They're *on time* if it's less than the limit, and *late* if it's that
    long or longer. The starting backlog isn't among the jobs queued. *Limit:* a minute's first jobs
    may have waited more or less than its last.

26. **A job that's still waiting at the end is never on time.** It's late if its wait so far has
    reached the limit. Otherwise it's neither, and the line says how many came too near the end of
    the counts to tell. They're still among the jobs queued, so the share is then given as "at
    least". *Limit:* one job left waiting does that to all of its minute's jobs, so even a healthy
    server can fall short of 100.0% when the end of the counts is on show.

27. **The share is a percentage of the jobs queued, rounded down to a tenth,** so 100.0% means every
    one. Above 1.0× workers, the line adds the replay's share, found in the same way and marked as
    imagined. If no jobs were queued, the line says only that, apart from any warning of a hole.
    *Limit:* 0.0% can hide a few that were on time, and the replay's share has all of the replay's
    limits.

28. **The line gives the discards on show.** A job that was soon thrown away is on time. So whenever
    the line gives figures and any jobs were discarded in the time on show, it adds how many, and
    that on time doesn't mean delivered. "No jobs were queued" isn't a figure, so it gets no such
    note. *Limit:* the counts can't tell which jobs those were, so the share doesn't change. They
    may have been queued earlier, and a job on show that's discarded later isn't mentioned.

### Counts that can't be trusted

29. **A hole is unknown, and not idle.** A pileup that has any minute in a hole is "Cause unclear",
    unless it began earlier. It gets no stop, rates, replay figures in the table, suggested setting
    or forecast, and the page says why. Its explanation and summary say how many of its minutes are
    in holes, and that its figures may be off. If it loses a forecast, its summary says that too.
    The advice is to supply those lines, as zeros if the server was really idle, or if the clocks
    changed, to give the times in UTC or with their offsets. If any minute on show is in a hole, the
    on-time line adds that its figures may be off, even if no jobs were queued. *Limit:* the totals,
    backlogs, waits and replay still run through a hole as if it were idle. So it can put off the
    figures of a later pileup, or of another time on show, which get no warning. An export that
    leaves out a real stop's minutes gets no cause. The page can't tell a change of the clocks from
    any other hole, so the advice always mentions both.

30. **Counts are inconsistent if they make the backlog negative.** They're still drawn, with that
    backlog as it is, under a warning. Until they're mended they get no summary, and whatever is on
    show, they get no replay, suggested setting, forecast or on-time figures, for which the page
    says why. The warning offers the least starting backlog that would mend them. *Limit:* that's
    the only cure on offer, however late the shortfall comes. If the real fault is one miscounted
    minute a day in, taking it can turn that healthy day into a pileup that "Began earlier".

### Touch screens

31. **A swipe that scrolls the page changes neither the time on show nor the caliper, nor Workers.**
    A tap, a sideways drag or a pinch does. *Limit:* the browser decides what scrolls, and a swipe
    that sets off more sideways than up or down is a drag. A slider jumps to the finger until the
    page starts to scroll, and is then put back. So is a drag that's interrupted, as by a call.

### What must always hold

32. The backlog equals the starting backlog plus arrivals, minus finished and discarded jobs. Counts
    that make it negative are always flagged.
33. A job that's still waiting at the end gets only a minimum wait, whatever the setting or the
    forecast.
34. A pileup never ends while a job that it held up is still waiting.
35. A burst always names the arrivals, unless the pileup began earlier, has a hole, or has no calm
    minute to be compared with. Steady arrivals are never a surge.
36. The replay's backlog is never negative. At 1.0× its backlogs and waits are the real ones, and a
    higher setting never makes any of them larger.
37. A suggested setting does what the page says it would, and no lower setting does.
38. A longer limit never lowers the share on time, and a higher setting never lowers the replay's.
39. No setting, forecast or on-time line changes a real backlog, wait, pileup or label, and neither
    the setting nor the line changes a summary.

## What is proved

A proof covers every input, but only calls that return. An index or a sum that isn't proved safe is
checked as the page runs, and stops that action if it fails.

**The backlog and the waits** are proved for all counts (queue/totals.stet and waits.stet).

- The backlog follows rule 32. A moment is flagged exactly when its backlog is negative, and it's
  given no wait. The number of jobs found missing from the starting backlog is the least that would
  mend it.
- A job that's still waiting gets only a minimum (rule 33), which is the time until the end. Any
  other wait ends at the second when the departures catch up with that job's place.
- The oldest waiting job's age runs from the end of the minute in which it came, or from the start
  if it was already there. The caliper never finds an older one that's still waiting.

**The pileups** are proved for the list that the page gets (`explain` in queue/findings.stet).
What's proved of a pileup's peak, stop, holes and cause covers only the time between its start and
its end.

- Every wait that reaches the limit is inside a pileup, and every pileup has such a wait.
- They're in order, share no minute, and start and end as rules 12 and 34 say. At a limit of 5
  minutes, that's the same as lasting while new jobs are held up, and one minute more.
- Each one's peak is its largest backlog, and its longest wait is its longest. That wait is only a
  minimum exactly when one of its jobs is still waiting at the end.

**Their causes** are proved from the counts through to the choice of a label (queue/findings.stet,
and the files that it imports).

- The calm minutes, the usual rates, the arrivals, the work and "Began earlier" are just as rules
  13, 14 and 18 say. No stretch of that length is slower than the one that's chosen, and no minute
  of a hole goes into a usual rate.
- A pileup's minutes in holes are counted exactly. If it has any, neither arrivals nor workers are
  named, and it has no stop and no rates. That's so whenever a wait that reaches the limit runs
  through a hole.
- A pileup with a stop and no hole always reports its longest stop, and the earliest on a tie,
  whatever its label. No stop is reported that didn't happen.
- In a pileup that has no hole and didn't begin earlier, the arrivals and the workers are each named
  exactly when rule 15, 16 or 17 says so. If it was never calm, only rule 17 names anything.
- The burst that's found has the busiest minutes, and the earliest on a tie. It's picked for the
  explanation exactly when nothing else names the arrivals.
- If the same number of jobs is queued every minute, no pileup is called a surge, alone or with a
  slowdown (rule 35).
- Workers are judged only by minutes that ended with jobs still waiting. They aren't named if, in
  each minute of the pileup, they either kept up the pace of their best calm minute, finishing at
  least one job, or caught up. To catch up is to clear every job that was waiting as the minute
  began, and leave fewer new ones than that pace.

**The replay** is proved at every setting (queue/replay.stet).

- Its backlogs and waits are as rule 21 says, and a job that's still waiting at its end gets only a
  minimum.
- It keeps rule 36, where matching the real figures at 1.0× needs consistent counts. A higher
  setting never turns a full wait into a minimum.
- Given a real pileup, the replay's figures are its largest backlog and longest wait in that time.
- The setting that's called enough is the one that rule 22 describes. If none is given, none is
  enough.

**The forecast** is proved, given the pileup that the counts end in (queue/forecast.stet).

- There's none exactly when the counts end in a stop. Otherwise it uses the real final backlog, and
  just the minutes that rule 23 gives.
- At every setting, its length is the first whole minute by which those rates leave nothing, with no
  other rounding. It "isn't clearing" exactly when the backlog wouldn't fall, and otherwise takes
  "over a day" exactly when some would be left after 24 hours.
- The setting that's suggested for now clears it in an hour or less, and no lower one does. If none
  is given, none does.

**The share on time** is proved, given the minutes on show and the limit (queue/punctuality.stet).

- The jobs queued are the sum of those minutes' counts, and they're on time or late exactly as rules
  25 and 26 say. The replay's jobs on time are found in the same way, from its own waits.
- If the counts are consistent, and run on past those minutes for as long as the limit, every job is
  either on time or late.
- The share is rounded down to a tenth, and is 100.0% exactly when every job was on time.
- It keeps rule 38, and a longer limit never lowers the replay's share either.

**Reading pasted text** is proved in stages, whenever the text is accepted (input/).

- Given the separator, the rows and cells are those of the CSV. Only a header and blank rows are
  left out.
- Given what each heading means, and which cells are times, the columns are chosen as rule 2 says,
  and none is read as two things.
- A count is the number that its digits spell, and a blank is 0. Any count up to a billion is
  accepted, with or without commas between its thousands.
- Given each row's time, its counts go in that minute, on the day that rule 5 gives for a time of
  day. The minutes between are 0, and are a hole exactly where five or more run together.
- The jobs queued, finished and discarded add up to the totals of their columns.
- Times that have been read are accepted exactly when they're in order, keep rule 5, fit in 62 days,
  and have at least one pair of lines a minute apart, unless there's only one line.
- Given that there's no header or time column, a table that rule 3 refuses is never accepted.

**The tilt** is proved for running totals of up to a trillion jobs, and before a path is rounded to
a tenth of a pixel (drawing/plot.stet).

- At any tilt, the two curves' points for a minute are one above the other, and their gap is the
  backlog, to a tenth of a job, on one scale for the whole chart.
- The rate to tilt away is the average of the arrivals on show, or a part of it as the chart swings.

## What is only tested

- **Pasted text.** Choosing the separator, splitting at spaces, handing the split rows on to the
  next stage, and telling whether there's a header or a time column are only tested. So are what a
  heading or a time means, the notes and messages, the warning about running totals, and that a good
  table is accepted as a whole. Generated tables are read back, with shuffled columns, gaps, holes,
  blanks and four forms of time.
- **Files and saving.** Tests drop files on the dialog, and check that the latest paste is kept,
  with its own starting backlog, whatever other tabs do.
- **The chart.** Tests check that the curves are tilted by the right rate, that this enlarges small
  gaps and keeps them for larger totals, and that the curves fit and fill the chart. They also check
  that the caliper's sideways arm ends on the lower curve, and that a narrow chart keeps its highest
  and lowest backlogs.
- **More workers.** Tests check that the figures are worked out for the right pileup and limit,
  which pileups get a forecast, and its time on the clock. They also check that the replay's curve
  lies between the real ones, and that the setting resets.
- **The on-time line.** Tests check that it's given the time on show, the limit and the setting,
  when it says "at least", and its count of discards.
- **Counts that can't be trusted.** The warnings of rules 29 and 30 are only tested, and so is
  leaving out the replay, the suggestions, the forecast, the on-time figures and the summary.
- **Real figures.** Rule 39 is only tested. The code that finds the real backlogs, waits, pileups
  and labels is never given the setting, and the on-time line only reads the page's state.
- **Touch.** Rule 31 is tested with Chromium's emulated fingers, and not on a real phone. A pen is
  handled as a finger is, which isn't tested.
- **All that the page draws and says.** Page tests read back the figures, the drawings, the
  explanations and the summaries, and compare them with answers that were worked out by hand. One of
  them runs the example above. After each event, they check that the caliper is on show, and that
  the view belongs to the open counts.
- **The checks made as the page runs.** That no input fails one is only tested.

Waits, the replay and the jobs on time are also compared with a queue that's run a job at a time,
pileups with their held-up jobs' waits, and forecasts with a backlog that's run on a minute at a
time.

## The code

In site/src, queue/ has the rules, input/ reads and simulates counts, and drawing/ has the geometry.
None of those has vars or views. state/ has the vars, and views/ has the page. To follow a label
back to the counts, start at `explain` in queue/findings.stet.

The page uses Stet's look, data_table, code_view, gestures, uploads, icons, dialog, menus,
range_slider, shortcuts, toasts and tooltips. It leaves extra/zoomable, which scales a picture in
both directions, since these charts zoom only in time and refit their height. Workers has one thumb,
so it's the browser's own slider.
