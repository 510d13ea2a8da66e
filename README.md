# Job Backlog Curves

When a popular post swamps a small social server, deliveries lag for hours. This page draws the
running totals of jobs joining and leaving the queue. The gap upward is the backlog, the gap
sideways is how long a post waited, and each pileup is labeled as a surge, a slowdown or both,
where the counts can show which.

It's written in Stet, whose pages are experimental, and has been tried only in Chromium. There's no
server. Pasted counts are kept in the browser until others replace them.

    stet run --watch    # serves the page
    stet prove          # proves the claims
    stet test           # runs the tests, which need Chromium
    stet release        # writes the site to site/dist

## Using it

The page opens on the worst pileup of a made-up week. For your own, choose **Paste counts**:

    time,queued,finished,discarded
    2027-01-05 14:00,310,308,2
    2027-01-05 14:01,1250,470,0

- Drag across the chart, or use the arrow keys, to move the caliper.
- Pan and zoom with the strip at the bottom, or choose a pileup from the table.
- **Tilt** takes away the average arrival rate of the time on show, which enlarges small gaps.

The header, the times and the discards are optional. Times can be ISO dates, Unix times, times of
day or minute numbers, and are shown on the first line's clock, which is UTC for Unix times. Missing
minutes and blank cells count as 0, and the page says so. It refuses lines that are out of order,
counts that aren't by the minute, and more than 62 days, which take several seconds to open.

## Its rules

These are **proved** for all counts, in site/src/queue:

- The backlog always equals the starting backlog plus arrivals, minus finished and discarded jobs.
- A moment is flagged as inconsistent exactly when that's negative, and it's given no wait. The
  number of jobs found missing from the starting backlog is the least that would mend it.
- A job that's still waiting at the end gets only a minimum wait, which is the time until the end.
  A pileup that has such a job gets only a minimum for its longest wait.
- Any other wait ends at the second when the departures catch up with that job's place.
- Every wait that reaches the chosen limit is inside a pileup.
- If the same number of jobs is queued every minute, no pileup is called a surge, alone or with a
  slowdown.
- Given a pileup's rates and the usual ones, arrivals aren't blamed unless they rose, and workers
  aren't unless they stopped or finished fewer jobs than usual. Stopped workers, and a cause that's
  off by a factor of 1.5, are always named, and the cause is unclear only if neither rate was worse.
  Given no usual rates, only stopped workers are named. Measuring the rates, and finding the calm
  minutes, are only tested.

These are **only tested**: reading pasted text, where a pileup starts and ends, the label when both
causes are mild, the age of the oldest waiting job, the tilt, and all that the page draws and says.
Waits are also compared with a queue that's run a job at a time. Page tests read back the figures
and the drawings, and compare them with answers that were worked out by hand.

## Choices that the brief left open

- **Waits are estimates.** They assume that jobs leave oldest first, evenly through each minute.
  Discards count as leaving, so the lower curve is finished plus discarded.
- **A pileup** has a wait of at least 5 minutes, or the limit that you choose. It lasts while waits
  are over a fifth of that.
- **Its cause** compares the arrivals up to its peak, and the work in its slowest 5 to 15 minutes,
  with the usual rates. Each is named if it's worse by a factor of 1.5, or makes up a third of the
  two changes. Workers that stopped altogether, finishing nothing in that slowest stretch, are
  always named. That stretch leaves out the minute in which the pileup ended, when the workers may
  just have run out of jobs.
- **Usual** is the average of the jobs queued, and of those finished, in the calm minutes of the
  same hours on other days, or else in those nearby. A minute is calm if it's in no pileup and
  doesn't end with a negative backlog. If it was never calm, no usual figures are shown.
- **"Began earlier"** is the label for a pileup that was there at the start and grew by no
  more than a tenth. The counts can't show what caused it.
- **"Cause unclear"** is for any other pileup whose cause the counts can't settle: either its
  arrivals were no higher than usual and its work was no lower, or it was never calm. In both cases,
  workers that stopped altogether make it a "Slowdown" instead. An unclear pileup's summary names no
  cause, and the page suggests counts that begin before the trouble, or a longer limit if the queue
  always has some wait.
- **Inconsistent counts** are still drawn, with the negative backlog as it is, under a warning.

## The code

In site/src, queue/ has the rules, input/ reads and simulates counts, and drawing/ has the geometry.
None of those has vars or views. state/ has the vars, and views/ has the page.

It uses Stet's look, data_table, code_view, gestures, uploads, icons, dialog, menus, range_slider,
shortcuts, toasts and tooltips. It leaves extra/zoomable, which scales a picture in both directions,
since these charts zoom only in time and refit their height.
