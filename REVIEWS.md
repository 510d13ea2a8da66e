# Reviews

Bugs 1 to 4 have since been mended, and the on-time line now gives its discards (question 1). The
owner settled the other questions as the page had them. README.md says what holds today.

## 8 January 2027, at e35c11d

Tried on the built page, in Chromium:

- 400 generated tables, with holes, purges, inconsistent counts and very large numbers. Their
  backlogs, waits, pileups, replays, enough workers, forecasts and on-time lines matched a separate
  model of README.md's rules. Causes were checked only by hand, on about 15 tables.
- About 50 odd pastes, odd starting backlogs, replacing saved counts, two tabs, reloads, dragging,
  zooming, the keys and a phone's width.
- 62 days of counts in five shapes, one with over 12,000 pileups. No step took over 7 seconds, and
  nothing panicked.

Below, "60 × (100, 25)" is 60 minutes, each with 100 queued and 25 finished. A third number is the
discards. The first line is 00:00, and the starting backlog is 0. The limit is the one under "Count
waits of at least", and is 5 minutes unless it's said otherwise.

### Bugs

**1. With a longer limit, the summary to post shortens a stop or leaves it out, and understates the
backlog.**

- *Input:* 60 × (100, 100), 70 × (100, 0), 1 × (100, 7100), 60 × (100, 100), with a limit of 60.
- *Right answer:* the workers stopped for 1 h 10 min, and the backlog reached 7,000 jobs. Nothing was
  finished from 01:00 to 02:10, and the caliper reads 7,000 at 02:10. The page says so with a limit
  of 5, and README.md says that a stop is a stop "whatever limit you choose".
- *The page said:* "Deliveries lagged from Tue 5 Jan, 01:00 to 02:00 … The backlog reached 5,900
  jobs, and the longest wait was about 1 h 9 min. The workers stopped for 1 h". So the lag is over
  ten minutes before anything is delivered, and is shorter than its own longest wait. A limit of 30
  gives 1 h 6 min and 6,500 jobs, and 15 gives 1 h 9 min and 6,800.
- *It can change the label too.* 60 × (100, 100), 120 × (300, 100), 10 × (100, 0),
  1 × (100, 100, 25000), 60 × (100, 100) is "Surge + slowdown", with a 10 min stop and 25,000
  discarded. With a limit of 60 it's a "Surge" with no stop, a peak of 23,800 in place of 25,000, and
  0 discarded, though its longest wait runs through the stop and ends in that purge.

**2. With a longer limit, a pileup that exists only because of a hole blames the workers, with no
warning.**

- *Input:* 60 × (10, 10), 55 × (10, 0), 10 minutes with no line, 1 × (10, 560), 60 × (10, 10), with a
  limit of 60.
- *Right answer:* "Cause unclear", and that the figures may be off, as with a limit of 5 or 30. A hole
  is "unknown, and not idle", and every wait that reaches the limit runs through this one. If the
  workers came back in its first minute, there's no pileup at all.
- *The page said:* "Slowdown", with rates and a stop, and "the longest wait was about 1 h 4 min".
  Neither the explanation nor the summary mentions the hole.

### For the owner to decide

Each was seen, and follows the rules as they're written, but could mislead you or your members.

1. **Should discarded jobs be on time?** 60 × (100, 0, 100) delivers nothing, and the line to quote
   says "100.0% of jobs were on time", with no word of discards. No pileup or stop is shown either.
2. **Should the on-time line warn of a hole that isn't on show?** Take 60 × (100, 100),
   1 × (1100, 100), 10 minutes with no line, 120 × (100, 100), and show 01:15 to 02:30. It says 0.0%
   with no warning. If the missing lines were (0, 100), it's 100.0%. A hole just after the time on
   show can make its jobs late in the same way.
3. **Should the start of the trouble count as usual?** 120 × (100, 100), 60 × (120, 100),
   300 × (120, 90), 51 × (100, 300), 30 × (100, 100) is "Surge + slowdown". With a limit of 60, the
   usual arrivals become 119 a minute, and the summary blames only the workers, though the surge was
   twice the size of the slowdown.
4. **Should a new file keep the last one's starting backlog?** After counts that began with 2,000,
   open a file of 60 × (100, 100). The dialog's field still says 2000, and unless you notice, a healthy
   hour is a pileup with "At least 0.0%" on time. "Clear" resets the field, but opening a file or
   pasting over the text doesn't.
5. **Should a table be refused if its dates or times can't be used?** Under "date,queued,finished",
   daily lines (2027-01-05) and hourly ones (1/5/2027 14:00) are read as one minute each. Under
   "date,time,queued,finished", 5 Jan 14:02 and then 6 Jan 14:03 are a minute apart, so a backlog
   that stood for a day is 100.0% on time. Days that go backward are accepted too. The notes say
   "Ignored: date.", and that there's no time column if there isn't, but the summary and the line don't.
6. **Should one job left waiting count against its whole minute?** 9 × (100, 100), 1 × (100, 99) is
   "At least 90.0%". In 60 × (100, 100), 1 × (100, 99), 10 × (0, 0), that one job makes 100 late,
   and the summary says that the workers stopped for 10 min.
7. **Should a job that has just come rule out every setting?** 60 × (100, 100), 20 × (800, 200),
   30 × (100, 200), 1 × (1, 0) gets "No setting is enough", because of that last job. An export whose
   last minute is only partly counted can end like that.
8. **Should counts that are too large to save be refused, or kept another way?** 62 days with long
   times and two spare columns are 6.3 MB. They open, with a notice that they couldn't be saved, and a
   reload brings back the counts from before.

## 8 January 2027, a second look, at 8331337

The code hasn't changed since the review above, whose two bugs are still open. This one uses its
notation and carries on its numbers. Tried on the built page, in Chromium:

- About 40 tables built from a known cause, or to try a limit that README.md names and the first
  review didn't list. Another 20 had random noise.
- Touch at a phone's width, the keys, the tilt with a replay, sorting and paging 60 pileups, and
  copying a summary.
- About 50 pastes through the real clipboard, and files that were empty, cut short, in UTF-16 or
  dropped two at once. Pasting 62 days took about 6 seconds.
- Storage that's blocked or damaged, tables of one minute, and the largest counts. Nothing panicked.

### Bugs

**3. A later stop erases the surge that began a pileup, so the summary to post blames only the
workers.**

- *Input:* 60 × (100, 100), 10 × (400, 110), 120 × (100, 110), 15 × (100, 0), 32 × (100, 200),
  60 × (100, 100). That's a popular post, a slow recovery, and a restart two hours later.
- *Right answer:* "Surge + slowdown". Arrivals were four times the usual, and by 01:10 the caliper
  reads 2,900 jobs and 26 min. The workers ran above their usual rate until 03:10. The surge added
  3,000 jobs and the stop 1,500. Without the stop, the page calls it a "Surge".
- *The page said:* "Slowdown", with arrivals at "1.2× the usual", and "Deliveries lagged from Tue 5
  Jan, 01:00 to 03:56, probably because the workers slowed down". A stop of 12 minutes gives "Surge +
  slowdown" and "4.0× the usual", and one of 13 loses the surge. All 20 noisy tables of this shape,
  with a 20-minute stop, lost it too.
- *It can take just one job.* 60 × (100, 100), 5 × (400, 100), 400 × (100, 100), 1 × (101, 100),
  15 × (100, 200), 1 × (100, 101), 60 × (100, 100) is "Cause unclear", though the surge brought 1,500
  of the 1,501 jobs at its peak.
- These follow README.md's definition of the arrivals, so the claims hold. It counts as a bug because
  the summary leaves out the larger cause, and gives one that came two hours after the lag began.

**4. On a phone, scrolling the page changes the time on show, or moves the caliper.** No data is lost.

- *Input:* open the sample week 390 pixels wide, with emulated touch. Put a finger on the "Whole
  backlog" strip, three tenths of the way across, and swipe straight up to reach the line below it.
- *Right answer:* the page scrolls, and the line still says 20.3%, for Fri 11 Dec, 15:43 to Sat 12
  Dec, 05:36. Nothing was tapped, or dragged sideways. The ticket wants that line read on a phone.
- *The page did:* it scrolled, and also jumped to Tue 8 Dec, 19:28 to Wed 9 Dec, 09:21, so the line
  said 65.4%. The same swipe at the main chart's right edge moved the caliper from 19:16 to 04:54, and
  the explanation and summary became "No pileup here". Both happened at each of three speeds.

### For the owner to decide

Each was seen, and could mislead you or your members.

9. **Should "Start with 600 jobs" be offered for a shortfall that comes a day in?** 1440 × (100, 100),
   1 × (100, 700), 60 × (100, 100) is a healthy day with one miscounted minute. That button is the only
   cure on offer. It removes the warning, the day goes from 100.0% on time to 4.3%, and the summary
   says that deliveries lagged for 24 hours "because jobs had piled up before the counts began".
10. **Should a gap of under five minutes be idle, even in a pileup?** 60 × (100, 100),
    20 × (400, 200), 10 × (100, 500), 600 × (100, 100) lags for 29 min. Leave out the lines for 01:24
    and 01:25, and it lags for over 10 hours and "isn't clearing". The notes say "Counted 2 missing
    minutes as idle", but the summary and the on-time line give no warning.
11. **Should lines with a time and only blank cells be a hole?** Dashboards can write those when they
    have no data. 60 × (100, 100), 10 × (400, 200), 30 such lines, 20 × (100, 200), 60 × (100, 100) is
    posted as "The workers stopped for 30 min". Only the notes mention the blanks.
12. **Should "Began earlier" cover later trouble?** With a starting backlog of 10,000, take
    90 × (100, 200), 20 × (400, 100), 30 × (100, 0), 100 × (100, 200), 60 × (100, 100). The backlog is
    down to 1,000 before a surge and a stop take it back to 10,000. The summary puts all four hours
    down to jobs from before the counts. It gives the stop, but not the surge.
13. **Should a stop be timed from when the work ceased?** In 60 × (100, 100), 60 × (100, 0, 80),
    12 × (100, 200), 60 × (100, 100), nothing is finished for an hour from 01:00. The summary says
    "56 min from … 01:04". This is like bug 1, but at the stop's start, and with a limit of 5.
14. **Should the forecast say when the last minutes disagree with it?** 60 × (100, 100),
    1 × (5100, 200), 13 × (100, 300) "isn't clearing", though the backlog has fallen by 200 in each of
    the last 13 minutes. 60 × (100, 100), 20 × (800, 200), 20 × (100, 500), 4 × (100, 0) "should clear
    in 17 min", though nothing has been finished for four.
15. **Should the dialog say which heading it took for what?** Under "time,queued,sent,not delivered",
    the jobs not delivered are read as finished, and the only hint is "Ignored: sent". Under
    "ts,queued,finished,wait time", the wait is read as the time, so a table that's in order is refused
    with "this minute doesn't come after the one above".
16. **Should a second file be refused?** Drop two files on the dialog together, and only the
    first is read, with no word of the other.
