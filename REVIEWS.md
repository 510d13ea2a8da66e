# Reviews

## 8 January 2027, at e35c11d

Tried on the built page, in Chromium:

- 400 generated tables, with holes, purges, inconsistent counts and very large numbers. Their
  backlogs, waits, pileups, replays, enough workers, forecasts and on-time lines matched a separate
  model of README.md's rules. Causes were checked only by hand, on about 15 tables.
- About 50 odd pastes, odd starting backlogs, replacing saved counts, two tabs, reloads, dragging,
  zooming, the keys and a phone's width.
- 62 days of counts in five shapes, one with over 12,000 pileups. No step took over 7 seconds, and
  nothing panicked.

Below, "60 × (100, 25)" is 60 minutes, each with 100 queued and 25 finished. A third number is the
discards. The first line is 00:00, and the starting backlog is 0. The limit is the one under "Count
waits of at least", and is 5 minutes unless it's said otherwise.

### Bugs

**1. With a longer limit, the summary to post shortens a stop or leaves it out, and understates the
backlog.**

- *Input:* 60 × (100, 100), 70 × (100, 0), 1 × (100, 7100), 60 × (100, 100), with a limit of 60.
- *Right answer:* the workers stopped for 1 h 10 min, and the backlog reached 7,000 jobs. Nothing was
  finished from 01:00 to 02:10, and the caliper reads 7,000 at 02:10. The page says so with a limit
  of 5, and README.md says that a stop is a stop "whatever limit you choose".
- *The page said:* "Deliveries lagged from Tue 5 Jan, 01:00 to 02:00 … The backlog reached 5,900
  jobs, and the longest wait was about 1 h 9 min. The workers stopped for 1 h". So the lag is over
  ten minutes before anything is delivered, and is shorter than its own longest wait. A limit of 30
  gives 1 h 6 min and 6,500 jobs, and 15 gives 1 h 9 min and 6,800.
- *It can change the label too.* 60 × (100, 100), 120 × (300, 100), 10 × (100, 0),
  1 × (100, 100, 25000), 60 × (100, 100) is "Surge + slowdown", with a 10 min stop and 25,000
  discarded. With a limit of 60 it's a "Surge" with no stop, a peak of 23,800 in place of 25,000, and
  0 discarded, though its longest wait runs through the stop and ends in that purge.

**2. With a longer limit, a pileup that exists only because of a hole blames the workers, with no
warning.**

- *Input:* 60 × (10, 10), 55 × (10, 0), 10 minutes with no line, 1 × (10, 560), 60 × (10, 10), with a
  limit of 60.
- *Right answer:* "Cause unclear", and that the figures may be off, as with a limit of 5 or 30. A hole
  is "unknown, and not idle", and every wait that reaches the limit runs through this one. If the
  workers came back in its first minute, there's no pileup at all.
- *The page said:* "Slowdown", with rates and a stop, and "the longest wait was about 1 h 4 min".
  Neither the explanation nor the summary mentions the hole.

### For the owner to decide

Each was seen, and follows the rules as they're written, but could mislead you or your members.

1. **Should discarded jobs be on time?** 60 × (100, 0, 100) delivers nothing, and the line to quote
   says "100.0% of jobs were on time", with no word of discards. No pileup or stop is shown either.
2. **Should the on-time line warn of a hole that isn't on show?** Take 60 × (100, 100),
   1 × (1100, 100), 10 minutes with no line, 120 × (100, 100), and show 01:15 to 02:30. It says 0.0%
   with no warning. If the missing lines were (0, 100), it's 100.0%. A hole just after the time on
   show can make its jobs late in the same way.
3. **Should the start of the trouble count as usual?** 120 × (100, 100), 60 × (120, 100),
   300 × (120, 90), 51 × (100, 300), 30 × (100, 100) is "Surge + slowdown". With a limit of 60, the
   usual arrivals become 119 a minute, and the summary blames only the workers, though the surge was
   twice the size of the slowdown.
4. **Should a new file keep the last one's starting backlog?** After counts that began with 2,000,
   open a file of 60 × (100, 100). The dialog's field still says 2000, and unless you notice, a healthy
   hour is a pileup with "At least 0.0%" on time. "Clear" resets the field, but opening a file or
   pasting over the text doesn't.
5. **Should a table be refused if its dates or times can't be used?** Under "date,queued,finished",
   daily lines (2027-01-05) and hourly ones (1/5/2027 14:00) are read as one minute each. Under
   "date,time,queued,finished", 5 Jan 14:02 and then 6 Jan 14:03 are a minute apart, so a backlog
   that stood for a day is 100.0% on time. Days that go backward are accepted too. The notes say
   "Ignored: date.", and that there's no time column if there isn't, but the summary and the line don't.
6. **Should one job left waiting count against its whole minute?** 9 × (100, 100), 1 × (100, 99) is
   "At least 90.0%". In 60 × (100, 100), 1 × (100, 99), 10 × (0, 0), that one job makes 100 late,
   and the summary says that the workers stopped for 10 min.
7. **Should a job that has just come rule out every setting?** 60 × (100, 100), 20 × (800, 200),
   30 × (100, 200), 1 × (1, 0) gets "No setting is enough", because of that last job. An export whose
   last minute is only partly counted can end like that.
8. **Should counts that are too large to save be refused, or kept another way?** 62 days with long
   times and two spare columns are 6.3 MB. They open, with a notice that they couldn't be saved, and a
   reload brings back the counts from before.
