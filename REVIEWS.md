# Reviews

## 2027-01-07, of 8f8acf6
**No bug was found.**

### What was tried
All of it was on the built box, over UDP.
- A separate model of the rules in README.md and NOTES.md, for 32 boxes of 20 random days, with timed, replaced and repeated orders, and kills. STATUS and OUTLOOK agreed after each of 14,539 RUNs. So did all 4,927 cutoffs and every day of HISTORY, page by page.
- The edges of numbers, dates and tokens, the years 1970 and 9999, wrong tokens, and datagrams that were empty, too long or not UTF-8.
- 40 orders racing 40 RUNs, 30 times: one of each won. A stranger's flood of 200,000 datagrams. 60 kills timed to land in or near a RUN, which was then sent again and counted once.
- Folders of 100 days from three earlier releases. They opened with the same figures, and took timed orders.
- 20 years of overload. The slowest RUN took 14 ms, memory came to about 90 MB, and a restart took 2 s.
- A second box on the same folder, a link to the folder, and writes that fail. Files that were removed, damaged or cut short, and a folder that was replaced while in use (see 7).

### For the owner to decide
These could hurt a user. The first six follow the written rules. Each starts from a new box. A *usual week* starts at 2027-01-06T06:00, and is seven times 720 minutes of `sun=400`, 240 of `lamp1=5` and 480 of nothing.

1. **Lights that come later than usual can go dark, though they need no more.** After a usual week and 720 minutes of `sun=400`, run 60 minutes of `tv=50` and 240 of `lamp1=5 tv=50`. The television runs until 21:31, and the lamp is cut at 22:11, with 49 minutes to go. The same 240 minutes from 18:00 lose no light. Should an hour's unused share stay in the reserve?
2. **A late night that comes every week is never learned.** Make each seventh evening 360 minutes of `lamp1=5 tv=50`. The lamp was cut between 22:06 and 22:13 in each of four weeks. Is the second highest of seven nights enough?
3. **A dull day, or a lamp that's on by day, can take the whole evening.** After a usual week, run 720 minutes of `tv=50` with no sun. The television takes the battery to its floor by 09:26, and `lamp1=5` is cut at 18:02. Or from 2027-01-06T08:00, run 600 minutes of `lamp1=5 tv=50` and 300 of `lamp1=3 lamp2=3`. The lamps are cut at 18:36.
4. **WHY still blames an order that has lapsed.** Give `PRIORITY tv off 1 240`, and from 2027-01-06T18:00 run 300 minutes of `lamp1=4 lamp2=4 tv=50 fan=45`. Since 22:00 the television has been off to keep the reserve. Yet `WHY tv` gives only `cause=order` and "It's still off, and its priority is normal", and CUTOFFS has nothing else. Should WHY also say what keeps an outlet off now?
5. **A short timed order ends a longer one for good.** Give `PRIORITY tv high 1 600` and `PRIORITY tv off 2 10`, and run 10 minutes. The television is `normal`, with 590 minutes of its match to go. The ticket says that it "goes back to the priority that it had before". This is the first open question in NOTES.md. README.md's list of what's proved implied `high`, which its claim doesn't say.
6. **A lamp waits for its 5% in the morning, though the panel could light it.** From 2027-01-06T18:00, run 720 minutes of `lamp1=10 lamp2=10` and 120 of `sun=200 lamp1=3`. The panel gives 10 W from 06:00, and the 3 W lamp stays dark for over an hour. Should the morning waive the wait, as dusk does?
7. **Tampering with the data folder can lose confirmed changes.** With its journal cut in half, the box started five days back, and said so only in its log. With the folder swapped for a copy while it ran, one more order got `OK` and was gone after a restart, and the next got `ERR down`. Both are the store's own behavior. Stop the box before you restore a backup.
