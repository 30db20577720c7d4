# Reviews

## 9 January 2027, after waivers (b2bad6b)

**No bug was found.**

### What was tried

All of it was on the built page, in Chromium.

- About 1,900 generated streets, with marks, permits, exemptions, overlapping repaving and odd rates, against a model written for this review. The totals, the “alone” figures, the clashes, the applicants' comparison and the letters' charges, waivers and warnings all agreed. Each of about 1,300 suggestions was taken and undone: none did harm or misstated its gain, and “Coordinate them all” did no harm either. Where there was no suggestion, no mark on any date would have mended anything.
- Repaving that starts on the last closed day, the next day, and with 60 and 61 days between. The first and last dates, and the longest street at the highest rate.
- Numbers with commas, points and too many digits, names with slashes and markup, and three time zones other than UTC.
- Dragging jobs, openings and repaving, Escape and Undo during a drag, double clicks, 205 changes and then Undo, and a form left open while another tab issued or moved its subject.
- Starting empty and getting the plan back. Files that were cut short, empty, out of range or opened twice. Storage that was damaged or full.
- 2,000 jobs on 200 streets with 400 applicants, and 120 jobs in one opening. No step took over 4 s.

### For the owner to decide

README.md allows each of these, but they could hurt someone. The street is 600 m long at $100.00 a metre, with the usual policy, and today is 9 January 2027. Jobs have 30 days of leeway unless it's given.

1. **A waiver outlives the repaving that it was for.** W1 is on 0–400 m for 10 days from 1 June, and repaving starts on 1 July. Issue W1, and delete the repaving. W1 still pays $0.00, so nobody pays the $40,000.00, and nothing warns of that. The other way round, W1 pays $40,000.00 for a surface that's torn up 16 days later if the repaving is entered after the permit. Should the page list issued openings whose waiver no longer fits the repaving?
2. **A letter can propose dates that have passed.** W1 is on 0–100 m, 150 cm deep, for 10 days from 21 December 2026, and isn't issued. G2 is on the same road, 100 cm deep, and asks for 5 days from 11 January. Its letter, dated 9 January, proposes 31 December – 4 January at half the cost, with no warning. The calendar's “Issue its permit” then fixes G2 on those dates. Should a merge that takes a job into the past be warned of?
3. **A suggestion that saves money can raise the bill of the applicant that it moves.** S2 is on 0–400 m, 200 cm deep, for 10 days from 1 May, with no leeway. W1 is on 0–100 m, 100 cm deep, for 5 days from 1 June, and 0–90 m is repaved from 1 August. The suggestion for W1 says “Saves $1,000.00”. Taking it loses W1's waiver, and raises its bill from $1,000.00 to $5,000.00. The comparison shows that loss, but only afterwards. Should the suggestion say who would pay more?
4. **The page can say that nothing was found to save money when one move would.** W1 is on 0–400 m for 10 days from 1 April, and repaving starts on 1 July. Starting on 18 April would waive all $40,000.00. The ticket allows this, since suggestions needn't look for waivers. But README.md's two 10-day jobs that start 45 days apart also need just one move: with both on 0–100 m, moving the deeper from 1 June to 25 June pulls the other from 16 July to 5 July, and saves $10,000.00. Of about 2,700 small streets where one move would save by sharing or mend something, 39 had no suggestion. All 39 were savings.

One small thing: a number that's out of range, such as a leeway of 400 days, is refused with just “This isn't valid.”, which doesn't give the range.
