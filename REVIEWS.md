# Reviews

## 9 January 2027, after waivers (b2bad6b)

**No bug was found.**

### What was tried

All of it was on the built page, in Chromium.

- About 1,900 generated streets, with marks, permits, exemptions, overlapping repaving and odd rates, against a model written for this review. The totals, the “alone” figures, the clashes, the applicants' comparison and the letters' charges, waivers and warnings all agreed. Each of about 1,300 suggestions was taken and undone: none did harm or misstated its gain, and “Coordinate them all” did no harm either. Where there was no suggestion, no mark on any date would have mended anything.
- Repaving that starts on the last closed day, the next day, and with 60 and 61 days between. The first and last dates, and the longest street at the highest rate.
- Numbers with commas, points and too many digits, names with slashes and markup, and three time zones other than UTC.
- Dragging jobs, openings and repaving, Escape and Undo during a drag, double clicks, 205 changes and then Undo, and a form left open while another tab issued or moved its subject.
- Starting empty and getting the plan back. Files that were cut short, empty, out of range or opened twice. Storage that was damaged or full.
- 2,000 jobs on 200 streets with 400 applicants, and 120 jobs in one opening. No step took over 4 s.

### For the owner to decide

README.md allows each of these, but they could hurt someone. The street is 600 m long at $100.00 a metre, with the usual policy, and today is 9 January 2027. Jobs have 30 days of leeway unless it's given.

1. **A waiver outlives the repaving that it was for.** W1 is on 0–400 m for 10 days from 1 June, and repaving starts on 1 July. Issue W1, and delete the repaving. W1 still pays $0.00, so nobody pays the $40,000.00, and nothing warns of that. The other way round, W1 pays $40,000.00 for a surface that's torn up 16 days later if the repaving is entered after the permit. Should the page list issued openings whose waiver no longer fits the repaving?
2. **A letter can propose dates that have passed.** W1 is on 0–100 m, 150 cm deep, for 10 days from 21 December 2026, and isn't issued. G2 is on the same road, 100 cm deep, and asks for 5 days from 11 January. Its letter, dated 9 January, proposes 31 December – 4 January at half the cost, with no warning. The calendar's “Issue its permit” then fixes G2 on those dates. Should a merge that takes a job into the past be warned of?
3. **A suggestion that saves money can raise the bill of the applicant that it moves.** S2 is on 0–400 m, 200 cm deep, for 10 days from 1 May, with no leeway. W1 is on 0–100 m, 100 cm deep, for 5 days from 1 June, and 0–90 m is repaved from 1 August. The suggestion for W1 says “Saves $1,000.00”. Taking it loses W1's waiver, and raises its bill from $1,000.00 to $5,000.00. The comparison shows that loss, but only afterwards. Should the suggestion say who would pay more?
4. **The page can say that nothing was found to save money when one move would.** W1 is on 0–400 m for 10 days from 1 April, and repaving starts on 1 July. Starting on 18 April would waive all $40,000.00. The ticket allows this, since suggestions needn't look for waivers. But README.md's two 10-day jobs that start 45 days apart also need just one move: with both on 0–100 m, moving the deeper from 1 June to 25 June pulls the other from 16 July to 5 July, and saves $10,000.00. Of about 2,700 small streets where one move would save by sharing or mend something, 39 had no suggestion. All 39 were savings.

One small thing: a number that's out of range, such as a leeway of 400 days, is refused with just “This isn't valid.”, which doesn't give the range.

## 9 January 2027, a second look (7db9c43)

**Two bugs were found.** The street is 600 m long at $100.00 a metre, with the usual policy, and today is 9 January 2027.

### Bugs

1. **Clicking a job can move it by several days.**
   - *Input.* Use a window whose page is 1366 × 625, as on a small laptop, with scroll bars that take up room. The plan has one street. W1 is on 0–400 m, 150 cm deep, for 10 days from 15 November, with 30 days of leeway. The whole street is repaved from 28 January 2028, so W1 pays $0.00. Choose “3 months”, and scroll the calendar all the way to the right. With nothing selected, click W1, letting the mouse slip by one pixel while the button is down.
   - *The right answer.* W1's panel opens, and nothing changes. README.md says to click a job to see its trench, and a day is about 10 pixels wide here. The same click changes nothing at 1400 × 900.
   - *What it did.* W1 moved to 11 November, and that was saved with no message. It lost its waiver, and its letter now proposes “11 Nov – 20 Nov 2027, 4 days earlier” at “$40,000.00, instead of $0.00 alone”. Undo puts it back, if the clerk notices.
   - *Where else.* A click moved a job by 3 to 5 days at “6 months” too, and at 1280 × 600, 1024 × 768 and 800 × 900. A slip straight down does it as well. Each time, the page gained a scroll bar as the job was selected. It didn't happen with a mouse that kept quite still, at “Year”, 100 pixels short of the right end, or in the example town.
2. **While repaving is dragged, the totals can show a saving that doesn't exist.** This one is small, and lasts only until the drop.
   - *Input.* W1 is on 0–400 m, 150 cm deep, for 10 days from 1 June, and the whole street is repaved from 1 September. Drag the repaving to 15 July, and hold it there.
   - *The right answer.* Resurfacing is $0.00, and “$0.00 if each dug alone”, with no saving. By rule 11 the “alone” figures get the waiver too, and W1 is already alone on the dates that it asked for.
   - *What it did.* It showed $0.00, a green “−$40,000.00” and “$40,000.00 if each dug alone”. The saving vanished at the drop. The “alone” count of flagged digs lags in the same way.

### What was tried

All of it was on the built page, in Chromium, and keeps to what the review above didn't list.

- About 6,000 random clicks, drags, arrow keys, edits, exemptions, permits, marks, suggestions and Undos, on about 160 plans, with work across New Year and gaps of 0 to 60 days. Nothing panicked, and each plan's totals, tables and suggestions were the same after a reload. Each drag's totals were compared before and after the drop, which found bug 2.
- Clicks at six window sizes and each zoom, which found bug 1. Taps and drags by touch on phones and a tablet.
- Forms by the keyboard alone, dates that are half typed or don't exist, and Ctrl+Z and Escape with a form open. Rates and letters in German, French, Arabic, Persian and Thai browsers.
- The search and the applicant filter in Jobs, with punctuation in names. Scrolling through a comparison of 200 streets and applicants, and printing one of 100 and a letter of 40 jobs. No row was lost.
- Saving to a file while the browser's storage is full, which keeps the unsaved changes. Arrow keys in an opening of 120 jobs, which took under a second.

### For the owner to decide

1. **One arrow key can move a job by weeks.** W1 is on 0–100 m, 150 cm deep, for 10 days from 1 June. G2 is on the same road, 100 cm deep, for 5 days from 11 June, with 5 days of leeway. On G2, the left arrow moves it 27 days earlier and the right arrow 12 days later. Either takes it out of the opening and past its leeway, and doubles the cost. In an opening of 120 jobs, one press moved a job by more than a year. The code means to skip to the next date that the job can have, but “How it works” says “Move a day later”, and README.md doesn't mention it. Should the page say so?
