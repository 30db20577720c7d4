# Dig the Street Once

This is a street works calendar for a city's permit office. It finds utility jobs that could share a trench, divides the cost of resurfacing among them, and catches digging that's planned just after the road is repaved. It runs in the browser with no server, and keeps its plan there.

To start it, run `stet run` in this folder, and open http://127.0.0.1:8080. That needs Node 22.15 or later. Stet's pages are experimental, and have been tried mostly in Chromium.

## An example

The first visit shows a made-up town. This example replaces it, and is set in 2099 so that none of its dates has passed.

1. In the Office menu, choose “Start empty…” and then “Replace”.
2. Click “Add the first street”, and save High Street, which is 600 m long and costs $100 a metre to resurface.
3. Click “Add job” and save the first of these jobs, and then do the same for the second. The page calls them W1 and G2.

   | Work | Applicant | Utility | From (m) | To (m) | Depth (cm) | Requested start | Days of work |
   |-|-|-|-|-|-|-|-|
   | Replace water main | Alder Water | Water | 0 | 400 | 150 | 1 June 2099 | 10 |
   | Renew gas main | Northgate Gas | Gas | 300 | 500 | 100 | 8 June 2099 | 5 |

4. The jobs overlap for 100 m and are close in time, so they merge into one *opening*, which is a single cut in the road. G2's panel shows the deeper job first. Each job pays for its own 300 m or 100 m and for half of the overlap, which saves $10,000.00.

       Closed 1 Jun – 19 Jun 2099, 19 days
       W1   1 Jun – 10 Jun 2099    $35,000.00
       G2   11 Jun – 15 Jun 2099   $15,000.00

5. Open Letters, and choose Northgate Gas. Its letter proposes the change:

       Requested: 8 Jun – 12 Jun 2099.
       Proposed: 11 Jun – 15 Jun 2099, 3 days later.
       Shared trench: 100 m, at 300–400 m, with W1 (Alder Water), which goes in before you.
       Resurfacing: $15,000.00, instead of $20,000.00 alone.

6. Go back to Calendar. In High Street's `⋯` menu, choose “Add repaving”, and save it with 1 March 2099 as its first day, from 450 m to 600 m. G2 is now flagged. Click it, and its panel says why:

       This dig cuts 50 m of new surface, which can't be dug until 11 Mar 2102.

7. Click “Record an exemption”, give a reason and an approver, and click “Record”. The flag goes.

## Using it

- **Calendar** has a lane for each street, with time running across and distance running down. Click a job to see its trench from the side, its charge, its waiver and its warnings. There you can also exempt it, mark it to dig alone, or issue or withdraw its opening's permit.
  - Drag a job, a shared opening or a repaving project to move it. A click only selects. A drag goes by how far the pointer moves, and by any scrolling of the calendar on the way.
  - Every total that's shown during a drag is what dropping there would give. The offer to issue permits has its counts follow too, but only appears or goes at the drop.
  - An arrow key moves by a day, or a week with Shift, and then skips on to the next date that the job can have. In a shared opening, that may be weeks away.
  - A job that's too small for its code and badges, or lies under another, has them in a caption, which can be clicked and dragged too. A lane with many such jobs is taller.
- **Beside the calendar** are the jobs that are flagged, clash, are past their leeway, have a passed start, or have a permit that doesn't fit the repaving. Below them are the suggestions, and you can take one or all of them.
- **Jobs** lists every job, and whether it digs alone or is issued.
- **Comparison** sets closure days and costs beside the “alone” figures, which are what they'd be if each job had its own trench on the dates that it asked for.
- **Letters** drafts each applicant's proposed date changes, to copy, download or print.
- **The Office menu** sets the policy, puts every job back on the date that it asked for, and saves or opens a file.

The last 200 changes can be undone, until the page is reloaded or another tab changes the plan. Each of these is one change: a step by an arrow key, putting a mark on or taking it off, issuing or withdrawing a permit, and taking the offer to issue several.

A form isn't saved if another tab has changed what it was opened on. A job's mark doesn't count as such a change.

The plan, with its marks and permits, is kept in the browser. A browser that crashes can lose its last minute of changes, and clearing its data loses the plan, so save it to a file now and then. If what the browser holds can't be read, the page offers it for download until the next change.

## The rules

SPEC.md is a short brief, and these rules fill it in.

1. **Merging.** Two openings that are neither issued nor marked to dig alone always merge if they dig some of the same road, and no more than 7 days lie between them. Meeting end to end isn't enough. The deepest job keeps its date, and the others follow it one at a time, with the earlier job first at equal depths. Resurfacing then takes 4 days. Both numbers are the office's policy. A merge can take a job into a no-dig period, and it's then flagged.

   Merging changes dates, so its order matters. Jobs come up by the date that they were put on, and then by number. Each job's opening takes in the close openings one at a time, looking again from its new dates after each. Of several, it takes the one whose last job came up first. So with 10-day jobs on the same road on 1 April, 22 April and 13 May, each shallower than the last, the second is brought forward to follow the first, and the third is left alone.
2. **Sharing.** Jobs share a trench only along the length where they overlap.
3. **Cost.** Each metre of an opening is resurfaced once, at its street's rate, unless it's waived (rule 11). The trench is cut into pieces wherever a job begins or ends, and a piece costs the rate times its metres that aren't waived. The jobs that lie in a piece pay equal parts of it, and cents that are left over go one each to the deepest, in their order of work.
4. **No digging.** A job is flagged if its trench is open on a repaved stretch during the repaving or the no-dig period after it. A trench is open from the job's first day until its whole opening is resurfaced. A period that begins on 21 April lets digging start again on the 21st, so many months later, or on the last day of a month that's too short to have that date.
5. **Exemptions.** One needs a reason and an approver, and covers one job on any date in the no-dig period of one repaving project. It never covers the days of the repaving itself: a dig that's open then is flagged and asked for other dates, and its exemption works again once it's clear of the pavers. It lapses if the job is edited to take in any other road, or the project to take in more of the job's.
6. **Leeway** is how far an applicant can move. A drag or a merge can take a job beyond it, and then its panel and letter give a warning. It's also listed beside the calendar, unless it's issued.
7. **Suggestions** are moves or marks that save money by sharing a trench, clear a flag, or mend a clash or a broken leeway. The last three may cost more. What they save or add is the whole street's, so an applicant may pay more even when there's a saving.
   - They make no new flag, clash or broken leeway, leave issued openings alone, take no mark off, and move no job into or out of the past, by the browser's date. Any job whose dates they change ends up unflagged and within its leeway. Nor do they take an exempt job into a no-dig period that it was clear of, or into the repaving itself.
   - One may move a whole opening by the fewest days that mend anything. If it has two clashes, that may mend just one. A flagged job or opening is also offered the clear date nearest to its request, which comes first if it does as much.
   - One may mark any one job to dig alone, on the date nearest to its request that mends something and does no harm, and the earlier in a tie. That may be the date that it already has, even if that's in the past or beyond its leeway. Whenever marking one job could do that, the street has a suggestion.
   - The best comes first. That goes by the most flags cleared, the most clashing pairs and broken leeways mended, the lowest cost, marking no job, the fewest days from the requested dates over the whole plan, and then marking the job with fewer metres. One is left out if a better one picks up the same job, or already deals with all of its jobs.
   - Their costs count waivers, so jobs aren't brought together just to save metres that are waived anyway. They don't look for waivers, so a job with no trouble isn't offered a date just to gain one. But a job that's in trouble may be offered a further date, or a mark that it could do without, if that date has a waiver.
   - Taking one goes by the date and the saved plan at that moment. If it's no longer on offer, nothing moves and the page says so.
8. **Permits.** The page can't tell from a date whether work went ahead, so the clerk says when it's settled, by issuing an opening's permit. Any opening can be issued, past or future, whatever its warnings.
   - An issued opening keeps its jobs, their dates and charges, and its last closed day, as they were shown. It counts in the totals, and all of its figures, including the “alone” ones, keep the rate, the resurfacing days and the repaving projects that it was issued with. So adding, moving or deleting a project neither gives it a waiver nor takes one away. Only its flags and exemptions go by the present repaving, on its fixed dates.
   - It merges with nothing, and the other jobs merge as if it weren't there.
   - Its jobs can't be moved, edited, marked, unmarked or deleted, nor its street deleted, from any tab. “Put every job back” passes over them.
   - Letters leave out issued jobs and their charges. An applicant with no other jobs gets no letter.
   - If the permit is withdrawn, its jobs merge again from the dates that they'd been put on, at the present rate, policy and repaving.
   - The calendar says how many openings, in any year, began before today and aren't issued, and offers to issue those.
   - Nothing is issued if another tab has changed the jobs, dates, charges or last closed day of an opening that was to be issued, or has edited or marked one of its jobs.
9. **Clashes.** A job that isn't issued clashes with any job of another opening, issued or not, if both trenches are open on some metre on the same day. The calendar gives it a badge and lists it, and its panel and letter name the other job. If neither is issued, both get those warnings. A clash isn't a flag.
10. **Digging alone.** A job that's marked to dig alone is an opening to itself, on the date that it was put on, and pays for all of its metres that aren't waived. The other jobs merge as if it weren't there. It can be moved, edited, flagged, exempted and issued like any other. The mark lasts through all of that, through “Put every job back”, and through a permit's withdrawal.
11. **Waivers.** A metre of an opening is waived if a repaving project covers it, and starts after the opening's last closed day with no more than 60 days between. The 60 is fixed. A metre under two such projects is waived once. A waiver changes no date, closure day or flag, and a job that's flagged for one project can have a waiver from another.
    - A job's panel and letter say how many of its metres are waived, if any.
    - The “alone” figures follow the same rule, on each job's requested dates. So a job may pay more than it would alone, and the comparison shows that as a loss. A letter gives the “alone” amount whenever it differs from the charge.
    - “Saved by sharing” counts only the metres that the opening is charged for.
12. **Passed starts.** A job that isn't issued is warned of if it starts before today, on any date but the one that it asked for. It's listed beside the calendar, its panel and letter say that the proposed start has passed, and the offer to issue permits says how many such jobs it includes, if any. Merging and suggestions take no notice of the warning.
13. **Permits that don't fit the repaving.** An issued job is listed beside the calendar for as long as the metres that its permit waives aren't the very ones that the present repaving would waive on its fixed dates. Each job goes by its own metres, so the rest of a shared opening may not be listed. Its panel says how many waived metres would now be charged, and how many charged metres would now be waived, leaving out a zero. This isn't a flag, and brings no letter or suggestion.
14. **Names** are compared without their capitals, and any run of spaces between words counts as one, including non-breaking ones. Names that then match are the same applicant, and a new job takes the spelling that's on file. Saving one of an applicant's jobs in its form gives its spelling to all of them, even those that are issued. A street can't be given another's name.
15. **Days** are calendar days, from 2000 to 2099. A closure day is a day on which some part of a street is closed for a dig, counted once for each street. So merging jobs that had asked for the same days can add closure days, and the page shows that. The totals cover every year in the plan.
16. **Older plans.** A plan from before there were permits or marks opens with none. A permit from before there were waivers has none, so rule 13 may list its jobs. An applicant who's spelled in several ways gets one letter and one row of the comparison, under the first spelling on file, and the spellings stay until rule 14 changes them. Two streets whose names match can keep them.

## Limits

- On a crowded street, merging snowballs: 120 four-day jobs on 1 km became one opening of 484 days.
- The search for suggestions is greedy, so it may miss a saving or the best plan. A suggestion picks up one job or opening. So two 10-day jobs that start 45 days apart, with 30 days of leeway each, aren't found, though they could share. Nor is a trouble mended if it takes two marks at once.
- The least move of an opening is sought among the dates that would suit its crews if they kept their turns. A shorter drag might work by letting another opening pull it in, and that's only found as a move to share a trench.
- With 2,000 jobs on 10 or 200 streets, a change took about 0.25 s, since only the changed street is searched, and opening the plan took 1 to 3 s. “Coordinate them all” took 2 s with 10 jobs to a street, 8 to 12 s with 40 or 200, and about 2 minutes on 10 crowded streets where half the jobs were flagged.
- Each job is tried for a mark, so a street whose openings have snowballed is slow. A change took 0.5 to 3 s with 400 jobs on it, and about 50 s with 2,000.
- Captions and tags keep off other jobs where there's room within 120 pixels. Otherwise they lie under the blocks, and a caption comes to the front when its job is pointed at or selected. Zooming in makes room.
- A number that's out of range is refused without its range.
- “How it works” doesn't say that an arrow key may skip weeks.
- “No digging until” is cut off on a short stretch of repaving.

## What's proved

These hold for every input, in calls that return, with three limits:

- Each proof stops at a rule's answer. That the page gives it the right street, policy, date and drag, and shows what it returns, is only tested.
- An “edit” is any change but Undo, Redo, opening a file or starting over, which replace the whole plan.
- What's said of edits is about what's on file, such as the date that a job was put on. An edit to one job can still change the merged dates, charges and flags of others that aren't issued.

**Openings**

- Every job is in exactly one opening. A marked job is the only one in its opening, and starts on the date that it was put on. An issued opening has just the jobs that hold its permit.
- The other jobs get exactly the openings and turns that rule 1 gives, and no two of those openings are left close in both place and time. Each crew starts as the last one leaves, and the road is closed for just the work and the resurfacing.
- Each of those is one trench, whose jobs can't be split into two groups with no road in common. By the dates that they were put on, none of its jobs is further from the next than all of its work, its resurfacing and the gap together.

**Charges**

- Each opening's trench is cut into pieces and divided to the cent as rules 2 and 3 say. Its charges add up to exactly the rate times the metres that are dug and not waived. Nobody pays for a waived metre, or more than the rate for any other.
- A metre is waived just when rule 11 says so, and each piece's and each job's count of waived metres is exact. A waiver changes no opening's jobs, dates or closed days, and no flag.
- An issued opening's charges, waivers and days of resurfacing go by what its permit records, whatever becomes of its street's rate and repaving.

**Warnings,** by the dates after merging

- A job is flagged for a project just when rule 4 says so and no exemption covers those days. The no-dig period begins on the day after the repaving, and runs for its number of calendar months.
- A job clashes with just the jobs that rule 9 gives, so no double booking of a job that isn't issued is missed.
- The jobs that are found to have a passed start are just those that rule 12 gives.
- A permit is found not to fit just when rule 13 says so, and both counts are exact. Any other job is let off just as many metres as the present repaving would waive.

**Edits**

- Until its permit is withdrawn, no edit takes an issued job off its street, or changes anything about it but its exemptions and its applicant's name. No other job can join its permit. Withdrawing a permit frees just its own jobs, and changes nothing else about any job.
- Marking a job, or taking its mark off, changes nothing else about any job, and is refused just when the job is issued or gone. No other edit takes a mark off.
- A move gives new dates only to the jobs or repaving that it names, and marks only a job that it says to mark.
- Recording an exemption gives it to that job and project alone, withdrawing one removes it, and neither disturbs any other. No other edit stretches an exemption over more of the new surface. An edited job keeps its exemptions just when it's still on its street and inside its old stretch.
- No edit but a deletion loses a job or a repaving project. A refusal to save a job or to issue a permit changes nothing.
- In every plan, each job, street and project has an id of its own among its kind, all works lie within their street, and each exemption is from a project on its job's street. A plan that's written as JSON reads back the same.

**Suggestions**

Each idea is tried and checked on every call, and dropped if it fails. What's proved is that the check is right and can't be skipped, so this holds for those that are offered:

- None does any harm that rule 7's first point rules out, and none moves any repaving.
- Each saves its street money, clears a flag, or mends a clash or a leeway. Its figures for those, its new start and the jobs that it says would share are all right.
- Taking one gives its street exactly the plan that was checked, and changes no other street. On file, it changes only jobs' dates and marks. It's refused, with nothing changed, just when it's no longer among the suggestions.
- “Coordinate them all” keeps the same promises about flags, clashes, leeway, issued jobs, the past and what's on file, from before its first move to after its last. It leaves no suggestion untaken.

## What's checked as it runs

- A plan that's read from the browser or a file is refused unless its ids, lengths and exemptions are as above.
- Before a form is saved or a permit is issued, what the clerk was shown is compared with the newest plan.
- Each form checks the limits on what's typed, such as a depth's range, or an exemption's having a reason and an approver.

## What's only tested

- **The search.** Tests check that suggestions are found at all, their order, the jobs that they name as moved, marked or helped, and that taking them all comes to an end. On generated streets, slow models try every day for a flagged job that's by itself, for each job's mark and for an opening's least move, and the search's short cuts are compared with the full rules.
- **Fresh suggestions.** A street's suggestions are reused until the street, the policy or the date changes, and one is taken by the newest plan and date. The list and the letters look at the date once a minute.
- **What a permit records.** Generated runs of changes check that it has the right jobs, rate, policy and repaving, and so keeps the very dates and charges that were shown. Other tests cover what the offer to issue includes, and that an issued job's applicant can only be respelled.
- **The comparison.** Closure days, the “alone” figures, “Saved by sharing” and the totals are compared on generated plans with a slow model that counts metre by metre and day by day.
- **Names.** Generated names and plans check which names are the same, and that each applicant gets one letter and one row.
- **The rest of editing.** Tests cover which changes are accepted, what a deletion removes, which exemptions are kept when repaving is edited, and keeping the plan in the browser or a file.
- **The page.** Tests read back the letters, the warnings and the example above, and measure the drawings, against answers that were worked out by hand. They also cover dragging, Undo, printing and working in two tabs. Their Chromium hides its scroll bars, so they change the window's width during a press to stand for one that comes or goes.

## The code

    stet run --watch    # serves the page, and rebuilds it at each change
    stet test           # runs the tests, some of them in Chromium
    stet prove          # proves the claims
    stet accept         # records a change to the saved plan's layout in saved/
    stet release        # writes the site to site/dist

In site/src, rules/ has plain functions, state/ has what the page remembers, and views/ has what it draws. The claims are in rules/, beside the code that they're about, and these are the places to start there.

| For | Look in |
|-|-|
| What the clerk enters | works.stet |
| The saved plan, and its edits | register.stet, with a part for each kind of edit in register/, and refusals.stet |
| The spelling of applicants' names | applicants.stet |
| Moves and marks | adjustments.stet, and moves.stet for drags and arrow keys |
| A street's dates, charges and flags | plan.stet, which uses openings.stet, trench.stet, waivers.stet and no_dig.stet. merging.stet writes out rule 1 for the proofs |
| Permits | permits.stet for issuing, and in_force.stet for what an issued job goes by |
| Warnings | warnings.stet, which says how to add one, and a file for each kind in warnings/ |
| Suggestions | advice.stet, with the guessing in search/ and the checking in advice/ |
| The “alone” figures, the totals and the letters | baseline.stet, comparison.stet and letters.stet |

A file's tests are beside it, and page tests that follow one rule over several screens are in site/src/across_screens. The shared helpers are in rules/helpers.tests, and in clerk.tests for page tests. Keep each spec function and slow model apart from the code that it checks, however alike they look, so that one slip can't change both.

The page uses Stet's look, data tables, dialogs, menus, tabs, toasts, tooltips, combobox, shortcuts, uploads and undo. It doesn't use these parts:

- extra/sortable puts rows in order, but here things are dragged to a date.
- extra/zoomable and extra/gestures scale both directions and pan on a drag. The calendar stretches only time, and a drag moves a job.
- extra/panes keeps its panes together, but the side panel has to become a sheet on a phone. That isn't widgets/dialog's Sheet, which would block the calendar behind it.
- widgets/range_slider is too coarse for a stretch, which is copied from a request to the metre.
