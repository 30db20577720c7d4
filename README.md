# Dig the Street Once

A street works calendar for a city's permit office. It finds utility jobs that could share a trench, and catches digging that's planned just after the road is repaved. It runs in the browser with no server, and keeps its plan there. It's written in Stet, whose pages are experimental and have been tried mostly in Chromium.

    stet run --watch    # serves it at http://127.0.0.1:8080, and needs Node 22.15 or later
    stet prove          # proves the claims
    stet test           # runs the tests, some of them in Chromium
    stet release        # writes the site to site/dist

## Using it

The first visit shows a made-up town. The Office menu starts an empty one, sets the policy, and saves or opens a file.

- **Calendar.** Each street is a lane, with time running across and distance running down. Drag a job, a shared opening or a repaving project, or move it with the arrow keys. Click a job to see its trench from the side, its share of the cost, its waiver and its flags, to record an exemption, to mark it to dig alone, or to issue or withdraw its opening's permit. A street's `⋯` menu adds repaving. A job that's too small for its code and badges, or lies under another, has them in a caption beside it, which can be clicked and dragged too. A lane with many such jobs is taller.
  - A click only selects. A drag goes by how far the pointer moves, and by any scrolling of the calendar on the way.
  - Every total that's shown during a drag is what dropping there would give. The offer to issue permits has its counts follow too, but only appears or goes at the drop.
  - An arrow key moves by a day, or a week with Shift, and then skips on to the next date that the job can have. In a shared opening, that may be weeks away.
- **Suggestions,** beside the calendar, are moves or marks that would share a trench, clear a flag, or mend a clash or a broken leeway. Take one, or all of them. Above them are the jobs that are flagged, clash, are past their leeway, are proposed a start that has passed, or have a permit that doesn't fit the repaving.
- **Jobs** lists every job, and whether it digs alone or is issued. **Comparison** sets closure days and costs beside what they'd be if each job dug alone on the dates that it asked for.
- **Letters** drafts each applicant's proposed date changes, to copy, download or print.

The last 200 changes can be undone, until the page is reloaded or another tab changes the plan. Each step by an arrow key counts as one. A form isn't saved if another tab has changed what it was opened on.

A browser that crashes can lose its last minute of changes, and clearing its data loses the plan, so save it to a file now and then. If what the browser holds can't be read, the page offers it for download until the next change.

## The rules

The brief is loose, so the details here were decided for this page.

1. **Merging.** Two openings that are neither issued nor marked to dig alone always merge if they dig some of the same road, and no more than 7 days lie between them. Meeting end to end isn't enough. The deepest job keeps its date, and the others follow it one at a time, with the earlier job first at equal depths. Resurfacing then takes 4 days. Both numbers are the office's policy. A merge can take a job past its leeway or into a no-dig period, and the page then warns of it.

   Merging changes dates, so its order matters. Jobs come up by the date that they were put on, and then by number. Each job's opening takes in the close openings one at a time, looking again from its new dates after each. Of several, it takes the one whose last job came up first. So with 10-day jobs on the same road on 1 April, 22 April and 13 May, each shallower than the last, the second is brought forward to follow the first, and the third is left alone.
2. **Sharing.** Jobs share a trench only along the length where they overlap.
3. **Cost.** Each metre of an opening is resurfaced once, at its street's rate, unless it's waived (rule 11). The trench is cut into pieces wherever a job begins or ends, and a piece costs the rate times its metres that aren't waived. The jobs that lie in a piece pay equal parts of it, and cents that are left over go one each to the deepest, in their order of work.
4. **No digging.** A job is flagged if its trench is open on a repaved stretch during the repaving or the no-dig period after it. A trench is open from the job's first day until its whole opening is resurfaced. A period that begins on 21 April lets digging start again on the 21st, so many months later, or on the last day of a month that's too short to have that date.
5. **Exemptions.** One needs a reason and an approver, and covers one job on any date in the no-dig period of one repaving project. It never covers the days of the repaving itself: a dig that's open then is flagged and asked for other dates, and its exemption works again once it's clear of the pavers. It lapses if the job is edited to take in any other road, or the project to take in more of the job's.
6. **Leeway** is how far an applicant can move. Suggestions keep within it. A drag or a merge can go beyond it, and then the page and the letter give a warning.
7. **Suggestions** share a trench, clear a flag, or mend a clash or a broken leeway. The last three may cost more. What they save or add is the whole street's, so an applicant may still pay more. It counts waivers, but they don't look for them, and the search may miss a saving. They make no new flag, clash or broken leeway, leave issued openings alone, take no mark off, and move no job into or out of the past, by the browser's date. Any job whose dates they change ends up unflagged and within its leeway. Nor do they take an exempt job into a no-dig period that it was clear of, or into the repaving itself. Taking one goes by the date and the saved plan at that moment. If it's no longer on offer, nothing moves and the page says so.
   - One may move a whole opening by the fewest days that mend anything. If it has two clashes, that may mend just one. A flagged job or opening is also offered the clear date nearest to its request, which comes first if it does as much.
   - One may mark any one job to dig alone, on the date nearest to its request that mends something and does no harm, and the earlier in a tie. That may be the date that it already has, even if that's in the past or beyond its leeway. Whenever marking one job could do that, the street has a suggestion.
   - The best comes first: the most flags cleared, the most clashing pairs and broken leeways mended, the lowest cost, marking no job, the fewest days from the requested dates over the whole plan, and then marking the job with fewer metres. One is left out if a better one picks up the same job, or already deals with all of its jobs.
8. **Permits.** The page can't tell from a date whether work went ahead, so the clerk says when it's settled, by issuing an opening's permit. Any opening can be issued, past or future, flagged or not. That fixes its jobs, their dates and charges, and its last closed day, as they were shown. It's refused if another tab has changed any of those, or edited or marked one of the jobs.
   - An issued opening merges with nothing, and the other jobs merge as if it weren't there.
   - Its jobs can't be moved, edited, marked, unmarked or deleted, nor its street deleted, from any tab. “Put every job back” passes over them.
   - It still counts in the totals. Its figures, including those for digging alone, keep the rate, the resurfacing days and the repaving projects that it was issued with. So adding, moving or deleting a project neither gives it a waiver nor takes one away, and a permit from before there were waivers has none.
   - Flags and exemptions still apply to it, by its fixed dates.
   - The list of jobs that are past their leeway leaves out issued ones.
   - Letters leave out issued jobs and their charges. An applicant with no other jobs gets no letter.
   - If the permit is withdrawn, its jobs merge again from the dates that they'd been put on, at the present rate, policy and repaving.
   - The calendar says how many openings, in any year, began before today and aren't issued, and offers to issue those. If another tab has changed one of them, none is issued.
   - Issuing, withdrawing and taking that offer are each one step of Undo. Permits are kept with the plan, in the browser and in a file, and an older plan opens with nothing issued.
9. **Clashes.** A job that isn't issued clashes with any job of another opening, issued or not, if both trenches are open on some metre on the same day. The calendar gives it a badge and lists it, and its panel and letter name the other job. If neither is issued, both get those warnings. A clash isn't a flag, and doesn't stop the job from being issued, which ends its own warning.
10. **Digging alone.** A job that's marked to dig alone is an opening to itself, on the date that it was put on, and pays for all of its metres that aren't waived. The other jobs merge as if it weren't there. It can still be moved, edited, flagged, exempted and issued.
    - Marking a job, or taking the mark off, is one step of Undo.
    - The mark lasts through edits, moves, “Put every job back”, and a permit's issue and withdrawal. A form that was opened before another tab changed the mark can still be saved, and leaves the mark as it is.
    - Marks are kept with the plan, in the browser and in a file, and an older plan opens with none.
11. **Waivers.** A metre of an opening is waived if a repaving project covers it, and starts after the opening's last closed day with no more than 60 days between. The 60 is fixed. A metre under two such projects is waived once. A waiver changes no date, closure day or flag, and a job that's flagged for one project can still have a waiver from another.
    - A job's panel and letter say how many of its metres are waived, if any.
    - The “alone” figures follow the same rule, on each job's requested dates. So a job may pay more than it would alone. The comparison shows that as a loss. A letter gives the “alone” amount whenever it differs from the charge.
    - “Saved by sharing” counts only the metres that the opening is charged for.
    - A suggestion has to save money or mend something, so jobs aren't brought together if that would only save metres that are waived anyway.
12. **Passed starts.** A job that isn't issued is warned of if it starts before today, on any date but the one that it asked for. It's listed beside the calendar, its panel and letter say that the proposed start has passed, and the calendar's offer to issue permits says how many such jobs it includes, if any. Merging and suggestions take no notice of the warning. The job can still be issued, which ends it.
13. **Permits that don't fit the repaving.** An issued job is listed beside the calendar whenever the metres that its permit waives aren't the very ones that the present repaving would waive on its fixed dates. That includes a permit from before there were waivers. Each job goes by its own metres, so the rest of a shared opening may not be listed. Its panel says how many waived metres would now be charged, and how many charged metres would now be waived, leaving out a zero. This isn't a flag, changes no charge, and brings no letter or suggestion. It ends when the repaving fits again or the permit is withdrawn.

Names are compared without their capitals, and any run of spaces between words counts as one, including non-breaking ones. Names that then match are the same applicant, and a new job takes the spelling that's on file. Saving one of an applicant's jobs in its form gives its spelling to all of them, even those that are issued. An older plan that has several spellings opens as it is, with one letter and one row of the comparison under the first on file. A street can't be given another's name, but two in an older plan can keep theirs.

Days are calendar days, from 2000 to 2099. A closure day is a day on which some part of a street is closed for a dig, counted once for each street. So merging jobs that had asked for the same days can add closure days, and the page shows that. The totals cover every year in the plan.

## Limits

- On a crowded street, merging snowballs: 120 four-day jobs on 1 km became one opening of 484 days.
- A suggestion picks up one job or opening. So two 10-day jobs that start 45 days apart, with 30 days of leeway each, aren't found, though they could share. Nor is a trouble mended if it takes two marks at once.
- The least move of an opening is sought among the dates that would suit its crews if they kept their turns. A shorter drag might work by letting another opening pull it in, and that's only found as a move to share a trench.
- Suggestions don't look for waivers, so a job with no other trouble isn't offered a date just to gain one. But the lowest cost comes before the nearest date and before marking no job. So a job that's in trouble may be offered a further date, or a mark that it could do without, if that date has a waiver.
- Captions and tags keep off other jobs where there's room within 120 pixels. Otherwise they lie under the blocks, and a caption comes to the front when its job is pointed at or selected. Zooming in makes room.

## What's proved

These hold for every input, in calls that return. The claims are in site/src/rules. Three limits apply throughout:

- Each proof stops at a rule's answer. That the page gives it the right street, policy, date and drag, and shows what it returns, is only tested.
- An “edit” is any change but Undo, Redo, opening a file or starting over. Those replace the whole plan, so what's said of edits doesn't cover them.
- What's said of edits is about what's on file, such as the date that a job was put on. Dates after merging, charges and flags are worked out from that. So moving or marking one job, or withdrawing a permit, can change those for other jobs that aren't issued.

**Merging** (openings.stet, which is proved to follow the rule as merging.stet writes it out)

These are about the jobs that are neither issued nor marked.

- The openings are exactly those that rule 1 gives, in its order of merging, however many jobs they have.
- Every job is in exactly one opening, and no two openings are left that are close in both place and time.
- An opening is one trench: its jobs can't be split into two groups that have no road in common.
- Jobs that are far apart in time don't merge. Taken by the dates that they were put on, no job of an opening is further from the next than all of its work, its resurfacing and the gap together.
- The deepest job keeps its date, deeper work ends before shallower work begins, and the earlier job goes first at equal depths. Each crew starts as the last one leaves, so no two have the same day, and the road is closed for just the work and the resurfacing.

**Digging alone, and clashes** (openings.stet, register.stet, clashes.stet)

- A marked job is the only job in its opening, and starts on the date that it was put on. The other jobs merge just as they would without it.
- Marking a job, or taking its mark off, changes nothing else on file about any job. It's refused just when the job is issued or gone. No other edit takes a mark off.
- A job clashes with just the jobs that rule 9 gives. If two openings have the same metre open on the same day, each job there that isn't issued is found to clash with the other.

**Permits** (register.stet, openings.stet, plan.stet, permits.stet)

- Until its permit is withdrawn, no edit takes an issued job off its street, or changes anything about it but its exemptions and its applicant's name. That covers its mark, and the rate, the policy and the repaving that its permit records. No other job can join its permit.
- An issued opening has just the jobs that hold its permit, and a marked job is still alone. Its charges, waivers and days of resurfacing go by what the permit records, so no change to its street's rate or repaving changes what its jobs pay. That the permit records the right jobs, rate, policy and repaving in the first place is only tested.
- Issued, marked or neither, every job is in exactly one opening, and all that's said below of cost and flags holds for it.
- Withdrawing a permit frees just its own jobs, and changes nothing else on file about any job. A refusal to issue changes nothing.

**Cost and waivers** (trench.stet, waivers.stet, plan.stet)

These are about what each opening is charged. The “alone” figures, “Saved by sharing” and the page's totals are only tested.

- Each metre that an opening digs is in exactly one piece of its trench, no other metre is in any, and a piece ends only where a job begins or ends.
- A metre is waived just when rule 11 says so, by the opening's closed days after merging. An issued opening goes by its permit's repaving, even if that has since been moved or deleted. Each piece's and each job's count of waived metres is exact, with each metre counted once.
- A piece costs the rate times its metres that aren't waived, and a job shares that cost just when it runs the whole length of the piece. Their shares of the piece differ by a cent at most, and the spare cents go to the deepest.
- An opening's charges add up to exactly the rate times the metres that are dug and not waived, with each metre counted once. Nobody pays for a waived metre, or more than the rate for any other.
- A waiver changes no opening's jobs, dates or closed days, and no flag.

**Passed starts, and permits that don't fit** (plan.stet, misfits.stet)

- The jobs that are found to have a passed start are just those that rule 12 gives, by their dates after merging. That their panels and letters say so, and that the offer to issue includes them all, is only tested.
- A job's permit is found not to fit just when some metre of the job is waived by the permit or by the present repaving, but not by both. Both of its counts are exact.
- Any other job, issued or not, is let off just as many metres as the present repaving would waive for its opening.

**No digging** (no_dig.stet, plan.stet)

- A job is flagged for a repaving project just when some metre of it is repaved, and its trench is open on a day of the repaving, or on a day of the no-dig period with no exemption for that project. That goes by the dates that it has after merging.
- The no-dig period begins on the day after the repaving, and runs for its number of calendar months.

**Exemptions and the saved plan** (register.stet, integrity.stet)

- Recording an exemption gives it to that job and project alone, and withdrawing one removes it. Neither disturbs any other exemption.
- No other edit, to the job or the project, stretches an exemption over more of the new surface. When an edited job is saved, it keeps its exemptions just when it's still on its street and inside its old stretch. If saving it is refused, nothing changes.
- A move puts only the jobs or repaving that it names on new dates, and marks only a job that it says to mark.
- No edit but a deletion loses a job or a repaving project.
- In every plan, each job, street and repaving project has an id of its own among its kind, all works lie within their street, and each exemption is from a project on its job's street. A plan that's written as JSON reads back the same.

**Suggestions** (advice.stet, following.stet)

These are about the suggestions that are offered, and each of those is checked on every call. That any are found, and their order, are only tested.

- No suggestion raises a new flag, breaks a leeway, or has a job clash with one that it didn't clash with before. None changes an issued job, its dates or its charge. Any job whose dates it changes ends up unflagged and within its leeway, and isn't moved into or out of the past.
- No suggestion takes a dig into a no-dig period that it was clear of, or into the repaving itself, even if the job is exempt. None moves any repaving.
- Each one saves money, clears a flag, or mends a clash or a leeway. Its figures for those, its new start and the jobs that it says would share are all right. Its saving is for the whole street, so an applicant may still pay more. That it names the right jobs as moved or marked is only tested.
- Taking one gives its street exactly the plan that was checked, and changes no other street. On file, it changes nothing but jobs' dates and marks, and takes no mark off. It's refused, with nothing changed, just when it's no longer among the suggestions.
- “Coordinate them all” keeps the same promises about flags, clashes, leeway, issued jobs, the past and what's on file, from before its first move to after its last. It leaves no suggestion untaken.

## What's checked as it runs

- Suggestions are harmless because each idea is tried and checked on every call, and dropped if it fails. What's proved is that the check is right and can't be skipped.
- A plan that's read from the browser or a file is checked for the ids, lengths and exemptions above, and refused if it fails.
- Before a form is saved, what it was opened on is compared with the newest plan.
- Before a permit is issued, the opening that was shown is compared with the newest plan.
- The limits on what's typed are checked by each form, such as a depth's range, or an exemption's having a reason and an approver.

## What's only tested

- That suggestions are found at all, their order, and that taking them all comes to an end. The search is greedy, so it may miss a move or the best plan. For a flagged job that's alone, it's compared with trying every day. So are each job's mark and its date, the order of the list, and the least move of an opening, on generated streets (advice.tests). Which job a suggestion says that it marks is checked there too, and whom it helps in page tests.
- That the search's short cuts lose nothing. It tries an idea on just the nearby openings, after a quick forecast of how they'd merge. Both are compared with the full rules on generated streets. The page also reuses a street's suggestions until the street, the policy or the date changes.
- That an issued opening's dates and charges are the very ones that were shown, and stay so. They're worked out each time from its jobs, rate, policy and repaving, which are proved to stay. That it's given the right ones when it's issued is only tested. Generated runs of changes compare them after each step (register.tests, permits.tests). That an issued job's applicant can only be respelled, and which openings the calendar offers to issue, aren't proved either.
- Closure days, the “alone” figures with their waivers and losses, “Saved by sharing”, the totals across openings and streets, and the letters, with their warnings about leeway. The figures are compared on generated plans with a slow model that counts metre by metre and day by day (comparison.tests).
- Which names are the same, and that each applicant gets one letter and one row, on generated names and plans (register.tests, comparison.tests).
- The rest of editing, such as which changes are accepted, what a deletion removes, and which exemptions are kept when repaving is edited, and keeping the plan in the browser or a file.
- That a suggestion is taken by the newest saved plan and the date at that moment. The list and the letters look at the date once a minute.
- Everything that's drawn, and dragging, Undo, the content of a printout and working in two tabs. Page tests read back figures and measure drawings against answers that were worked out by hand. The tests' Chromium hides its scroll bars, so they change the window's width during a press to stand for one that comes or goes (drag.tests).

With 2,000 jobs, a change took about 0.25 s on the machine that this was written on, whether they were on 10 streets or 200, since only the changed street is searched. Opening the plan searches them all, and took 1 to 3 s. “Coordinate them all” took 2 s with 10 jobs to a street, and 8 to 12 s with 40 or 200, but about 2 minutes on 10 crowded streets where half the jobs were flagged. Each job is tried for a mark, so a street whose openings have snowballed to hundreds of jobs is slow: a change took 0.5 to 3 s with 400 jobs on it, and about 50 s with all 2,000.

## The code

site/src/rules has plain functions, site/src/state has what the page remembers, and site/src/views has what it draws. saved/ records the layout of the saved plan, so run `stet accept` after changing it.

It uses Stet's look, data tables, dialogs, menus, tabs, toasts, tooltips, combobox, shortcuts, uploads and undo. These parts were left:

- extra/sortable puts rows in order, but here things are dragged to a date.
- extra/zoomable and extra/gestures scale both directions and pan on a drag. The calendar stretches only time, and a drag moves a job.
- extra/panes keeps its panes together, but the side panel has to become a sheet on a phone. That isn't widgets/dialog's Sheet, which would block the calendar behind it.
- widgets/range_slider is too coarse for a stretch, which is copied from a request to the metre.
