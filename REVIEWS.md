# Reviews

## January 9, 2027, at ff63129

Each bug was seen on the page in Chromium, with its clock at 1 pm on January 9, 2027. Their variations, and most of
the owner's list, were run through the rules alone. In the pastes, " / " is a line break, and each post follows a
blank line. To "add" is to use "Add to this one".

**What I tried.** About 3,000 drawn threads in a dozen styles of time, compared with the order in which they were
written: in overlapping pages, with and without numbers and corrections, and pasted again hours or days later.
By hand: some 30 ways of quoting, posts that look like headings, odd typed times, replacing a thread and undoing
that, reloading, keys behind a dialog, and most of README.md's limits. I saw no panic, and no lost topic or chosen
parent. Opening 2,000 posts takes under 5 seconds, and adding to them, correcting, exporting and reloading take about 7 more.
I didn't try two tabs, dragging or a phone.

### Bugs, worst first

**1. Posts that had only a time of day are doubled when they're pasted again with their day.** Start with

    Ann - 9:00 AM / Is Kettle Pass open?
    Bob - 9:10 AM / Chains are required from mile 12.

The next day, add the thread as the forum now prints it:

    Ann - Yesterday at 9:00 AM / Is Kettle Pass open?
    Bob - Yesterday at 9:10 AM / Chains are required from mile 12.
    Cy - 8:00 AM / > Chains are required from mile 12. / On the trailer too?

- Right: two repeats and one new post, which quotes #2. README.md says that a repeat has "a time that's written
  the same or could be the same", and SPEC.md that a post appears once.
- Seen: no repeats, and five posts: #1 Ann, #A Ann, #2 Bob, #3 Bob, #4 Cy. Cy's link is a doubtful one to Bob's
  copy. Only Undo takes the copies out. It's the same if "1:00 PM" becomes "1/9/2027 1:00 PM" or "Jan 9". With the
  forum's numbers, the repeats are found.

**2. After a correction, a day-first thread puts later posts at its top.** Start with

    #1 Ann - 12/4/2026 9:00 / Is Kettle Pass open?
    #2 Bob - 12/4/2026 9:10 / Chains are required from mile 12.
    #3 Cy - 12/4/2026 8:05 / The diner has pie again.

Correct #3 to "12/4/2026 9:05", and add

    #4 Dee - 13/4/2026 9:00 / > Chains are required from mile 12. / On the trailer too?

- Right: #1, #3, #2, #4, with #4 answering #2. The numbers and the dates both put #4 last, and with no
  correction it is last. SPEC.md says that a reply is never beneath a later post.
- Seen: #4, #1, #3, #2. Dee opens the thread, and Ann's question of the day before is beneath it, with no doubt marked.
  Correcting #3 again, to "Apr 12, 2026 9:05 am", doesn't mend it. If #3 is first corrected to "12/4/2026 9:20",
  the thread is #1, #2, #4, #3, so the 12th follows the 13th.

**3. A day-first thread that reaches "Today" is read as months in the future, and comes out in the wrong order.** Start with

    #1 Ann - 06-01-2027, 9:00 AM / Is Kettle Pass open?
    #2 Bob - 07-01-2027, 9:10 AM / Chains are required from mile 12.
    #3 Cy - Today, 9:20 AM / > Chains are required from mile 12. / On the trailer too?

- Right: #1, #2, #3, with #3 answering #2. README.md says that days come first if "only that puts the dates in
  order". Read with months first, Ann and Bob wrote in June and July of this year, which are still to come.
- Seen: #3, #1, #2, so the answer opens the thread. Adding the same thread three days later, when Cy's time is
  "09-01-2027, 9:20 AM", then gives Cy's post a second time, as #A. Slashes do the same.

**4. A unique exact quotation leads to the wrong post, and is called certain.** Start with

    Ann - Jan 6, 2027 9:00 am / Why is Kettle Pass shut?
    Bob - Jan 6, 2027 9:10 am / Don't stop on the grade.
    Cy - Jan 6, 2027 9:20 am / "Don't stop on the grade." Why?
    Dee - Jan 6, 2027 9:30 am / [quote=Cy]"Don't stop on the grade." Why?[/quote] / You'd never get going again.

- Right: Dee answers Cy, whose whole post she quotes and credits. No other post has those words.
- Seen: Dee is beneath Bob, with "It quotes this post word for word, and no other post fits." Lifting Cy out leaves
  Dee's answer behind, with no pointer between them. A ">" block does the same. The same case with "Really?"
  goes right or wrong by whether Ann happens to use that word.

**5. Lines that end in a time take the place of a paste's real headings.** Add to any thread

    Cy - Jan 6, 2027 9:20 am / Here's the road report. / Closed at 6:15 / Reopened at 8:40 / Take it slow.

- Right: one post, by Cy, with those four lines. Its heading is the only one with a date, and is in the thread's layout.
- Seen: three posts, by "Unknown", "Closed" and "Reopened", one of them with no words. Cy's name and time are left
  out as a title. The preview shows this, but has no way to put it right. A new thread of three posts goes the same way
  if one has four lines such as "Left Denver 6:15": all three become one post by Unknown. README.md's "the one that
  most of its headings have" allows this, but its limits only warn of a heading that stays in the post before it.

**6. A name with a number in it can have its post overwritten.** Start with

    Driver #7 - Jan 6, 2027 / Is Kettle Pass open?
    Bob - Jan 6, 2027 / Chains are required.

and add `Driver #7 - Jan 6, 2027 / Thanks, Bob.`

- Right: three posts. "Driver #7" is a name by README.md's rule, and the paste repeats nothing.
- Seen: the author is "Driver", Bob is #A, and the new post is an edit of the opening question, which becomes
  "Thanks, Bob." The preview does show the edit, and offers "These are all new posts".

**7. A post whose mistyped time was corrected is doubled by the next paste from the forum.** Start with

    #1 Ann - Jan 6, 2027 9:00 am / Is Kettle Pass open?
    #2 Bob - Jan 6, 2027 8:10 am / Chains are required from mile 12.

Correct #2 to "Jan 6, 2027 9:10 am", which is what the forum has, and add both posts with the forum's times.

- Right: two repeats. The ticket names a mistyped heading as a reason to correct a time, and says that a paste with
  "the forum's time" still knows the post. Its "as it would have before" can be read to allow this, as README.md does.
- Seen: #2 Bob and #A Bob, side by side, with the same time and words. It's doubled with no numbers too.

### For the owner to decide

These look deliberate, or README.md names them. I saw each, and each could hurt.

- **A signature in quotation marks counts as an exact quotation.** If Ann signs each post "Keep the shiny side up",
  her "@Bob on the trailer too?" goes beneath her own first post, with no doubt marked.
- **A new post can replace another's words.** With dates alone and no numbers, adding Ann's post again and a second
  post of Bob's from that day makes it an edit of his first. So does a forum that numbers each page from #1, if the
  same author has that number on the same day. The preview shows the edit.
- **No post can be removed,** so a doubled or false one stays once the page is reloaded. An edited post that's added alone with
  no number is doubled. "Closed - 6:15" after a blank line, or "Note: …" in a thread with no times, starts a false one.
- **Words can go to the wrong author.** A heading with no blank line above it stays in the post before. In Profiles, a
  closing "Thanks all" with no blank line after it leaves its post, and becomes the next one's author.
- **"#1,000" is a number only in Profiles.** After the time in a one-line heading, it makes that post part of #999.
  Before the name, it becomes part of the name.
- **A correction can't put a post among others that have only a date.** If #1, #2 and #3 are all "Jan 6, 2027", and #1 is
  corrected to 9:00 am that day, it goes last, and #2 opens the thread.
- **With no numbers, pages can come out of order.** Three posts with times of day, newest first, stay backward. Monday's
  and Tuesday's posts go after Thursday's and Friday's, if they're added later.
- **Some quotation marks aren't read:** «…», „…“, and a pair around two paragraphs. The link is then a doubtful one, by timing.
