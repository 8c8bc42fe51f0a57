# Reviews

Bugs 1, 2, 3, 5 and 7 of the first review have since been fixed, and so have 1 and 5 of the second. The rest are open.

## January 9, 2027, at ff63129

Each bug was seen on the page in Chromium, with its clock at 1 pm on January 9, 2027. Their variations, and most of
the owner's list, were run through the rules alone. In the pastes, " / " is a line break, and each post follows a
blank line. To "add" is to use "Add to this one".

**What I tried.** About 3,000 drawn threads in a dozen styles of time, compared with the order in which they were
written: in overlapping pages, with and without numbers and corrections, and pasted again hours or days later.
By hand: some 30 ways of quoting, posts that look like headings, odd typed times, replacing a thread and undoing
that, reloading, keys behind a dialog, and most of README.md's limits. I saw no panic, and no lost topic or chosen
parent. Opening 2,000 posts takes under 5 seconds, and adding to them, correcting, exporting and reloading take about 7 more.
I didn't try two tabs, dragging or a phone.

### Bugs, worst first

**1. Posts that had only a time of day are doubled when they're pasted again with their day.** Start with

    Ann - 9:00 AM / Is Kettle Pass open?
    Bob - 9:10 AM / Chains are required from mile 12.

The next day, add the thread as the forum now prints it:

    Ann - Yesterday at 9:00 AM / Is Kettle Pass open?
    Bob - Yesterday at 9:10 AM / Chains are required from mile 12.
    Cy - 8:00 AM / > Chains are required from mile 12. / On the trailer too?

- Right: two repeats and one new post, which quotes #2. README.md says that a repeat has "a time that's written
  the same or could be the same", and SPEC.md that a post appears once.
- Seen: no repeats, and five posts: #1 Ann, #A Ann, #2 Bob, #3 Bob, #4 Cy. Cy's link is a doubtful one to Bob's
  copy. Only Undo takes the copies out. It's the same if "1:00 PM" becomes "1/9/2027 1:00 PM" or "Jan 9". With the
  forum's numbers, the repeats are found.

**2. After a correction, a day-first thread puts later posts at its top.** Start with

    #1 Ann - 12/4/2026 9:00 / Is Kettle Pass open?
    #2 Bob - 12/4/2026 9:10 / Chains are required from mile 12.
    #3 Cy - 12/4/2026 8:05 / The diner has pie again.

Correct #3 to "12/4/2026 9:05", and add

    #4 Dee - 13/4/2026 9:00 / > Chains are required from mile 12. / On the trailer too?

- Right: #1, #3, #2, #4, with #4 answering #2. The numbers and the dates both put #4 last, and with no
  correction it is last. SPEC.md says that a reply is never beneath a later post.
- Seen: #4, #1, #3, #2. Dee opens the thread, and Ann's question of the day before is beneath it, with no doubt marked.
  Correcting #3 again, to "Apr 12, 2026 9:05 am", doesn't mend it. If #3 is first corrected to "12/4/2026 9:20",
  the thread is #1, #2, #4, #3, so the 12th follows the 13th.

**3. A day-first thread that reaches "Today" is read as months in the future, and comes out in the wrong order.** Start with

    #1 Ann - 06-01-2027, 9:00 AM / Is Kettle Pass open?
    #2 Bob - 07-01-2027, 9:10 AM / Chains are required from mile 12.
    #3 Cy - Today, 9:20 AM / > Chains are required from mile 12. / On the trailer too?

- Right: #1, #2, #3, with #3 answering #2. README.md says that days come first if "only that puts the dates in
  order". Read with months first, Ann and Bob wrote in June and July of this year, which are still to come.
- Seen: #3, #1, #2, so the answer opens the thread. Adding the same thread three days later, when Cy's time is
  "09-01-2027, 9:20 AM", then gives Cy's post a second time, as #A. Slashes do the same.

**4. A unique exact quotation leads to the wrong post, and is called certain.** Start with

    Ann - Jan 6, 2027 9:00 am / Why is Kettle Pass shut?
    Bob - Jan 6, 2027 9:10 am / Don't stop on the grade.
    Cy - Jan 6, 2027 9:20 am / "Don't stop on the grade." Why?
    Dee - Jan 6, 2027 9:30 am / [quote=Cy]"Don't stop on the grade." Why?[/quote] / You'd never get going again.

- Right: Dee answers Cy, whose whole post she quotes and credits. No other post has those words.
- Seen: Dee is beneath Bob, with "It quotes this post word for word, and no other post fits." Lifting Cy out leaves
  Dee's answer behind, with no pointer between them. A ">" block does the same. The same case with "Really?"
  goes right or wrong by whether Ann happens to use that word.

**5. Lines that end in a time take the place of a paste's real headings.** Add to any thread

    Cy - Jan 6, 2027 9:20 am / Here's the road report. / Closed at 6:15 / Reopened at 8:40 / Take it slow.

- Right: one post, by Cy, with those four lines. Its heading is the only one with a date, and is in the thread's layout.
- Seen: three posts, by "Unknown", "Closed" and "Reopened", one of them with no words. Cy's name and time are left
  out as a title. The preview shows this, but has no way to put it right. A new thread of three posts goes the same way
  if one has four lines such as "Left Denver 6:15": all three become one post by Unknown. README.md's "the one that
  most of its headings have" allows this, but its limits only warn of a heading that stays in the post before it.

**6. A name with a number in it can have its post overwritten.** Start with

    Driver #7 - Jan 6, 2027 / Is Kettle Pass open?
    Bob - Jan 6, 2027 / Chains are required.

and add `Driver #7 - Jan 6, 2027 / Thanks, Bob.`

- Right: three posts. "Driver #7" is a name by README.md's rule, and the paste repeats nothing.
- Seen: the author is "Driver", Bob is #A, and the new post is an edit of the opening question, which becomes
  "Thanks, Bob." The preview does show the edit, and offers "These are all new posts".

**7. A post whose mistyped time was corrected is doubled by the next paste from the forum.** Start with

    #1 Ann - Jan 6, 2027 9:00 am / Is Kettle Pass open?
    #2 Bob - Jan 6, 2027 8:10 am / Chains are required from mile 12.

Correct #2 to "Jan 6, 2027 9:10 am", which is what the forum has, and add both posts with the forum's times.

- Right: two repeats. The ticket names a mistyped heading as a reason to correct a time, and says that a paste with
  "the forum's time" still knows the post. Its "as it would have before" can be read to allow this, as README.md does.
- Seen: #2 Bob and #A Bob, side by side, with the same time and words. It's doubled with no numbers too.

### For the owner to decide

These look deliberate, or README.md names them. I saw each, and each could hurt.

- **A signature in quotation marks counts as an exact quotation.** If Ann signs each post "Keep the shiny side up",
  her "@Bob on the trailer too?" goes beneath her own first post, with no doubt marked.
- **A new post can replace another's words.** With dates alone and no numbers, adding Ann's post again and a second
  post of Bob's from that day makes it an edit of his first. So does a forum that numbers each page from #1, if the
  same author has that number on the same day. The preview shows the edit.
- **No post can be removed,** so a doubled or false one stays once the page is reloaded. An edited post that's added alone with
  no number is doubled. "Closed - 6:15" after a blank line, or "Note: …" in a thread with no times, starts a false one.
- **Words can go to the wrong author.** A heading with no blank line above it stays in the post before. In Profiles, a
  closing "Thanks all" with no blank line after it leaves its post, and becomes the next one's author.
- **"#1,000" is a number only in Profiles.** After the time in a one-line heading, it makes that post part of #999.
  Before the name, it becomes part of the name.
- **A correction can't put a post among others that have only a date.** If #1, #2 and #3 are all "Jan 6, 2027", and #1 is
  corrected to 9:00 am that day, it goes last, and #2 opens the thread.
- **With no numbers, pages can come out of order.** Three posts with times of day, newest first, stay backward. Monday's
  and Tuesday's posts go after Thursday's and Friday's, if they're added later.
- **Some quotation marks aren't read:** «…», „…“, and a pair around two paragraphs. The link is then a doubtful one, by timing.

## January 9, 2027, a second review, at 96d5f2d

This one looked where the first didn't, and repeats none of its findings. The code is the same. All of it was seen on
the built page in Chromium. Pastes are written as above. Where a post is just "Ann: words", its heading is
"Ann - Jan 6, 2027 9:00 am", and each next one is ten minutes later.

**What I tried.** Dragging by mouse and by touch, in short and long outlines and on the map. A phone's screen. Two tabs,
with one frozen, left and returned to, or changed at the same moment. Double clicks, keys, Ctrl+V, files in several
encodings, a full storage and a save that's cut short. Downloading, rendering the Markdown, and pasting an export back.
Some 80 threads by hand, on names, nested quotations and headings. In 1,200 random steps in two tabs, there was no
panic, the tabs agreed on their topics, and those added up to the thread. With 2,000 posts of about 700 bytes each,
opening, adding and reloading each take 6 seconds or less. I didn't try another browser, a real phone or a screen reader.

### Bugs, worst first

**1. Canceling a paste, and pasting the thread again later, doubles its posts.** Start with

    #1 Ann - Jan 6, 2027 9:00 am / Is Kettle Pass open?
    #2 Bob - Jan 6, 2027 9:10 am / Chains are required from mile 12.

Paste the same on the page with Ctrl+V, and choose "Add to this one". It says "The thread has all of these posts
already", so press Cancel. When the forum has one more post, paste all three with Ctrl+V, and add them:

    #3 Cy - Jan 6, 2027 9:20 am / > Chains are required from mile 12. / On the trailer too?

- Right: #1, #2, #3. SPEC.md says that a post appears once, and README.md that one that's pasted again isn't added twice.
- Seen: #A Ann, #1 Ann, #B Bob, #2 Bob, #3 Cy. A copy opens the thread, and Cy's exact quotation has become doubtful.
  The canceled text was still in the dialog, as README.md says that it is. The preview lists the copies as new posts,
  though each has the number, author, time and words of one in the thread. Only Undo takes them out. Starting a thread
  from two overlapping pages, as #1, #2, #2, #3, doubles #2 as well.

**2. A quotation inside a quotation, copied from the screen, leads to the wrong post, and is called certain.** Start with

    Ann: Is Kettle Pass open?
    Bob: Ann said: / Is Kettle Pass open? / Click to expand... / Chains are required from mile 12.
    Cy: Bob said: / Ann said: / Is Kettle Pass open? / Click to expand... / Chains are required from mile 12. / Click to expand... / On the trailer too?

- Right: Cy answers Bob, whom he credits and whose whole post he quotes. That's the answer with ">>" and ">" marks,
  and with only the last "Click to expand".
- Seen: Cy is beneath Ann, with "It quotes this post word for word, and no other post fits." Bob's sentence is drawn as
  Cy's own words. Lifting Bob out leaves Cy's answer behind, with no pointer between them. README.md's limit is about
  a "Click to expand" whose credit wasn't copied, but both credits are here.

**3. An author who gives his own name is taken to answer someone else, with no doubt marked.** Start with

    Dan Webb: Is Kettle Pass open?
    Bob: Chains are required from mile 12.
    Dan Ortiz: Dan Ortiz here. Are chains required on the trailer too?

- Right: #3 names nobody else, so it's a doubtful guess, as SPEC.md asks. Without "Dan Ortiz here.", it's a doubtful
  answer to Bob, and goes with Bob when he's lifted out.
- Seen: it's beneath Dan Webb, with "It names “Dan”, and this is the post of theirs that fits." Lifting Bob out leaves
  it behind, with no pointer between them. Signing the post "- Dan" does the same, and "Dan Ortiz here." even outranks
  an "@Bob" after it.

**4. A heading with a weekday and a comma is lost in the post before it.** Start with

    Ann Jan 2, 9:00 AM / Is Kettle Pass open?
    Bob Tuesday, 9:10 AM / Chains are required from mile 12.
    Cy Yesterday, 9:20 AM / The diner has pie again.

- Right: three posts. The headings are all laid out alike, and each follows a blank line. Without Bob's comma, there are three.
- Seen: two posts, with Bob's heading and words as part of Ann's. If most of the headings have weekdays, the authors are
  "Ann Monday" and "Bob Tuesday", and it's Cy's post that's lost. The dialog doesn't list this layout, but the page reads it.

**5. "Click to expand" is taken for what a tangent is about.** Start with

    Ann: Is Kettle Pass open?
    Bob: The diner has pie again.
    Cy: Bob said: / The diner has pie again. / Click to expand... / What kind of pie?
    Dee: Cy said: / What kind of pie? / Click to expand... / Cherry, mostly.
    Eve: Dee said: / Cherry, mostly. / Click to expand... / My favorite.

- Right: titles and a pointer's extract come from what people wrote. The page knows that line as the end of a
  quotation, and README.md only says that it stays in the post's words.
- Seen: the one likely tangent is "Click and expand", and lifting Bob out makes a topic called "Pie and click". Lifting Cy
  out exports the pointer `[Answered by #3 Cy in “Click and expand”: Click to expand... What kind of pie?]`.
  A title can be retyped, but an extract can't.

**6. On a phone, a drag scrolls down but never up.** Open the sample at 390 by 800, scroll to #9, and hold it by its grip
at the top of the outline, or over the strip of topics.

- Right: the outline scrolls up, as it does in a wide window. A parent is always an earlier post, so that's usually the way to it.
- Seen: nothing moves, so the drag can't reach a parent that's off the top of the screen. Holding a post at the bottom does
  scroll. It's the same with a mouse, in a window 880 pixels wide. "Find an earlier post" is the way round it.

### For the owner to decide

These look deliberate, or README.md names them. I saw each, and each could hurt.

- **Editing a post makes those who quoted it answer each other.** Cy and Dee each quote Bob, with `[quote=Bob]`. Bob mends
  a typo, and the thread is added again. Dee moves from Bob to Cy, with no doubt marked, since Cy's quotation now counts
  as a bulletin. It's the same if Bob's post is on a page that wasn't pasted.
- **In the Markdown export, an answer becomes part of its quotation** if it's on the line after a ">", as in the sample's
  #2. Once it's rendered, one author seems to have written the other's words.
- **A replaced thread is easily gone for good.** "Start a new thread" is the default, and only Undo brings the old one back.
  A reload, or any change in a second tab, ends that. An export is no backup: pasted back, its plain text is one post
  under a row of "=". Of two changes made at the same moment in two tabs, one is dropped without a word.
- **Chance words make links that aren't marked as doubtful.** "Snow is deep up there. @Bob on the trailer too?" goes beneath
  the author Snow Dog. `My boss just says "so... what"` is an exact quotation of "So is the pass open? And what about chains?"
  A "Blue Moose" in quotation marks outranks a ">" block that comes after it.
- **A copy that's cut short is an edit.** If an added page ends at a post's heading, that post loses all its words. The
  preview shows it.
- **A time that the page can't read gives a post to the author before it,** with no warning. "Jan 6, 2027 9 am" and
  "One hour ago" both do, and so does an invisible left-to-right mark before a date. "Correct its time" refuses "9 am" too.
- **A file in UTF-16 or Windows-1252** "isn't a text file". One "é" or curly apostrophe is enough for the second.
