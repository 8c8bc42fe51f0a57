# Untangle

Untangle is a web page for a forum's moderator. You paste in a long thread, and it works out who
answered whom, from quotations, names and timing, and marks the links that it's unsure of. You can
then lift each tangent out as a topic of its own, and export the topics to post back on the forum.
Wherever an answer is parted from its question, the page adds a pointer between them. It has no
server, and the thread never leaves your browser.

## Try it

The page is written in Stet, whose pages are experimental, and it has been tried only in Chromium.
With Stet and Node 22.15 or later installed, run `stet run --watch` in this folder, and open the
address that it prints, on port 8080.

The page opens with a sample, in which truckers wander from a mountain pass to chains, pie and
parking. Here's a shorter thread, which wanders off at its third post.

```text
Kettle Pass

Ann - Jan 6, 2027 9:00 am
Is the pass open tonight?

Bob - Jan 6, 2027 9:10 am
> Is the pass open tonight?
Yes, with chains. I'm waiting at the diner.

Cy - Jan 6, 2027 9:20 am
> waiting at the diner
Which pie is best there?

Dee - Jan 6, 2027 9:30 am
> Which pie is best there?
The cherry pie.

Ann - Jan 6, 2027 9:40 am
> Yes, with chains.
Thanks, Bob.
```

1. Press **Paste a thread**, and paste that text. The preview says "5 posts by 4 people".
2. Press **Untangle it**. Each post is now beneath the one that it answers.
3. Click Cy's post, and press **To a new topic**. Dee's answer goes with it, and the page calls the
   topic "Pie".
4. Press **Export**, and then **Download all**. You get kettle-pass.txt, which has both topics:

```text
Kettle Pass
===========

--- #1 Ann · Jan 6, 2027 9:00 am
Is the pass open tonight?

--- #2 Bob · Jan 6, 2027 9:10 am · replying to #1 Ann
> Is the pass open tonight?
Yes, with chains. I'm waiting at the diner.
[Answered by #3 Cy in “Pie”: Which pie is best there?]

--- #5 Ann · Jan 6, 2027 9:40 am · replying to #2 Bob
> Yes, with chains.
Thanks, Bob.


Pie
===

--- #3 Cy · Jan 6, 2027 9:20 am · replying to #2 Bob
[Answers #2 Bob in “Kettle Pass”: Yes, with chains. I'm waiting at the diner.]
> waiting at the diner
Which pie is best there?

--- #4 Dee · Jan 6, 2027 9:30 am · replying to #3 Cy
> Which pie is best there?
The cherry pie.
```

In a real thread, some links will be amber, which means that the page had to guess. Select such a
post to see why it's where it is, and then keep the link or choose another parent.

## What you can rely on

Once the page has found the headings and read their times, the main rules are proved for every
thread. Each post is in exactly one topic, with its words as they were pasted. No reply is beneath a
later post, and a parent that you choose stays chosen. A unique exact quotation that the page finds
outweighs any guess from timing. A reply and its parent point to each other if they're in different
topics, and the export has each topic in reading order.

Reading the forum's text is only tested: which lines are headings, what their times mean, and
whether a post that's pasted again under a differently written time is the same post. So are most
ways of quoting, the guesses from names and timing, the suggested tangents, the browser's storage,
and all that the page draws. A mistake in reading can still give words to the wrong author or put
posts out of order, so check the preview before you accept a paste.

The rest of this file has [the rules](#the-rules), [their limits](#limits),
[the detail of what's proved](#whats-proved-in-detail), and [a guide to the code](#for-programmers).

## The rules

### Pasting a thread

- **Each post begins with a heading,** which has its author, and usually a time. The dialog lists
  the layouts, and previews what it found and what it set aside. A first line with no heading is the
  title, and any other words before the first heading are a post by Unknown.
- **Files,** and text that's pasted on the page itself, are added to any text that's in the dialog.
  Cancel empties the dialog, and closing it in any other way keeps the text.
- **A name** has up to four words, and none of `! ? , : ; " >`. In a one-line heading with both a
  date and a time of day it may have six, and `! ? ,`. A heading that breaks these rules, or is over
  160 bytes, stays in the post before it. A line that begins with ">" or "Last edited" is never a
  heading, and stays in the words.
- **A paste has one layout of heading,** the one that most of its headings have, so that a line such
  as "Closed - 6:15" stays in its post. If the first heading gives a day and a time of day, a line
  with only a time of day and no blank line above it has no say in that. Dashes, bars and the like
  all count as one layout, and a line in the headings' own layout can't always be told from them. It
  does start a post if it has both a date and a time of day, if it follows a blank line, or if too
  few of the headings follow one, as in a paste of two posts.
- **A quoted heading** starts no post if it's the first thing inside a `[quote]` that closes before
  the next heading that does.
- **Signatures stay in the words,** and so do a forum's buttons, except in the two layouts below.
  Words on a heading's own line lose the spaces around them.

### The forum's own lines

- **Lines that are set aside** are in no post, give no clue, and aren't exported or kept. Every
  other line that isn't blank is in the title, a heading or one post's words. In any layout, "Page 3
  of 3" before the first heading is set aside.
- **"Read it as plain text"** is offered beside the count of those lines. It sets nothing aside, and
  knows neither layout below. It's unticked again if the text changes.
- **Profiles** and **Top** are the layouts of pages that are copied straight from a forum. Each
  applies only if more than half of a paste's posts are in it. The first line is the title, unless
  it begins a profile or a heading, and the other lines before the first post are set aside.
  - In Profiles, a heading is a time alone on a line, with "#12" or "#1,234" alone on the next. The
    lines above it are the profile, back to a blank line, or for the first post to "Page 3 of 3" or
    the start of the paste. Its first line is the author, and the rest are set aside. With no such
    blank line since the last heading, or no name, the author is Unknown and the lines stay where
    they are. A post's closing lines are set aside if they begin "Reactions:", or have only the
    words Like, Reply, Quote, Report and Share, with those capitals, and with spaces, "·", "•" or
    "|" between them. Its first line never is.
  - In Top, headings begin "Post by", and everything from a post's last line that's just "Top" to
    the next heading is set aside. Between such a heading and its first "Top", no other kind starts
    a post. A first line that's the first author's name begins a profile.

### Dates and times

- **Posts are sorted by their times,** which are shown as the forum wrote them, unless you've
  corrected them.
- **A missing day or year** comes from the post before, and a weekday is in the past week. Times of
  day before a new thread's first date or age are on the latest days that keep the paste's order.
- **A zone's name** straight after a time of day is ignored, and so is "(edited)" after a time. A
  zone is two to five capital letters other than AM and PM, or UTC or GMT with an offset. The time
  is read as written, so posts from different zones may be out of order until their times are
  corrected.
- **A page is newest first** if it mostly runs backward, with two steps back in its dates or three
  in its times of day, or if its post numbers fall and its times never rise. Times of day above the
  first date are a step back if they could be today's posts, as in "14:05, 9:30, 9:00, Yesterday".
  Repeats that all run backward show it too.

### Whether 3/4/2027 is in March or April

Months come first, so it's in March, unless one of these shows that days do:

- Another date can only be read with days first, or only that puts the dates in order.
- Months first would put a date later than tomorrow, and days first can read every date and puts
  none that late.
- The thread has days first already, and no added date rules that out.

If no date settles it, nor today's date, nor the thread's order, then added dates are read in
whichever way puts more of the paste's posts where it shows that they belong.

When added dates show that days come first, the thread's own are read again too, so long as they all
can be and its posts keep their order. A date that you type as a correction is read as the thread's
own are. If it can be read both ways, it's read again whenever they are, and is still shown as you
typed it.

### Adding more posts

Choose **Add to this one** in the dialog to add more pages, in any order, or to bring edited posts
up to date. The thread's own posts keep their order, labels, topics and chosen parents. Guesses and
pointers are made afresh, and one Undo takes back the whole paste. So pages with the forum's
numbers, and dates such as "Jan 6, 2027", give the same posts, order and guesses in whatever order
they're added.

- **A new post goes in at its time,** and the preview says where, unless that's the end. Ties go by
  the forum's numbers, then by the paste's order, and otherwise the thread's own come first. Words
  before the first heading have the time of the paste's earliest post. A new post joins its parent's
  topic, and the earliest opens the thread, in the main topic.
- **Its time is read to fit where the paste shows that it belongs.**
  - If the paste and the thread have the forum's numbers, that's after the last lower number, and
    before the next higher one.
  - Otherwise, and within that room, it keeps its place among the paste's repeats, edits and other
    new posts. Words before the first heading count if they repeat a post that's before all the
    other repeats.
  - Its time is read on from the post before it, or else back from the one after it. Among posts
    that the paste says nothing about, it goes by that time.
  - A time of day can be on any day, and a weekday in any week. A date with no year can be in any
    that doesn't put it in the future, and one with no time of day at any time that day. An age can
    be a unit older or half a unit newer, give or take ten minutes.
  - The thread's own times are read again if that makes room, and the earlier post gives way if it
    can. That can change a guess from timing.
  - A time that can't be read to fit is read as if the paste showed nothing, and decides.

### Post numbers

- **A new post keeps the forum's number,** unless a post in the thread or an earlier new one has it.
  Any other is #A, #B and so on, with #A2 after #Z, if it goes before the thread's last post, or if
  the thread or the paste has kept any of the forum's numbers. The rest are counted from 1. A number
  that the page counted isn't the forum's.
- **The forum has renumbered its posts** if a paste gives one of the thread's numbers to another
  author or time. In that paste, numbers don't tell posts apart or place them, not even in a tie.

### Repeats and edits

A *repeat* is a pasted post that the thread has already, or an extra copy of a numbered post in one
paste. It's left out, and the preview counts it. An *edit* is a pasted post that the thread has with
other words. The thread's post takes the new words, and keeps its number, time, topic and any chosen
parent.

Either needs the same author, and a time that's written the same or could be the same, as "Today"
and a later "Yesterday" could. A time of day with no date could be that time on any day. Posts with
different numbers on the forum are different posts, unless it has renumbered them.

- **The forum's number settles it.** A post with the number of one in the thread is a repeat or an
  edit of it, even alone, and whatever either time leaves open is read so that they agree. But it's
  new if its words differ and the paste repeats the old ones, even with no number. And it's a repeat
  of a post with a letter, if that has its words.
- **Otherwise a repeat has the same words** as a post in the thread, and each post accounts for one
  repeat. Of posts that are alike, it's a repeat of the one that lines up best with the rest of the
  paste, or else of the latest. Words before the first heading are a repeat if any post is just
  those words.
- **Otherwise an edit has the same place** as a post that the paste doesn't repeat, directly before
  or after a repeat or another edit.
- **A paste that could pick up where the thread ends has no repeats,** since people repeat
  themselves. Any other has them wherever it overlaps the thread. It can't pick up there if it
  begins with one of the thread's posts, has its last, is older than that, or has a repeat that's
  older or has a date and a time of day. Nor can it if it ends with one of the thread's posts or has
  its first, though with no dates that takes both. Nor can it if it begins with an edit of a post
  whose time is before the last's.
- **Extra copies** have the same forum number and words as another post in their paste, and are
  repeats even in a new thread. A copy that's further up may have waited in the dialog, so its
  "Today" or its age may be older than it says. It may also end with the next page's title and
  number, and the buttons above them. The last copy is kept. If all such a paste's posts have
  numbers, it's read in their order.
- **"These are all new posts"** is offered whenever there are repeats or edits, and turns off both.
  It's unticked again if the text changes.

### Correcting a time

If a post is out of place because its time is wrong, select it and press **Correct its time**.

- **Type a date that exists, with its year, and a time of day.** It's read as a heading's would be,
  so a zone's name is ignored. The outline and the export show it as it was typed, followed by
  "(corrected)".
- **The post goes in at that time,** whatever the forum's numbers say, and after any others of that
  second. The rest keep their order. No post's words, label, topic or chosen parent changes, and
  guesses are made afresh.
- **It's refused,** with the reason, if it would put a reply before the parent that was chosen for
  it, or make a post outside the main topic the opening post. Change that link or move that post,
  and then correct it.
- **No paste changes a correction,** except by
  [putting days first](#whether-342027-is-in-march-or-april) in its date.
- **Later pastes are compared with the thread as it would be with no corrections,** which has the
  times that were pasted and the order that they give it. A corrected post is also known by its
  corrected time, though not by one that it had from an earlier correction. If a paste has a post
  that's known only in that way, an edit's place can be its place in the thread as it is now.
- **New posts are placed by the corrected time.** If the correction took the post past others, and
  out of the order of the forum's numbers or of the paste, then its number or its place in the paste
  doesn't place them.

### Who answers whom

- **The order of clues** is a unique exact quotation, one that several posts share, a loose one, a
  name, and then timing. Of two equal clues the first gives the parent, and the post also answers
  the other.
- **Doubtful links are amber.** Select a post to see why it's where it is. Keep the link, pick
  another parent, or drag the post onto the earlier one that it answers.
- **Your choice outranks every clue,** and stays chosen. An exact quotation that you overrule keeps
  its pointer.

### Quotations

- **Exact** means the same words in the same order, whatever the capitals and punctuation. An
  ellipsis may skip words. Inside a sentence, a quotation needs two words. A block that holds
  nothing but a quotation, as `>> words` does, quotes that. The tags b, i, u, s, color, size, font
  and url aren't words, and an apostrophe inside a word is ignored, though "Rita's" still names
  Rita.
- **Single quotation marks** on one line hold a quotation only if an earlier post has the words
  exactly. The opening mark follows no letter or digit, and the closing one precedes none. Of
  several closing marks it's the last that fits. Marks inside another quotation are part of that
  one.
- **A `[/quote]`** closes the nearest `[quote]` that's open. One that's never closed is plain words.
- **A heading at the top of a block** is read as the credit if it's by an earlier author, unless a
  post has the whole block, heading and all.
- **The source is whoever wrote the words.** Words that a post has only inside a quotation never
  make it their source if an earlier post has them too, whether it trimmed them, misquoted them or
  joined them to someone else's. A post that brings in a bulletin from outside is its source. A
  misquotation can't be told from a bulletin, so a reply that quotes the changed words leads to the
  post that changed them, and so does a loose quotation that's closer to that post than to the
  original.
- **A block that no one post is the source of** counts as one quotation for each of its sentences of
  three words or more, in order. If none of those is in an earlier post, it's traced loosely. A
  sentence ends at the end of a line, or at any ".", "?" or "!", even in "Mr." or "7.5". "It's" and
  "two-hour" are one word each. Words in quotation marks aren't cut up.
- **A quotation copied from the screen** follows a credit, with no ">" marks. A credit is a line
  such as "Hank said:", "Hank said: ↑", "Hank wrote: ↑" with or without a time, or "Originally
  Posted by Hank".
  - "Click to expand" ends the quotation, even after blank lines, unless another credit comes first.
    Both lines stay in the words.
  - If nothing ends it, and its first line is word for word in an earlier post, it ends before the
    first line that isn't in that post. Otherwise it's the whole paragraph. Of several such posts,
    one by the author whose whole name is credited comes first, and then the one with the most
    lines.
  - So a misquoted first line takes the answer into the quotation, and so does an answer such as
    "Yes." that the post has too. A later line that's misquoted is taken for the start of the
    answer.
- **"Click to expand..." is nobody's words** where it ends a quotation: inside one, straight after
  one, or after a credit that no other such line has closed. It has no part in any title, suggested
  tangent, extract or guess from timing. A sentence such as "Click to expand the map" is its
  author's.

### Topics and the export

- **To lift out a tangent,** drag its first post to "start a new topic", or take a suggestion. Its
  replies go with it, and it keeps its parent, as a pointer. The opening post stays in the main
  topic.
- **A post that answers two topics** stays in one, and is never copied. Pointers appear wherever an
  answer and its source are apart.
- **The map** along the top has a lane for each topic, and its dots can be dragged too. Every drag
  has a button that does the same, and `?` lists the keys.
- **The outline** draws `>` and `[quote]` as quotations. Replies more than eight deep are indented
  no further.
- **The export** has each topic in reading order, as plain text, Markdown or BBCode. It leaves a
  post's own markup as it was, and the format applies only to the lines that the page adds.

### Saving and Undo

One thread is kept at a time, in the browser, with its posts, topics and choices. Its guesses are
made afresh when it's opened, but its posts aren't cut again. Changes can be undone until the page
is reloaded.

## Limits

Each of these can bend one of the rules, so check the preview and read the outline. The worst come
first. The limits on long names, "Closed - 6:15" and misquotations are with their rules above.

### Wrong links that aren't marked as doubtful

- **A quotation of a post that's mostly a quotation itself** can lead past that post. If Cy writes
  `"Don't stop on the grade." Why?` and Dee quotes all of that, Dee goes beneath whoever wrote
  "Don't stop on the grade."
- **A quotation inside a quotation, both copied from the screen,** leads to the inner one's source.
  The rest of the outer one is drawn as the reply's own words.
- **Editing a post can make those who quoted it answer each other,** since the first to quote the
  old words now seems to have brought them in. It's the same if the quoted post is on a page that
  wasn't pasted.
- **A signature in quotation marks** counts as an exact quotation of the first post that has it.
- **An author who gives his own name,** as in "Dan Ortiz here" or "- Dan", is taken to answer an
  earlier author who shares part of it, such as Dan Webb.
- **Chance words make links.** "Snow is deep up there" names the author Snow Dog, and `"so... what"`
  is an exact quotation of a post that has those two words in that order. A "Blue Moose" in
  quotation marks outranks a ">" block after it.
- **"Click to expand..." inside a ">" block** can count as an exact quotation of a post that says
  those words itself.

### Words that are lost, or given to the wrong author

- **A new post can replace another's words.** Without the forum's numbers, a new or missed post can
  be taken for a repeat or an edit of one by the same author that could be of the same time. With
  them, it can be taken for an edit of the post that had its number, if the forum has renumbered or
  numbers each page from #1. Tick "These are all new posts".
- **A number in a name,** as in "Driver #7", is taken for the post's number. So that author's next
  post of the same date can be taken for an edit of the first.
- **A copy that's cut short is an edit.** If an added page ends at a post's heading, that post loses
  all its words.
- **A replaced thread is easily gone for good.** "Start a new thread" is the default, and only Undo
  brings the old one back, until a reload or a change in another tab. An export is no backup, since
  it can't be pasted back as the same posts.
- **Of two changes that are made at the same moment in two tabs,** one is dropped with no warning.
- **A browser that's killed** may lose the last minute of saves, and a reload loses a title or a
  time that's still being typed.
- **A heading that isn't recognized stays in the post before it,** with its words, and there's no
  warning. That can happen:
  - if it's in another layout, or has no blank line before it where the others have one;
  - if the page can't read its time, as with "Jan 6, 2027 9 am", "One hour ago" or an invisible
    left-to-right mark before the date. "Correct its time" refuses "9 am" too;
  - if it has a weekday and a comma straight after the name, as in "Bob Tuesday, 9:10 AM". If most
    headings are like that, the weekdays become part of the names, and it's the other headings that
    are missed;
  - if it has a number such as "#1,000" after its time, outside the Profiles layout. Before the
    name, that becomes part of the name.
- **Lines such as "Closed at 6:15" can still outnumber the headings,** and take their place, if they
  have dates or follow blank lines, or if the first heading lacks a day or a time of day. One in the
  headings' own layout can start a post. The other way round, a title that looks like a heading,
  with a day and a time, can hide real headings that have only a time of day and no blank line above
  them. Take the time out of the title.
- **In a thread with no times,** "Note: …" starts a post, and one post can't be added by itself.
- **A profile is told only by the blank line above it.** Without one, a short last paragraph of the
  post before is taken for the author, and so is a title or an avatar's letter directly above the
  name.
- **An author's own last line is set aside** if it's "Reply" or the like in Profiles, or "Top" with
  no "Top" of the forum's after it. Words before the first post are set aside in both, even if
  they're the end of a post. "Read it as plain text" keeps them.
- **Add one page at a time.** If two are pasted together, the second's title and "Page 2 of 2" stay
  in the post above them in Profiles, and so do that post's buttons, unless a later copy of it has
  none. With no numbers, their order in the paste is taken for the forum's.
- **A "Click to expand" whose own credit wasn't copied** ends the quotation before it, which then
  takes in the answer between them.
- **Once the Markdown export is rendered,** an answer on the line straight after a ">" line becomes
  part of the quotation.

### Posts that are doubled, or false

- **No post can be removed.** Only Undo takes out a doubled or false one, so it stays once the page
  is reloaded.
- **A title such as "Kettle Pass - Jan 6" becomes an empty post,** if the headings have dashes too.
- **An edited post is taken for a new one** if it has neither the forum's number nor a repeat beside
  it. So it's there twice.
- **With no numbers, a post that's in one paste twice stays twice,** since people do post twice. So
  do two copies of a numbered post that have different words. Cancel a paste that you don't want,
  since Escape leaves it in the dialog.
- **If the forum has renumbered its posts,** one that's pasted under its new number goes in again,
  unless that paste shows the renumbering.

### Posts that are out of order

- **When the clocks go back,** a reply can come before its question, as with 1:50 EDT and 1:10 EST.
  Select the reply, and use "Correct its time". That also mends a post from another zone, or a
  mistyped heading.
- **A short page that's newest first** can come out backward, unless each post has its number. One
  that's added with a single repeat has its newer posts put before that one, if their times allow
  it.
- **A missed page with neither the forum's numbers nor a repeat or an edit needs its dates in
  full.** Its times are read on from the thread's last post. So a time of day with no date, a
  weekday, or a date with no year can land after that post, and a date with no time of day, on that
  post's day, takes its time. Pages of one day with no times of day stay in the order in which they
  were added. An age such as "2 days ago" is only as exact as its unit. Dates such as 1/6/2027 can
  look as if days came first. "Correct its time" moves a post that has landed in the wrong place.
- **A thread that's out of order stays so,** whether it was saved that way or its first paste was
  misread, since a new thread goes by its times alone. Correct the times of the posts that are out
  of place, or start it again.
- **A correction can't put a post among others that have only a date.** If they're all "Jan 6,
  2027", one that's corrected to 9:00 am that day goes after the rest.
- **A correction can hold back the thread's dates** when added ones show that days come first, since
  the posts have to keep their order. One with the month's name or the year first is never read
  again, so it stays while the posts around it would move. One such as 1/5/2026 does the same if
  reading it again would take it past another post. The new posts can then land before the old ones.
  In such a thread, type a date as the forum does, or start it again.

### Smaller limits

- **Some quotation marks aren't read:** «…», „…“, and a pair around two paragraphs. The link is then
  a doubtful guess.
- **A file in UTF-16,** or in Windows-1252 with an accent or a curly apostrophe, is refused as not
  being a text file.
- **On a phone or in a narrow window, a drag scrolls down but never up.** Use "Find an earlier post"
  to reach a parent that's off the top of the screen.

## What's proved, in detail

The proofs begin with the pasted text, and end with the outline, the export and the save. Every rule
rests on these, which are only tested:

- **Reading the forum's text:** which lines are headings, and the names, numbers and times in them.
  "Earlier" and "later" below go by the times as the page has read them, so a misread date can still
  put an answer above its question.
- **Telling that two times are the same** when they're written differently, as "Today" and a later
  "Yesterday" are. A mistake there can put a post in the thread twice.
- **The page itself:** what it draws, the preview, which rule each control calls, Undo and a second
  tab.

**Every post is in exactly one topic.**

- *Proved:* Each post has one topic, and is in that topic's outline once and in no other. Each
  heading that's found starts one post, unless it's counted as a repeat or an edit of a post by the
  same author. An extra copy is left out only if one with its number, author and words is kept.
  Apart from those, no two headings are matched with the same post. With "These are all new posts",
  each starts a post.
- *Only tested:* Which post an edit is of. That an extra copy has the same time, and that any more
  lines under its words are only the top of the next page.

**Its words are unchanged.**

- *Proved:* A post has the lines under its heading byte for byte, apart from the line endings, the
  blank lines around them and any lines that are set aside. No move, choice, correction or paste
  drops a post. Only an edit changes its words, and each edit is listed with the old words and the
  new. A paste with no post's words in common with the thread has no edits, unless both have the
  forum's numbers.
- *Only tested:* Words that share a line with their heading.

**No line is lost by being set aside.**

- *Proved:* Each line that's set aside is listed, unless it's blank. Of a post's words, only the
  last lines can be set aside, and only in the Profiles and Top layouts. A post keeps its first line
  in Profiles, and all that's above its last "Top" in Top. "Read it as plain text" sets nothing
  aside.
- *Only tested:* Which layout applies, which lines are the forum's own, and that a profile's lines
  are listed.

**Pages can be added in any order.**

- *Proved:* A paste that has a new post or an edit is never refused. Each new post goes in at its
  time, and joins its parent's topic. The thread's own posts keep their order, labels, topics and
  chosen parents. The same posts in the same order have the same guesses.
- *Only tested:* That numbered pages give the same thread in any order, and the order of posts with
  the same time.

**A post that's pasted again isn't added twice.**

- *Proved:* Just for a post whose author and time are written as before. Of a paste's copies with
  one number and the same words, at most one is kept, and posts with no number all are. With the
  forum's numbers, a post is then matched with the one that has its number, unless that number is
  still there twice. Nor is it if it has other words, and the paste has the old ones with no number
  or a post with a letter has the new ones. With none, it's a repeat if it has the same words,
  unless another pasted post repeats that one or the paste could pick up where the thread ends.
- *Only tested:* Every other repeat.

**A vague time, such as "Monday", is read to fit the forum's numbers or the paste's order.**

- *Proved:* Only the steps. The thread's numbers, or else the repeats and edits, show which posts a
  new one belongs between, so long as they're in order. If the times can all be read to fit an
  order, such a reading is found, and times that fit already are left alone. The thread's own posts
  keep their order.
- *Only tested:* That the steps together put each post in its place. What each form of time can
  mean, whether days come first, whether the forum has renumbered, and what happens if not all the
  posts can fit.

**No two posts share a number or label.**

- *Proved:* A new post's number or letter is no other post's, and a paste changes none that the
  thread has. A new post keeps the forum's number unless that's taken. No number is made up for a
  post that goes before the thread's last, or in a thread that has kept one of the forum's.
- *Only tested:* Telling that an older save has the forum's numbers.

**A reply is never beneath a later post.**

- *Proved:* Posts are kept in order of time, a parent always comes before its reply, and no post in
  an outline is beneath a later one. Any earlier post can be chosen as a parent. That reading a
  thread's dates again keeps its posts in order is checked each time.
- *Only tested:* Telling that a page is newest first.

**A chosen parent stays chosen.**

- *Proved:* The post that the moderator chooses is the parent. It stays so through choices for other
  posts, moves, merges, renaming, pastes and corrections.

**A unique exact quotation outweighs timing.**

- *Proved:* Suppose that just one earlier post says the quoted words outside any quotation, and no
  post before it has them. Then the page's guess is that post, or another that the reply quotes
  exactly. Which quotations are proved to be found is said below.
- *Only tested:* Which post is the source if it had some of the words inside a quotation or in
  quotation marks, and that a post isn't taken to have written what it only quotes. Taking out
  formatting tags, and splitting text into words and sentences, with its apostrophes and ellipses.

**Doubtful links are marked.**

- *Proved:* A guess from timing or from a loose quotation is marked if there's another earlier post.
  A chosen parent never is.
- *Only tested:* Doubts about names, and about words that several posts have.

**No answer is stranded.**

- *Proved:* A post that's moved takes along all that's beneath it, and nothing else. A post that's
  beneath its parent follows a new parent to its topic. If a reply is in another topic than its
  parent, or than a post that it was found to quote or name, each has a pointer to the other. The
  exception is a guess that the moderator has overruled, if it wasn't from an exact quotation. A
  post is listed as spanning topics just when it answers posts in two or more.
- *Only tested:* Finding the names and the loose quotations.

**Each topic is exported in reading order.**

- *Proved:* After its title, an export has each of the topic's posts once, with its byline, its
  words byte for byte and its pointers, and nothing else. Each post is followed by its replies,
  oldest first. The download has each topic once.
- *Only tested:* The wording and escaping of the lines that the page adds, and a pointer's extract
  of the other post.

**A correction changes one post's time.**

- *Proved:* The post gets the new time, and goes after any others of that time. The rest keep their
  order, and no post's words, label, topic or chosen parent changes. A time that can be read is
  refused just when it would put a reply before its chosen parent, or have a post outside the main
  topic open the thread. Then nothing changes. The export has the time as typed, and "(corrected)".
- *Only tested:* Reading what's typed, and the time that the field starts with.

**A corrected time stays as it was set.**

- *Proved:* No paste changes how a corrected time is shown. Nor does it change the time, except to
  put days first in a date such as 3/4/2027.
- *Only tested:* When such a date is read again. That later pastes know the post by either of its
  times, and otherwise find the same repeats and edits as with no corrections, and where their new
  posts go around a corrected one.

**Work outlasts a reload.**

- *Proved:* A thread that's saved and opened again has the same posts, corrections, topics, titles
  and chosen parents. In the same version of the page, it has the same guesses.
- *Only tested:* That each change is saved, the browser's storage, and saves from older versions.

**Finding quotations.** Once a post's formatting tags are taken out, these are proved to be read as
quotations:

- A block of `>` lines, in a post with no `[/quote]`. That leaves out some blocks that follow a
  credit, such as "Hank said:", with no "Click to expand" between them. They could be inside a
  quotation copied from the screen.
- A post's first `[quote]`, if there's no other `[` before it or inside it, and it isn't on a `>`
  line.

Their words, without any quotation that's inside them, are proved to be looked for in the earlier
posts, whole or a sentence at a time. All else is only tested, against a plain search of the words:
other tags, quotation marks, quotations from the screen, and a block that begins with a credit or a
heading or holds only another quotation.

**Panics.** Reading a paste, adding posts and edits, each move, choice and correction, the outline,
the pointers, the export, and saving and opening are proved not to panic, given posts and topics
that exist and enough memory. That leaves out counting up the new posts' numbers, which can overflow
if a save was edited to have one near 2^63. That the page only passes posts and topics that exist is
checked at run time.

The guesses from names and timing, the suggested tangents and titles, leaving "Click to expand" out
of them, and the map are only tested. The page tests compare two tabs with a plain model, and
include a thread of 1,000 posts, which takes about two seconds to open.

## For programmers

Run `stet test` for the tests, and `stet prove` for the proofs. One test follows the example at the
top of this file, and expects its export byte for byte.

The rules are in site/src/rules, which has no vars or views. site/src/desk.stet has the page's
state, and site/src/views draws it. To see what a paste does, begin at `read_paste` in paste.stet,
which takes these steps:

| Step | Where |
|-|-|
| Cut the text into sections. | section.stet, with heading.stet and clutter.stet |
| Drop extra copies, and put the oldest first. | incoming.stet, with extra_copies.stet |
| Choose whether days come first. | days_first.stet |
| Find the repeats and edits in the thread as it was pasted. | comparison.stet, with as_pasted.stet, overlap.stet and matching.stet |
| Place the new posts. | lineup.stet, with placing.stet and merging.stet |
| Apply the edits, and number the new posts. | edits.stet and numbering.stet |

thread.stet then finds who answers whom, and board.stet keeps the moderator's choices and topics.

### Stet's parts

It uses the look, icons, avatar, uploads, extra/undo, the dragging helper of extra/sortable, and the
widgets for dialogs, toasts, tabs, menus, tooltips, shortcuts and the combobox. These were left:

- **extra/tree_view** and **extra/sortable's lists** offer to reorder siblings, which time decides
  here. The tree also can't refuse just the later posts as parents, or drop a row on a topic outside
  it.
- **extra/panes** keeps its panes side by side, and on a phone these become a strip and a sheet.
- **extra/zoomable** is for a picture. The map only scrolls sideways, and a drag in it moves a post.
- **extra/code_view** is for code, and the export is prose.
- **extra/diff_view** merges two versions of prose into one text, and has controls of its own for
  files. The preview of an edit has to show the old words and the new, each whole, and may have no
  more controls.
