# Notes
README.md explains first requests and repeats, first and further checks, and what a student owes.

## Rules that must always hold
1. I hold at most one place in each queue, and editing my request never puts me further back or makes
   me a repeat.
2. While I wait for my first help and I'm in no visit, an assistant who can handle my step never serves
   a repeat request for help ahead of mine, however short time is.
3. As an assistant, I'm only sent to work that I can handle.
4. If I'm still stuck after a group visit, I keep my priority.
5. Help doesn't use up the time that's needed to check everyone's work. With graded steps, that's every
   step that anyone owes, though no checker stays free for one before it's asked for.
6. I'm never in two visits at once, as a student or as an assistant.
7. No assistant is left idle while there's work waiting that they could take, unless that's to protect
   a check, or to keep rule 2 for a student who's kept free for one.
8. I'm never kept free for a check that only a quiet assistant could do, as defined below.
9. With graded steps, I count as checked just when every one of them has been accepted, and I never owe
   an accepted step again.
10. Once I've joined a visit, I'm treated just as if I'd been in it from the start.
11. A refused join changes nothing.
12. A further check never changes the typical length of a check.
13. How many checks are expected on each step doesn't depend on the order in which they were asked for.
14. No checker stands by when enough others are free for every waiting first check, counted as below.

## Other rules
**Places.** Requests go in the order asked, with repeats and further checks behind the rest. One that no assistant
can handle waits until one can. An edit only moves a further check that it makes a first one, which goes behind the
other first checks. Withdrawing gives up a place, but doesn't make the next request a repeat. Leaving and coming
back changes neither what a student owes nor whether they've been helped. A request can't be edited or withdrawn,
and its student can't leave, while it's being visited.

**Graded steps.** A list of graded steps may be in any order, and replaces the last one. An empty list means that
none are graded, and then `owed_steps` is empty too.

**Groups.** A help visit takes the earliest request that its assistant may take, and then the next ones on its
step, up to the group size. Nobody waits for a group to fill, and a check is for one student. A student whom a
group didn't help is seen alone in their own turn, though until then they can join a visit, or be put in a group
that someone ahead of them leads. Their request remembers each step on which a group failed it, and leads a group
as usual on any other. A new request remembers nothing, even if it's the repeat after a one-to-one visit.

**After a visit.** A student has been helped, for every step, once they've been seen alone or a group has got them
unstuck. One who's still stuck after a one-to-one visit goes to the back as a repeat. After a check, its student
leaves the queue, so if their work was turned down they have to ask again. A further check changes nothing that's
owed.

**Typical lengths.** One-to-one help, group help and checks each have one. A finished visit moves it a fifth of the
way up or a tenth of the way down, and counts as at most four typical visits. A first check counts whether it's
accepted or turned down. Nothing is learned from a visit that's abandoned, or that ends no later than it began.

**The forecast.** Time is short if, after the assistant's next help visit, the owed checks wouldn't all fit before
the end with one check's time to spare. That's worked out afresh for each visit, so help resumes when the checks
have caught up. While no first check that someone can do is waiting, help goes on, even after the end.
- *Which checks count.* With graded steps, every owed step of every student present counts, asked for or not,
  unless its check is under way or nobody can do it. With none, every waiting first check that someone can do
  counts, and so does one for each unchecked student who hasn't asked.
- *The steps of those who haven't asked.* They're shared in proportion to the waiting checks. Add the shares up in
  rising order of step, and round each running total up. A step gets what it adds to that, so 1.5, 1.5 and 2 become
  2, 1 and 2. The steps then take turns, in rising order, while their shares last.
- *How long things take.* Help, and any visit that's under way, is allowed a quarter more than is typical. An
  overdue visit is expected to last as long again as it's late. Any check that hasn't begun is allowed three typical
  ones until ten first checks have been accepted. From then on it's allowed typical plus a quarter, times
  (accepted + turned down) / accepted, rounded down to the microsecond, and at most three typical ones. Those
  counts are of all first checks since the lab began, however long they took, and even if their students have left.
- *How they're played out.* Checks go in the order in which their students are free, each to the first assistant
  who's free and can do it. Of students who are free together, those who have asked go first. A student takes the
  step that they've asked for and then the rest in rising order, and goes to the back of the line after each. So
  their checks never overlap each other, or a visit to them.

**Keeping students free.** Take the waiting first checks that one assistant can do, leaving out students who are in
a visit, and deal them out in rounds among everyone who can do any of them. The first round starts now, and each
lasts one typical check. While time is short, a student is kept free if, for any assistant, their round starts
before a help visit would end. That visit counts as a quarter more than the longer typical length of help,
one-to-one or (if groups are allowed) group. So with checks of 3 minutes, groups of 6 and two checkers, the next
six students are kept free. By rule 2, an assistant who could take such a student's first request serves no repeat
meanwhile. Anyone else is helped in their turn, and keeps their place for a check.

**Quiet assistants.** An assistant is *quiet* while their visit has lasted more than three times the current typical
length of its sort. They're left out when students are kept free, so they have no rounds of their own and no share
of anyone else's. Their visit stays under way, and the forecast takes it as any overdue one.

**Standing by.** While time is short, an assistant passes up help if a student whose first check they can do is
expected out of help before they'd be back. They don't if *enough others are free*. To tell, count the first checks
that someone can do and that haven't begun, whether or not their students are being helped. At least that many
other assistants have to be on no visit, and each able to do every one of those checks.

**Further checks.** Help goes before one however short time is, and nobody is kept free or stands by for one. It's
held back while a first check waits that its assistant can do, unless that student is being helped and the forecast
has time for both.

**Joining.** The server may have a student who's in no visit join a help visit on the step that they're waiting on,
wherever they stand in the queue. That's allowed up to and including two minutes after the visit began, or at any
earlier time. The visit keeps its number, assistant and start, and lists its students in queue order. Nobody can
join one that's full, or that's for a lone student who has tried a group on its step. Rules 2, 3 and 5 hold for a
join, by the assistant's present skills. For rule 5, a join is refused if the checks wouldn't all fit after the
visit as it would then be, and it would *hold one up*, in either of these ways:
- Its student would be kept free for a check.
- It makes a one-to-one visit a group, and groups typically take longer. And but for this visit, the lone student
  would be kept free, or the assistant could take a first check or would stand by for one.
