# Notes

## Open questions about the spec
- **What is a repeat request?** Here, any request for help from a student who has already been helped
  in this lab, on whatever step.
- **May a repeat request take a spare seat in a group?** Here, only if that leaves no first request
  waiting that the same assistant could take. The rule on first requests wins over fuller groups.
- **What if a student is still stuck after a one-to-one visit?** The spec only covers groups. Here they
  go to the back as a repeat request, or one student could keep an assistant for the whole lab.
- **What if a student is in both queues when time is short?** Here they're kept free for the check,
  since it's graded, and get help after it. Meanwhile others may be helped, even repeat requests, and
  an assistant who can't check may be idle. Otherwise help could keep them busy until the lab ends.
  If they're being helped already, an assistant who can check them may stand by until that ends.
- **How many checks does a student need?** Here, time is kept for one accepted check each. They may ask
  for more, and those wait behind everyone who has yet to have work accepted.

## Rules that must always hold
1. I hold at most one place in each queue, and editing my request doesn't cost me that place.
2. If I haven't been helped yet, nobody who has is helped ahead of me by an assistant who could take me,
   unless I'm being kept free for my check.
3. As an assistant, I'm only sent to work that I can handle.
4. If I'm still stuck after a group visit, I keep my priority.
5. Help doesn't use up the time that's needed to check everyone's work.
6. I'm never in two visits at once, as a student or as an assistant.
7. No assistant is left idle while there's work waiting that they could take, unless that's to protect
   a check.
