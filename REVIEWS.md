# Reviews

## 2027-01-07, at 0a0c588
**No bug found.** All of this was sent to the built server, on Postgres 15.

- 30,000 drawn steps in 150 small crafts, against a separate model written from NOTES.md: lessons,
  corrections, removals, bases, needs, restriction and the elder's permissions. Every refusal, line,
  teacher, suggestion, path and report that was compared agreed. The draws reached `own_line` only
  once, so it was tried by hand too.
- Dates and notes at their limits, malformed corrections from the recorder and from others, Cherokee
  and other names that differ only in case, paging through odd names, and reused `Idempotency-Key`s.
- Strangers, and 420 requests about a hidden skill. Each got the same reply as for a missing one.
- 32 teachers recording and correcting at once, in skills of up to 45,000 lessons. Nothing was lost
  or refused. The longest wait was 1.6 s with 2,000 lessons, and 24 s with 45,000.
- A second copy of the server, killed eight times while 600 lessons were recorded and corrected with
  retries. Each was saved once, and no correction was half saved.
- Size. Each answer about a line of 50,000 took under 0.4 s. With 60 full skills a path took 11 s,
  and `/at-risk` 6 s. With 600 skills that each need all the later ones, `/at-risk` took 8 s.

### For the owner to decide
Each of these was seen, and could hurt someone. The first six are gaps that NOTES.md or README.md
names. The people are invented, and Ash is Plain's source and its only teacher.

1. **A skill's only teacher can take it off the elder's report.** The elder has recorded that Alder,
   who is unavailable, taught her. Ash corrects a lesson of Ash's own so that Alder is its learner:
   204. The elder now counts as a second teacher, and the skill leaves `/at-risk`, though she has done
   nothing. It also leaves if Ash records teaching Moss and gives Moss permission. Should a
   teacher's word alone make a skill safe?
2. **One person who is entered twice counts twice.** With a lesson from Ash to a second entry for Ash,
   and permission for both, the skill leaves `/at-risk`. Nothing warns of the repeated name.
3. **A teacher can complete their own line with a learner's help.** Moss made Pleated from Plain and
   taught it to Ash, and Moss's own teacher isn't recorded. Ash can't correct a lesson's learner to
   Moss (`own_line`). But Ash teaches Reed and gives Reed permission, Reed records teaching Moss, and Ash
   is then listed as a teacher of Pleated.
4. **A correction can break others' lines and leave no trace.** Ash taught Moss and gave Moss
   permission, and Moss taught Reed. Ash corrects the first lesson's learner to Alder. Moss's and
   Reed's lines are broken, Moss's permission still stands, and the lesson keeps its `recorded_at`.
   Nothing shows that it ever named Moss.
5. **A note can stand under the wrong name.** The elder corrects the note of Ash's lesson. Its
   `recorded_by` is still Ash, who then overwrites her words: 204. If she corrects its learner
   instead, Ash's note stands under her name.
6. **Restricted skills and the path.** A skill that needs a hidden one is called `ready`. And someone
   who is admitted can tell who else is by asking for their paths, though only the elder may list
   admissions.
7. **A repeated request for a token is done twice.** README.md says that a write that's repeated with
   the same `Idempotency-Key` is done once. But `POST /people/:id/token`, sent twice with one key,
   gives two tokens, and the first then gets 401. A comment in the code says that this is meant, since
   no token is stored. Either README.md should name the exception, or the repeat should be refused.
8. **A mistyped craft looks safe.** `/at-risk?craft_id=99999`, for a craft that doesn't exist, gets
   200 and an empty report, just as a craft with nothing at risk does. Its path gets 404.

NOTES.md's open question still stands. As it says, a teacher's correction into another's name, to the
elder as learner or into a line of their own got 403.
