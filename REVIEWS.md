# Reviews

## 2027-01-07, at 0a0c588
**No bug found.** All of this was sent to the built server, on Postgres 15.

- 30,000 drawn steps in 150 small crafts, against a separate model written from NOTES.md: lessons,
  corrections, removals, bases, needs, restriction and the elder's permissions. Every refusal, line,
  teacher, suggestion, path and report that was compared agreed. The draws reached `own_line` only
  once, so it was tried by hand too.
- Dates and notes at their limits, malformed corrections from the recorder and from others, Cherokee
  and other names that differ only in case, paging through odd names, and reused `Idempotency-Key`s.
- Strangers, and 420 requests about a hidden skill. Each got the same reply as for a missing one.
- 32 teachers recording and correcting at once, in skills of up to 45,000 lessons. Nothing was lost
  or refused. The longest wait was 1.6 s with 2,000 lessons, and 24 s with 45,000.
- A second copy of the server, killed eight times while 600 lessons were recorded and corrected with
  retries. Each was saved once, and no correction was half saved.
- Size. Each answer about a line of 50,000 took under 0.4 s. With 60 full skills a path took 11 s,
  and `/at-risk` 6 s. With 600 skills that each need all the later ones, `/at-risk` took 8 s.

### For the owner to decide
Each of these was seen, and could hurt someone. The first six are gaps that NOTES.md or README.md
names. The people are invented, and Ash is Plain's source and its only teacher.

1. **A skill's only teacher can take it off the elder's report.** The elder has recorded that Alder,
   who is unavailable, taught her. Ash corrects a lesson of Ash's own so that Alder is its learner:
   204. The elder now counts as a second teacher, and the skill leaves `/at-risk`, though she has done
   nothing. It also leaves if Ash records teaching Moss and gives Moss permission. Should a
   teacher's word alone make a skill safe?
2. **One person who is entered twice counts twice.** With a lesson from Ash to a second entry for Ash,
   and permission for both, the skill leaves `/at-risk`. Nothing warns of the repeated name.
3. **A teacher can complete their own line with a learner's help.** Moss made Pleated from Plain and
   taught it to Ash, and Moss's own teacher isn't recorded. Ash can't correct a lesson's learner to
   Moss (`own_line`). But Ash teaches Reed and gives Reed permission, Reed records teaching Moss, and Ash
   is then listed as a teacher of Pleated.
4. **A correction can break others' lines and leave no trace.** Ash taught Moss and gave Moss
   permission, and Moss taught Reed. Ash corrects the first lesson's learner to Alder. Moss's and
   Reed's lines are broken, Moss's permission still stands, and the lesson keeps its `recorded_at`.
   Nothing shows that it ever named Moss.
5. **A note can stand under the wrong name.** The elder corrects the note of Ash's lesson. Its
   `recorded_by` is still Ash, who then overwrites her words: 204. If she corrects its learner
   instead, Ash's note stands under her name.
6. **Restricted skills and the path.** A skill that needs a hidden one is called `ready`. And someone
   who is admitted can tell who else is by asking for their paths, though only the elder may list
   admissions.
7. **A repeated request for a token is done twice.** README.md says that a write that's repeated with
   the same `Idempotency-Key` is done once. But `POST /people/:id/token`, sent twice with one key,
   gives two tokens, and the first then gets 401. A comment in the code says that this is meant, since
   no token is stored. Either README.md should name the exception, or the repeat should be refused.
8. **A mistyped craft looks safe.** `/at-risk?craft_id=99999`, for a craft that doesn't exist, gets
   200 and an empty report, just as a craft with nothing at risk does. Its path gets 404.

NOTES.md's open question still stands. As it says, a teacher's correction into another's name, to the
elder as learner or into a line of their own got 403.

## 2027-01-07, at 848cbb4
**No bug found.** This review looked where the one above didn't. All of it was sent to the built
server, on Postgres 15.

- An upgrade from the first build (8cda2f8), with both running at once, and a return to that build
  and to 750eed4. A dump and a restore, a restart of Postgres, and a new `ELDER_TOKEN`. Records, lines
  and teachers read the same after the upgrade, the returns, the restart and the restore.
- The database's connections, cut 61 times while 800 lessons were recorded and corrected with
  retries. Each was saved once, and the only failures were 503s.
- Repeats of an `Idempotency-Key` by another person, with a new token, and after the skill was hidden
  or removed. A hidden skill's replies were the same as a removed one's. So were those to 360 requests
  with other methods and headers, against a missing skill.
- 150 rounds each of eight races, such as removing a skill or a variation while it's being used, and
  restricting a skill while renaming it. No change was lost. A lesson whose body was still arriving
  was refused once its skill was restricted or its teacher's permission withdrawn.
- 2,100 damaged cursors, cursors from other lists, paging while rows go, and odd ids and bodies. None
  got a 500. With names under an English collation, the list, the path and the report kept one order.
- Size. Crafts of up to 5,000 skills or 180,000 needs were answered, the slowest in 11 s. 200 people
  asking at once for a path through 30 skills of 200 lessons waited at most 1.2 s.

### For the owner to decide
Each of these was seen, and none breaks a written rule. They're numbered on from the list above,
which still stands.

9. **A teacher's withdrawal can be undone by the learner's own learner.** Ash gives Moss permission,
   and Moss gives it to Reed. Ash withdraws Moss's. Reed records teaching Moss and gives it back: 204.
   Ash now gets 403 on withdrawing either, so only the elder can. Her own withdrawal does hold (409).
10. **Stopping a teacher takes more than one step, and nothing says what's left.** Ash and Moss are
    Folding's two teachers. If the elder ends Moss's token, Moss is still suggested and Folding stays
    out of `/at-risk`. If she only marks Moss unavailable, Moss can undo that, and Folding leaves the
    report again. If she withdraws Moss's permission, the one that Moss gave Reed still keeps it out.
11. **An apprentice can't dispute a lesson.** Moss records teaching Wren by mistake. Wren's path calls
    Folding `learned` and the next skill `ready`, and Wren gets 403 on removing the lesson.
12. **A misspelled query gets an answer about someone else.** `/line?person=3` gives the caller's own
    line with 200. `/nearest?learner_id=3`, which is the name that `/lessons` uses, told Ash that there
    was no teacher, while `?person_id=3` named one. A misspelled field in a body gets 400.
13. **A restore brings back what the elder ended.** After a backup she ended Moss's token and
    restricted a skill. On the restored copy, that token read that skill. README.md doesn't mention
    backups, or that such changes have to be made again.
14. **`/healthz` says `ok` while Postgres is down,** when the other routes that were tried got 503.
15. **Many paths at once hold up the elder.** There's no rate limit, as NOTES.md says. In a craft of
    100 skills with 5,000 lessons each, one member kept 300 requests going, and ending their token took
    11 s. With 200 members asking at once, 85 got 504 and the elder waited 29 s.
16. **A name can be invisible, or look like another.** A person's name can be just U+200B, a space of
    no width. A teacher can add "Plain" followed by one, beside the skill's "Plain".
