# Lines of Teaching

An HTTP service on Postgres that records who taught each part of a craft, and finds who can carry it on. An elder names the skills, and says which come first. Teachers record lessons, variations and permission to teach onward. Apprentices see whose teaching they carry, what to learn next and whom to ask, and the elder sees which skills depend on one teacher.

A line begins at the person whom the elder names as a variation's source. A variation that's based on another has a line that runs back through that one. A teacher is a member with permission for the skill.

NOTES.md has the rules.

## Running it
Postgres 14 or later has to be installed. This starts the server on a development database:

    export ELDER_TOKEN=$(openssl rand -hex 16)
    stet build
    kit/bin/with-database tmp/main &

Once it's listening, load the sample and ask it something. The sample's people and craft are invented, and none of it is Cherokee teaching.

    python3 samples/lanterns.py
    curl 127.0.0.1:8080/at-risk -H "Authorization: Bearer $ELDER_TOKEN"

For real use, build with `stet release`, which writes to out/, and set `DATABASE_URL` and `ELDER_TOKEN` (16 bytes or more). `HOST` and `PORT` default to 127.0.0.1 and 8080, and `HOSTS` lists the names that it answers to. It speaks plain HTTP, so put TLS in front of it. Requests have no rate limit, and each write with a new `Idempotency-Key` keeps about 400 bytes for a day.

Ending a token doesn't stop someone being suggested. People aren't merged or removed, so mark a second entry for one person unavailable.

## Routes
Bodies are JSON, and a field with `?` is optional. Every route but `GET /healthz` needs `Authorization: Bearer TOKEN`. The elder is person 1, and her token is `ELDER_TOKEN`. A *member* is anyone with a token.

| Route | Who | Body, or what it does |
|-|-|-|
| `GET /me`, `/people`, `/crafts` | members | |
| `POST /people` | elder | `name`, `is_available`. A teacher of long ago is a person too |
| `PUT /people/:id/name` | elder | `name` |
| `PUT /people/:id/availability` | that person, elder | `is_available` |
| `POST`, `DELETE /people/:id/token` | elder | Replaces or ends a token. It's shown once |
| `POST /crafts`, `PUT /crafts/:id/name` | elder | `name` |
| `POST /crafts/:id/skills` | elder | `name`, `is_restricted` |
| `GET /skills?craft_id=` | members | The skills that the caller may see |
| `GET /at-risk?craft_id=` | elder | The `skills` and the `variations` with one teacher or none. Each has its `only_teacher`, or null. A skill also has `needed_by`: the skills that need it, by any number of steps |
| `GET /crafts/:id/path?person_id=` | members | All of the craft's `skills` in an order to learn them, and `learn_next` (see below) |

These are under `/skills/:id`. If the skill is restricted, they're for the elder and those she has admitted. Anyone else is answered as if it didn't exist.

| Route | Who | Body, or what it does |
|-|-|-|
| `GET` | members | The skill |
| `PATCH`, `DELETE` | elder | `name?`, `is_restricted?` |
| `GET /admissions`; `PUT`, `DELETE /admissions/:person_id` | elder | Who may see it while it's restricted |
| `PUT`, `DELETE /needs/:other_id` | elder | Says that another skill of the craft comes first, or takes that back. A loop gets 409 `needs_itself` |
| `GET /variations`, `/permissions`, `/lessons?teacher_id=&learner_id=` | members | |
| `POST /variations` | teachers, elder | `name`, `note?`, `based_on?`, `source_id?` (the caller) |
| `PATCH`, `DELETE /variations/:id` | elder | `name?`, `note?`, `source_id?`, `based_on?` (null removes the base) |
| `POST /lessons` | teachers, elder | `variation_id`, `learner_id`, `taught_on?`, `note?`, `teacher_id?` (the caller) |
| `PATCH /lessons/:id` | its recorder, elder | `variation_id?`, `teacher_id?`, `learner_id?`, `taught_on?` (null clears it), `note?`. A teacher can change its people or variation only to what they could have recorded |
| `DELETE /lessons/:id` | its recorder, elder | Removes a mistake |
| `PUT /permissions/:person_id` | their teacher, elder | Gives permission to teach this skill |
| `DELETE /permissions/:person_id` | its giver, elder | Withdraws it. Only whoever withdrew it, or the elder, can give it back |
| `GET /line?person_id=` | members | Each person and variation that their teaching came through, nearest first, with `taught_by` and `is_unbroken` |
| `GET /teachers` | members | Who can teach it today, and which variations |
| `GET /variations/:id/nearest?person_id=` | members | The `teacher` to ask, or null, and how many `lessons_away`. One's own learners come last, and a tie goes to whoever has taught one the most skills of this craft |

`person_id` in a query defaults to the caller. A `craft_id` gets 404 if there's no such craft, and 200 if its skills are all hidden or it has none. A list of records has `items`, and a `next` to pass as `after` if there are more than `limit` (100 at most).

`/line`, `/nearest`, the path, `/at-risk` and the lists of lessons and skills refuse a query name that they don't take, as any route does an unknown field in a body: 400 `unknown_name`, with one such name in `field`. Other routes ignore such names.

A write that's repeated with the same `Idempotency-Key` header within a day is done once. A token is shown once and never stored, so a repeat of `POST /people/:id/token` gets 409 `already_done` and changes nothing. If the first reply was lost, the elder asks again with a new key or none.

A new or changed name of a person, craft, skill or variation gets 400 if it has an invisible character, which is any that Unicode calls default ignorable. Those include the joiners and variation selectors that some scripts and emoji use. Saved names stand, and notes may have them. **Names can still look alike,** as with letters from different scripts.

### The path
Each entry has its `skill`, the ids of the skills that it directly `needs`, a `status` (`learned`, `ready` or `waiting`) and its `variations`. Each of those has the `variation`, `is_learned`, `is_unbroken`, and the `teacher` and `lessons_away` that `/nearest` gives. `learn_next` is the id of the first `ready` skill with a teacher to suggest, or null. Needs are advice, and refuse no lesson or permission.

**A path has only the skills that both the caller and its person may see.** Any other is treated as if it, its lessons and the needs that name it didn't exist. So:
- A skill can be `ready` although it needs a hidden one. If Binding needs a hidden Knot, which needs Cutting, then Binding doesn't wait for Cutting either.
- Those who are admitted to a skill can tell who else is, by asking for their paths.

## What's proved
A proof can't see what a SQL statement does. So these are about what a route does between reading the records and replying or saving. They hold whatever gaps and loops the lessons have. **That the right records are read, and the right rows saved, is only tested.** So are finding whose token it is, and counting the skills in which each teacher has taught someone.

The proofs also take the records as true. Nobody confirms a teacher's lessons or permissions, and someone who is entered twice counts as two people. Either can make a skill look safe in the elder's report.

**What an apprentice is told** (src/lines.stet), if the request succeeds:
- A line counts as unbroken exactly when recorded lessons in that variation lead back to its source, and from there through each variation that it was based on.
- `/line` has just the people and variations that the person's teaching came through, each once and nearest first. Each has its fewest steps back, who taught them, and whether they're a source and their line is unbroken.
- `/teachers` lists someone, once, exactly when they have permission, have an unbroken line, are available and may see the skill. It gives just the variations that they can teach.
- `/nearest` names one of those, for the variation that was asked about, and never the person whom it's for. It names someone whenever there's such a teacher. It passes over the person's own learners unless nobody else can teach. Of the teachers who are left, none is fewer lessons away, and none who is as near has taught the person more skills.

**What a path says** (src/path.stet and src/outline.stet), if the request succeeds:
- It has each skill that the caller and the person may both see, once, and no other. Each place goes to the first skill whose needs among those are all listed already. Such an order is always found unless the needs have a loop.
- Each entry's `needs` and `status`, and `learn_next`, are as NOTES.md says. So a skill is never `ready` while the person has learned no variation of one that it directly needs there.
- An entry has each of its skill's variations, and says truly whether it's learned and whether the line is unbroken. Its teacher meets all that's proved above of `/nearest`. That the two name the very same teacher is only tested.

**What the elder is told** (src/at_risk.stet), if the request succeeds:
- Unless two different people can teach it, each skill and each variation is in `/at-risk`, with its one teacher or none. That the report reads every skill that was asked for, and has nothing else, is only tested.
- A skill's `needed_by` has just the other skills that need it, by any number of steps, in their usual order. That it's given its own craft's needs is only tested.

**Who can reach a restricted skill** (src/access.stet):
- A member's route under `/skills/:id` first makes one check. It asks whether their token still stands, and then lets in the elder, anyone if the skill is open, and otherwise just those who are admitted. Anyone else gets the very same failure as for a skill that doesn't exist, and the check reads nothing more.
- The path, and the ties in `/nearest`, start from a list of just those skills of the craft that the same rule lets both the caller and the person see. A need that names any other is dropped. That ties count lessons in those skills alone is SQL, so it's only tested.
- The compiler gives a route no way to a skill's records but that check, that list, or being the elder's alone.
- The list at `GET /skills` is filtered by SQL, so it's only tested.

**What a teacher can change** (the end of src/main.stet). These rules don't bind the elder. Each check goes by the skill's records as read in the same transaction:
- A teacher's lesson or variation is saved only in their own name, while they have permission, and from a variation where their line is unbroken.
- A teacher's lesson is never saved if it would make their own line unbroken in a variation where it's broken. **This goes by the records at that moment.** A lesson that was accepted stands, and may become part of its teacher's own line through what's recorded, corrected or removed later.
- A teacher's lesson is never saved with the elder as its learner. It can still complete her line, by way of someone who taught her.
- A teacher gives permission only while they have it, and only to someone who has none on record, or whose permission that same teacher withdrew. So no other teacher can undo a withdrawal. They must have taught that person in a variation where their own line is unbroken.
- In a restricted skill, a teacher's lessons and permissions go only to those who are admitted.
- A teacher corrects, removes or withdraws only what they recorded or gave, and only while they have permission.
- If a teacher changes a lesson's teacher, learner or variation, it has to meet the rules above for a new lesson. That it's judged without the old lesson is only tested. To change just its date or note, they need only to have recorded it and to have permission.
- When anyone gives or withdraws a permission, it's always saved as their own word. The elder's is, even if a teacher had given or withdrawn it.
- Only the elder admits people or ends an admission, takes back a need, or rewords, corrects or removes a variation.
- Only the functions that are listed there write to the database. So a route that's added later is held to these rules too, unless that list or a function on it is changed.

**What the elder can correct** (src/bases.stet, and the end of src/main.stet):
- A new source or base is saved only for the elder, and never with a base that is that variation or comes from it, going by the bases read in the same transaction. The check for a loop refuses no other base.
- Such a change never makes any variation come from itself. That two of them at once can't either rests on Postgres's serializable transactions, and is only tested.

**Which skills come first** (src/outline.stet, and the end of src/main.stet):
- A need is saved only for the elder, and never on a skill that is the same one or needs it, going by the needs read in the same transaction. The check for a loop refuses no other need.
- Such a need never makes any skill need itself. That two of them at once can't either rests on Postgres's serializable transactions, and is only tested.

**Repeated writes** (the end of src/main.stet, and package.stet):
- No route is told to ignore an `Idempotency-Key`. That a repeat then changes nothing rests on the server library, and is only tested.

## What's checked at each commit
Postgres refuses these, whichever route or program sends them (src/database.stet). It goes by whom a row names as its recorder.

- A teacher's lesson or variation that's in another's name or without their standing permission, or a variation of theirs that isn't based on another.
- A teacher's permission for someone they haven't taught in that skill, or while they have none themselves.
- Changing a lesson's id, skill or time of recording. Unless the elder is then its recorder, also changing its teacher or recorder, or changing its learner or variation without the recorder's standing permission.
- Changing a variation's source or base without making the elder its recorder.
- Changing a permission in any name but the elder's or that of the teacher who decided it. That teacher needs standing permission, and to give it back, a lesson with that person.
- Deleting a withdrawal, or one of the elder's decisions, while its skill remains.
- A need that joins two crafts, or a skill directly to itself. Postgres doesn't refuse a longer loop. If one is put in by hand, a path that has all of its skills gets 500 until the elder takes back one of its needs.

## What's only tested
- The SQL, the names in replies, the ties between teachers who have taught someone equally many skills, and that a change which is allowed is accepted. src/replies.tests makes drawn changes through the routes, and compares the records, lines, teachers, suggestions, paths and report with a slow model.
- Which refusal a lesson gets when several apply. That a correction keeps the fields that it leaves out, changes nothing if it's refused, and makes the elder the recorder only if a variation's source or base changes, or a lesson's teacher, learner or variation.
- That a lesson's correction is saved whole or not at all, even through a crash or beside another, that it changes no other lesson, and that every line is then as if the lesson had been entered that way.
- That nothing else gives a restricted skill away. One test compares what outsiders are sent with and without such a skill. Another tries the routes as another skill's teacher, and as a teacher whose admission has ended. Neither compares how long a reply takes. Measured by hand, a hidden skill's 404 took about 1% longer than a missing one's, and timing it needs the skill's random id. A path and `/nearest` need no such id, and take a little longer for each skill in the craft, hidden or not.
- That a missing craft gets 404 and a query's unknown name 400. src/queries.tests tries every route that reads, including any that's added later.
- Tokens, including one that ends while its request is waiting, and that a repeated request ends none. Also people, crafts, invisible characters in names, the limits on names, dates and notes, quotas, callers who act at once, and retries through crashes.
- Size. With a line of 50,000 people among 1,000 other skills, the answers above took at most about a second each, and a teacher's correction of a lesson took 0.3 s. `/at-risk` takes longer for each large skill, and took 5 s for 40 full ones. A path does too. It took 0.6 s for 100 skills with five variations and 1,000 lessons each, and 1.5 s with 5,000 each. With 1,000 skills in one chain of needs, `/at-risk` took 2.4 s.

No check can tell that a sample is invented. That rests on whoever writes one.
