# Lines of Teaching

This service records who taught each part of a craft, and finds who can carry it on. It's for a Cherokee elder and her apprentices. An apprentice can see whose teaching they carry, what to learn next and whom to ask. The elder can see which skills depend on one teacher. It speaks JSON over HTTP, and keeps its records in Postgres.

## What it records
The elder names the **skills** that make up each **craft**, and says which of them **need** another to be learned first. She can **restrict** a skill, which hides it from everyone whom she hasn't **admitted** to it.

A **variation** is one way of doing a skill, and its **source** is the person with whom it begins. A **lesson** says that one person taught another a variation. Your **line** in a variation is the people through whom it came to you, and it's **unbroken** if recorded lessons lead all the way from the source to you. A variation can be **based on** an older one, and then its source's line in that one has to be unbroken too.

A **teacher** is someone with **permission** to teach a skill, which comes from the elder or from a teacher of theirs. Teachers record their own lessons and variations, and the elder records anyone's. The service suggests a teacher only if they're available, may see the skill, and have an unbroken line in the variation.

NOTES.md has the exact rules.

## Trying it
You need Stet, Postgres 14 or later, Python 3, curl and jq. These commands start the server on a new database, wait for it, and load a sample. The sample's people and craft are invented, and none of it is Cherokee teaching.

```sh
export ELDER_TOKEN=$(openssl rand -hex 16)
stet build
DATA=$(mktemp -d) kit/bin/with-database tmp/main > server.log 2>&1 &
curl -s -o /dev/null --retry 30 --retry-delay 1 --retry-connrefused 127.0.0.1:8080/healthz
python3 samples/lanterns.py
```

In the sample, Alder taught the elder to fold paper lanterns. She taught Wren, who taught an apprentice, Moss. The elder alone knows a restricted skill, the closing knot. The script records all that, asks some questions as Moss and as the elder, and prints the answers:

```text
Moss sees: Folding
Moss's line: Moss <- Wren <- Elder <- Alder
The skill Closing knot depends on Elder
The variation Double loop depends on Elder
The variation Pleated depends on Wren
Moss should ask: Wren
While Wren is away: Elder
```

**The sample needs an empty database,** which the new `DATA` folder gives it. Without `DATA` you get the development database. That one is kept between runs, and the sample crashes there if any skill has no teacher.

You can now ask for yourself. Here the elder gives a token to Moss, who is person 4, and Moss finds whom to ask about Folding's first variation, Plain. Wren is still away, so it's the elder, two lessons up the line.

```sh
ask() { curl -s -X "${3:-GET}" -H "Authorization: Bearer $1" "127.0.0.1:8080$2"; }
moss=$(ask $ELDER_TOKEN /people/4/token POST | jq -r .token)
folding=$(ask $moss /skills | jq -r '.items[0].id')
plain=$(ask $moss /skills/$folding/variations | jq -r '.items[0].id')
ask $moss /skills/$folding/variations/$plain/nearest | jq -c
```
```text
{"teacher":{"id":1,"name":"Elder"},"lessons_away":2}
```

The elder then sees which skills are at risk. With Wren away, Folding depends on her too. The last command stops the server.

```sh
ask $ELDER_TOKEN /at-risk | jq -c '.skills[] | {skill: .skill.name, only_teacher}'
kill $!
```
```text
{"skill":"Closing knot","only_teacher":{"id":1,"name":"Elder"}}
{"skill":"Folding","only_teacher":{"id":1,"name":"Elder"}}
```

## Running the service
Build it with `stet release`, which writes to out/, and set `DATABASE_URL` and `ELDER_TOKEN` (16 bytes or more). `HOST` and `PORT` default to 127.0.0.1 and 8080, and `HOSTS` lists the names that it answers to. It speaks plain HTTP, so put TLS in front of it.

- An `ELDER_TOKEN` that ends in a newline starts the server, but can't sign in. Watch for that if you read it from a file.
- `/healthz` says `ok` even while Postgres can't be reached.
- Restoring a backup brings back tokens that were ended since, and lifts later restrictions. The elder has to end those tokens and restrict those skills again.
- To stop a teacher, the elder withdraws their permission, and then looks over the permissions that they gave, since those stand. Ending a token leaves them suggested, and they can undo being marked unavailable.
- People aren't merged or removed, so mark a second entry for one person unavailable.
- Requests have no rate limit, and each write with a new `Idempotency-Key` keeps about 400 bytes for a day.

## Routes
Bodies are JSON, and a field with `?` is optional. Every route but `GET /healthz` needs `Authorization: Bearer TOKEN`. The elder is person 1, and her token is `ELDER_TOKEN`. A *member* is anyone with a token.

| Route | Who | Body, or what it does |
|-|-|-|
| `GET /me`, `/people`, `/crafts` | members | |
| `POST /people` | elder | `name`, `is_available`. A teacher of long ago is a person too |
| `PUT /people/:id/name` | elder | `name` |
| `PUT /people/:id/availability` | that person, elder | `is_available` |
| `POST`, `DELETE /people/:id/token` | elder | Replaces or ends a token. It's shown once |
| `POST /crafts`, `PUT /crafts/:id/name` | elder | `name` |
| `POST /crafts/:id/skills` | elder | `name`, `is_restricted` |
| `GET /skills?craft_id=` | members | The skills that the caller may see |
| `GET /at-risk?craft_id=` | elder | The `skills` and the `variations` with one teacher or none. Each has its `only_teacher`, or null. A skill also has `needed_by`: the skills that need it, by any number of steps |
| `GET /crafts/:id/path?person_id=` | members | All of the craft's `skills` in an order to learn them, and `learn_next` (see below) |

These are under `/skills/:id`. If the skill is restricted, they're for the elder and those she has admitted. Anyone else is answered as if it didn't exist.

| Route | Who | Body, or what it does |
|-|-|-|
| `GET` | members | The skill |
| `PATCH`, `DELETE` | elder | `name?`, `is_restricted?` |
| `GET /admissions`; `PUT`, `DELETE /admissions/:person_id` | elder | Who may see it while it's restricted |
| `PUT`, `DELETE /needs/:other_id` | elder | Says that another skill of the craft comes first, or takes that back. A loop gets 409 `needs_itself` |
| `GET /variations`, `/permissions`, `/lessons?teacher_id=&learner_id=` | members | |
| `POST /variations` | teachers, elder | `name`, `note?`, `based_on?`, `source_id?` (the caller) |
| `PATCH`, `DELETE /variations/:id` | elder | `name?`, `note?`, `source_id?`, `based_on?` (null removes the base) |
| `POST /lessons` | teachers, elder | `variation_id`, `learner_id`, `taught_on?`, `note?`, `teacher_id?` (the caller) |
| `PATCH /lessons/:id` | its recorder, elder | `variation_id?`, `teacher_id?`, `learner_id?`, `taught_on?` (null clears it), `note?`. A teacher can change its people or variation only to what they could have recorded |
| `DELETE /lessons/:id` | its recorder, elder | Removes a mistake |
| `PUT /permissions/:person_id` | their teacher, elder | Gives permission to teach this skill |
| `DELETE /permissions/:person_id` | its giver, elder | Withdraws it. Only whoever withdrew it, or the elder, can give it back |
| `GET /line?person_id=` | members | Each person and variation that their teaching came through, nearest first, with its fewest `steps_back`, `taught_by`, `is_source` and `is_unbroken` |
| `GET /teachers` | members | Who can teach it today, and which variations |
| `GET /variations/:id/nearest?person_id=` | members | The `teacher` to ask, or null, and how many `lessons_away`. One's own learners come last, and a tie goes to whoever has taught one the most skills of this craft |

`person_id` in a query defaults to the caller. A `craft_id` gets 404 if there's no such craft, and 200 if its skills are all hidden or it has none. The list of lessons gives 200 and no items for a person who doesn't exist. A list of records has `items`, and a `next` to pass as `after` if there are more than `limit` (100 at most).

`/line`, `/nearest`, the path, `/at-risk` and the lists of lessons and skills refuse a query name that they don't take, as any route does an unknown field in a body: 400 `unknown_name`, with one such name in `field`. Other routes ignore such names.

A write that's repeated with the same `Idempotency-Key` header within a day is done once. A token is shown once and never stored, so a repeat of `POST /people/:id/token` gets 409 `already_done` and changes nothing. If the first reply was lost, the elder asks again with a new key or none.

A new or changed name of a person, craft, skill or variation gets 400 if it has an invisible character, which is any that Unicode calls default ignorable. Those include the joiners and variation selectors that some scripts and emoji use. Saved names stand, and notes may have them. **Names can still look alike,** as with letters from different scripts.

### The path
Each entry has its `skill`, the ids of the skills that it directly `needs`, a `status` (`learned`, `ready` or `waiting`) and its `variations`. Each of those has the `variation`, `is_learned`, `is_unbroken`, and the `teacher` and `lessons_away` that `/nearest` gives. `learn_next` is the id of the first `ready` skill with a teacher to suggest, or null. Needs are advice, and refuse no lesson or permission.

**A path has only the skills that both the caller and its person may see.** Any other is treated as if it, its lessons and the needs that name it didn't exist. So:
- A skill can be `ready` although it needs a hidden one. If Binding needs a hidden Knot, which needs Cutting, then Binding doesn't wait for Cutting either.
- Those who are admitted to a skill can tell who else is, by asking for their paths.

## What's proved, and what's only tested
`stet prove --thorough` checks the proofs, and `stet test --thorough --scripts` runs the tests. The rule numbers below are those in NOTES.md.

The proofs cover what a route does between reading the records and replying or saving, whatever gaps and loops the lessons have. Three limits apply to all of them:
- A proof can't see what a SQL statement does, so **it's only tested that the right records are read and the right rows saved.**
- What's proved of an answer holds if the request succeeds. That a request which is allowed does succeed is only tested.
- The records are taken as true. Nobody confirms a teacher's lessons or permissions, and someone who is entered twice counts as two people. Either can make a skill look safe in the elder's report.

### What's proved
**Lines and whom to ask** (rules 1 and 2, src/lines.stet). `/line` has just the people and variations that someone's teaching came through, each once and nearest first, and says truly whose line is unbroken. `/teachers` lists someone, once, exactly when they have permission and an unbroken line, are available and may see the skill. `/nearest` names one of those for the variation whenever there is one besides the person whom it's for. It passes over that person's own learners unless nobody else can teach. Of the teachers who are left, none is nearer, and none who is as near has taught them more skills.

**What's at risk** (rule 3, src/at_risk.stet). Each skill that the report reads, and each of its variations, is listed with its one teacher or none, unless two different people can teach it. A skill's `needed_by` has just the other skills that need it.

**The path** (rule 9, src/path.stet). It has each skill that both the caller and the person may see, once, after all that it needs there. Such an order is always found unless the needs have a loop. Its statuses, its variations and `learn_next` follow the rules, and its teachers meet all that's proved of `/nearest`.

**Restricted skills** (rule 4, src/access.stet). A member's route under `/skills/:id` checks that their token still stands, and then lets in just those who may see the skill. Anyone else gets the very same failure as for a skill that doesn't exist. The path and the ties in `/nearest` start from just the skills that both people may see. The compiler gives a route no other way to a skill's records, unless the route is the elder's alone.

**What a teacher can change** (rules 5 to 7, the end of src/main.stet). Only the functions that are listed there write to the database, so a route that's added later is held to these rules too. Each goes by the records as they're read in the same transaction, and none binds the elder.
- A teacher records a lesson or a variation only in their own name, with permission, and from a variation where their line is unbroken.
- Their lesson never has the elder as its learner, and never completes a line of their own at that moment. Once accepted it stands, even if later changes make it part of their line, and it may complete the elder's by way of someone who taught her.
- They give permission only while they have it, to someone whom they've taught in an unbroken line, and never in place of anyone else's decision. So no other teacher can undo a withdrawal.
- In a restricted skill, their lessons and permissions go only to those who may see it.
- They correct, remove or withdraw only what they recorded or gave, and only while they have permission. A change to a lesson's people or variation has to meet the rules for a new lesson.

**What only the elder can change** (rule 8, src/loops.stet and the end of src/main.stet). Nobody else changes admissions or needs, or corrects or removes a variation. No single change of hers makes a variation come from itself or a skill need itself, and the check for such a loop refuses nothing else.

**Repeated writes** (the end of src/main.stet). No route is told to ignore an `Idempotency-Key`.

### What Postgres checks at each commit
These hold whichever program sends the change (src/database.stet). Postgres goes by whom a row names as its recorder.
- A teacher's lesson or variation is in their own name and needs their standing permission, and their variation is based on another.
- A teacher gives permission only while they have it, and to someone whom they've taught in that skill. Only that teacher, with standing permission, or the elder changes it. A withdrawal or a decision of the elder's isn't deleted while its skill remains.
- A lesson keeps its id, skill and time of recording. Unless the elder becomes its recorder, it also keeps its teacher and recorder, and its learner or variation changes only while that recorder has permission. A variation's source or base changes only if she becomes its recorder.
- A need joins two different skills of one craft. Postgres doesn't refuse a longer loop. If one is put in by hand, a path that has all of its skills gets 500 until the elder takes back one of its needs.

### What's only tested
**The SQL and the replies.** src/replies.tests makes random changes through the routes, and compares the records, lines, teachers, suggestions, paths and report with a slow model. Tests alone check the names in replies, the count of skills that breaks a tie, the ties that it leaves, and that the path and `/nearest` name the same teacher. They also check that the report reads the skills and needs that were asked for, and lists nothing that's safe.

**That nothing else gives a restricted skill away** (rule 4), including the list at `GET /skills`. One test compares what outsiders are sent with and without such a skill. Another tries the routes as another skill's teacher, and as one whose admission has ended. Neither compares how long a reply takes. Measured by hand, a hidden skill's 404 took about 1% longer than a missing one's, and timing it needs the skill's random id. A path and `/nearest` need no such id, and take a little longer for each skill in the craft, hidden or not.

**Corrections** (rules 6 and 10). Tests check that a lesson's correction is judged without the old lesson, is saved whole or not at all, changes no other lesson, and leaves every line as if it had been entered that way. They also check which fields a correction keeps, and when the elder becomes the recorder.

**Callers who act at once, and retries** (rules 8 and 12). That two changes at once can't make a loop rests on Postgres's serializable transactions. That a repeated write is done once and ends no token, even through a crash, rests on the server library.

**The other refusals** (rule 11). Tests cover signing in, missing crafts, unknown query names, the limits on names, dates and notes, quotas, and which refusal comes first when several apply.

**Size.** test/largest.py fills a skill to its limits. With a line of 50,000 people among 1,000 other skills, each answer took at most about a second. `/at-risk` takes longer for each large skill: it took 5 s for 40 full ones, and 2.4 s for 1,000 skills in one chain of needs. A path took 0.6 s for 100 skills with five variations and 1,000 lessons each, and 1.5 s with 5,000 each.

No check can tell that a sample is invented (rule 13). That rests on whoever writes one.
