# Lines of Teaching

An HTTP service on Postgres that records who taught each part of a craft, and finds who can carry it on. An elder names the skills. Teachers record lessons, variations and permission to teach onward. Apprentices see whose teaching they carry and whom to ask next, and the elder sees which skills depend on one teacher.

NOTES.md has the rules, and the questions that are open for the owner.

## Running it
Postgres 14 or later has to be installed. This starts the server on a development database:

    export ELDER_TOKEN=$(openssl rand -hex 16)
    stet build
    kit/bin/with-database tmp/main &

Once it's listening, load the sample and ask it something. The sample's people and craft are invented, and none of it is Cherokee teaching.

    python3 samples/lanterns.py
    curl 127.0.0.1:8080/at-risk -H "Authorization: Bearer $ELDER_TOKEN"

For real use, build with `stet release`, which writes to out/, and set `DATABASE_URL` and `ELDER_TOKEN` (16 bytes or more). `HOST` and `PORT` default to 127.0.0.1 and 8080, and `HOSTS` lists the names that it answers to. It speaks plain HTTP, so put TLS in front of it.

## Routes
Bodies are JSON, and a field with `?` is optional. Every route but `GET /healthz` needs `Authorization: Bearer TOKEN`. The elder is person 1, and her token is `ELDER_TOKEN`. A *member* is anyone with a token.

| Route | Who | Body, or what it does |
|-|-|-|
| `GET /me`, `/people`, `/crafts` | members | |
| `POST /people` | elder | `name`, `is_available`. A teacher of long ago is a person too |
| `PUT /people/:id/name` | elder | `name` |
| `PUT /people/:id/availability` | that person, elder | `is_available` |
| `POST`, `DELETE /people/:id/token` | elder | Replaces or ends a token. It's shown once |
| `POST /crafts`, `PUT /crafts/:id/name` | elder | `name` |
| `POST /crafts/:id/skills` | elder | `name`, `is_restricted` |
| `GET /skills?craft_id=` | members | The skills that the caller may see |
| `GET /at-risk?craft_id=` | elder | The `skills` and the `variations` with one teacher or none. Each has its `only_teacher`, or null |

These are under `/skills/:id`. If the skill is restricted, they're for the elder and those she has admitted. Anyone else is answered as if it didn't exist.

| Route | Who | Body, or what it does |
|-|-|-|
| `GET` | members | The skill |
| `PATCH`, `DELETE` | elder | `name?`, `is_restricted?` |
| `GET /admissions`; `PUT`, `DELETE /admissions/:person_id` | elder | Who may see it while it's restricted |
| `GET /variations`, `/permissions`, `/lessons?teacher_id=&learner_id=` | members | |
| `POST /variations` | teachers, elder | `name`, `note?`, `based_on?`, `source_id?` (the caller) |
| `PATCH`, `DELETE /variations/:id` | elder | `name?`, `note?` |
| `POST /lessons` | teachers, elder | `variation_id`, `learner_id`, `taught_on?`, `note?`, `teacher_id?` (the caller) |
| `DELETE /lessons/:id` | its recorder, elder | Removes a mistake |
| `PUT /permissions/:person_id` | their teacher, elder | Gives permission to teach this skill |
| `DELETE /permissions/:person_id` | its giver, elder | Withdraws it |
| `GET /line?person_id=` | members | Each person and variation that their teaching came through, nearest first, with `taught_by` and `is_unbroken` |
| `GET /teachers` | members | Who can teach it today, and which variations |
| `GET /variations/:id/nearest?person_id=` | members | The `teacher` to ask, or null, and how many `lessons_away` |

`person_id` in a query defaults to the caller. A list of records has `items`, and a `next` to pass as `after` if there are more than `limit` (100 at most). A write that's repeated with the same `Idempotency-Key` header is done once.

## What's proved
These hold for any records of one skill, including gaps and loops. Reading the records from Postgres, picking out that skill's, and turning the answers into replies are only tested.

- A line counts as unbroken exactly when recorded lessons in that variation lead back to its source, and from there through each variation that it was based on (src/lineage.stet).
- Someone counts as a teacher exactly when they have permission, have an unbroken line, are available and may see the skill. Each counts once (src/roster.stet).
- The suggested teacher is one of those, for the variation that was asked about, and isn't the asker. There's a suggestion whenever there's such a teacher, and no other is fewer lessons away (src/nearest.stet).
- A skill or a variation is judged to have several teachers only if two different people can teach it, and otherwise to have the one who can, or none (src/cover.stet).
- The checks on what a teacher records allow just what NOTES.md says a teacher may do (src/authority.stet). That each route makes its check is only tested.

## What's only tested
- Restricted skills stay hidden. One test compares what outsiders are sent with and without such a skill, and another tries the routes as another skill's teacher. Neither compares how long a reply takes.
- Ties between teachers, against a slow model, and the order and contents of `/line`.
- Tokens, the elder's own routes, quotas, callers who act at once, and retries through crashes.
- Size. With a line of 50,000 people among 1,000 other skills, the answers above took under a second each.
