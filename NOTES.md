# Notes

## Rules that must always hold
1. Whoever I'm told to ask has permission for that very skill, has an unbroken recorded line in the
   variation that I asked about, and is available.
2. I'm told of the nearest teacher who isn't my own learner. If there's none, I'm told of my nearest
   own learner who can teach.
3. Each available teacher counts once, however many people taught them, so the elder is never told
   that a skill is safe when it depends on one teacher.
4. Unless the elder has admitted me, I can't see a restricted skill or tell that it exists.
5. Nobody but the elder can join a line on their own word, give themselves permission, record a lesson in
   another's name, or bring back a permission that she withdrew.
6. Every sample is invented. No real person or real teaching is in this project.
7. No lesson that I record as a teacher completes a line of my own, or names the elder as my
   learner. Nor can I correct one so that it does.
8. No variation ever comes from itself, even when two corrections arrive at once.
9. No skill ever needs itself, even when two changes arrive at once.
10. My path has each skill that I may see once, after all that it needs there, and never calls one
    ready while I haven't learned one that it directly needs there.
11. A skill that's hidden from me changes nothing in what I'm told.
12. A lesson's correction is saved whole or not at all, and changes no other lesson.
13. After a lesson is corrected, every line is what it would be if it had been entered that way.
14. A teacher can't correct a lesson into one that they couldn't have recorded. The elder makes such
    a correction.
15. Once I withdraw a permission that I gave, nobody but me or the elder can bring it back.
16. `/line`, `/nearest`, the path, `/at-risk` and the lists of lessons and skills never give me 200
    for a craft that doesn't exist, or for a query name that they don't take.
17. Repeating a request within a day, with the same key, never ends a token.

## Other rules
- A line begins at the person whom the elder names as a variation's source. A variation that's based
  on another has a line that runs back through that one.
- Only who taught whom decides whether a line is unbroken. Dates don't.
- The elder records the past, so her lessons, variations and permissions aren't checked against
  anyone's permission, line or admission.
- A teacher, here, is a member with permission for the skill. They needn't be available to record.
- A teacher records a lesson only as its teacher, in a variation where their own line is unbroken.
- A teacher's lesson gets 403 `own_line` if, by the records at that moment, it would make their own
  line unbroken in any variation where it's broken. The elder may record it.
- Only the elder records a lesson in which she's the learner. A teacher's gets 403 `elders_lesson`.
- A lesson is refused first over name, permission, line and admission, then as `elders_lesson`, then
  as `own_line`, and last over a quota. Lessons that are already saved stand.
- A teacher adds a variation only as its source, based on one where their own line is unbroken.
- A teacher gives permission only to someone they've taught in a variation where their own line is
  unbroken, and who has no permission on record, unless it's one that this teacher withdrew.
- A withdrawal stays in `/permissions`, with `is_standing` false and whoever made it as `decided_by`.
  Any other teacher who gives it gets 409 `withdrawn_by_elder` or `withdrawn_by_teacher`, after every
  other refusal. A teacher's withdrawal that isn't on record binds nobody.
- A teacher gets 404 on withdrawing a permission that any teacher has withdrawn already.
- Nobody confirms a teacher's lessons or permissions. They count at once, in the elder's report too,
  even a lesson that completes her line by way of someone who taught her.
- When a teacher's permission is withdrawn, the lessons and permissions that they gave stand until
  someone removes them.
- In a restricted skill, a teacher gives lessons and permission only to those who are admitted.
- A teacher removes only the lessons that they recorded, and withdraws only the permissions that
  they gave.
- The elder's word replaces any teacher's. A permission that she gives is hers alone to withdraw,
  and one that she withdraws is hers alone to give back, even if a teacher had done the same.
- The elder has permission for each skill that she names, until she withdraws it. She counts as one
  of its teachers only where she's in a line.
- Removing a lesson deletes it. Lines that ran only through it are broken until it's recorded again.
- Whoever may remove a lesson may correct it. Anyone else is answered as they would be on removing
  it, whatever the body says.
- A corrected lesson keeps its `id`, its `recorded_at` and its place in the list. Every answer follows
  at once, even where that breaks a line. Permissions stay, and no history is kept.
- A lesson's correction gets the 400s and then the 404s that a new lesson would. No quota refuses it.
- If a teacher really changes a lesson's teacher, learner or variation, it's then refused just as a
  new lesson of theirs would be, going by the records without the old one. They may correct its date
  and note even if their line has since broken, or its learner is the elder or no longer admitted.
- If the elder really changes a lesson's teacher, learner or variation, its `recorded_by` becomes the
  elder. Its teacher can then no longer correct or remove it, and it leaves their quota. Otherwise
  `recorded_by` stays.
- The elder alone corrects a variation's source or base. Its lessons, permissions and branches stay,
  and every answer follows the correction at once, even where it breaks a line.
- A variation's correction gets 404 for an unknown person or a base that isn't in this skill, and
  then 409 `based_on_itself` for a base that is the variation or comes from it by any number of
  steps. A refused one changes nothing.
- If a variation's source or base really changes, its `recorded_by` becomes the elder, and it no
  longer counts toward its teacher's quota. Otherwise `recorded_by` stays.
- "Nearest" and `lessons_away` go by the fewest lessons between two people in that variation, going
  up or down the line. So a fellow learner is two away.
- Someone is my own learner in a variation if its lessons lead down from me to them, by any number
  of steps, and none lead down from them to me.
- Of teachers who are equally near, or whom no lessons join to me, the one who has taught me directly
  in the most skills of this craft is suggested. Then it's the one fewest lessons below the source,
  and then the one who was added first. If no lessons join us, `lessons_away` is null.
- In that count, a skill counts once, for a lesson in any of its variations, even on a broken line.
  It counts only if both the caller and I may see it. That goes for the skill that's asked about too.
- Only the elder says that a skill needs another, or takes that back. Anyone else gets 403, or 404 if
  the skill is hidden from them. Saying it again changes nothing.
- A need gets 404 unless both skills are of one craft, and then 409 `needs_itself` if a skill would
  need itself by any number of steps. Taking back a need that isn't there gets 404.
- Removing a skill removes the needs that name it. What needed it doesn't take over its needs.
- Needs are advice. No lesson or permission is refused over them.
- A path has the craft's skills that both the caller and its person may see. Any other is treated as
  if it, its lessons and the needs that name it didn't exist.
- Each place in a path goes to a skill whose needs are all listed already. Of several, it goes to the
  one that `GET /skills` lists first. An entry's `needs` are the direct ones, in the path's order.
- A variation is learned if the person is its source, or has given or had a lesson in it, even on a
  broken line. A skill is `learned` if any of its variations is. Otherwise it's `ready` if each skill
  in its `needs` is learned, whatever those need in turn, and `waiting` if not.
- `learn_next` is the first `ready` skill with a teacher to suggest in any variation, or null.
- A skill's `needed_by` in `/at-risk` has each skill that needs it by any number of steps, once, in
  the order of `GET /skills`, whether or not that one is at risk.
- A query's unknown name is refused after a hidden skill's 404 and the report's 403, and before the
  query's values are looked at.
- Whoever can see a skill can see all of its lessons and permissions, and anyone's line in it.
- Every member sees the names of all crafts and people, even a craft whose skills are all
  restricted. So those names shouldn't hold anything restricted.
- People aren't merged or removed. Each entry with a line and permission counts as a teacher, until
  it's marked unavailable.
- Requests have no rate limit. Each write with a new `Idempotency-Key` keeps about 400 bytes for
  a day.
- Only a write that was done uses up its key. A refused one is judged afresh if it's sent again.
- Once a token is ended or replaced, a request that came with it and is still waiting gets 401. One
  that's already being carried out may finish, and so may one whose permission or admission ends.
- Ending a token doesn't stop someone being suggested. For that, mark them unavailable or withdraw
  their permission.
- A skill can be removed only while it has no variations, and a variation only while it has no
  lessons and nothing is based on it.
- Names of crafts, of a craft's skills and of a skill's variations are unique, whatever their case.
  People may share a name.
- A lesson's date can't be a day that hasn't begun anywhere, and nobody is their own teacher.
- A name that's sent again just as it's saved isn't changed, so it's accepted even with an invisible
  character.
- A name has at most 200 characters, and a note 2,000. A skill holds 50,000 lessons and 500
  variations, of which one teacher may record 10,000 and 100.
