# Notes

## Rules that must always hold
1. Whoever I'm told to ask has permission for that very skill, has an unbroken recorded line in the
   variation that I asked about, and is available.
2. I'm told of the nearest teacher who isn't my own learner. If there's none, I'm told of my nearest
   own learner who can teach.
3. Each available teacher counts once, however many people taught them, so the elder is never told
   that a skill is safe when it depends on one teacher.
4. Unless the elder has admitted me, I can't see a restricted skill or tell that it exists. It
   changes nothing in what I'm told.
5. Nobody but the elder can join a line on their own word, give themselves permission, or record a
   lesson in another's name.
6. No lesson that I record as a teacher names the elder as my learner (403 `elders_lesson`), or
   makes my own line unbroken in a variation where it's broken at that moment (403 `own_line`). If I
   change a lesson's teacher, learner or variation, it's refused just as a new lesson of mine would
   be, going by the records without the old one. The elder may record or correct any of these.
7. Only whoever withdrew a permission, or the elder, can bring it back.
8. No variation ever comes from itself, and no skill ever needs itself, even when two changes arrive
   at once.
9. My path has each skill that I may see once, after all that it needs there, and never calls one
   ready while I haven't learned one that it directly needs there.
10. A lesson's correction is saved whole or not at all, and changes no other lesson. Every line is
    then what it would be if the lesson had been entered that way.
11. `/line`, `/nearest`, the path, `/at-risk` and the lists of lessons and skills never give me 200
    for a craft that doesn't exist, or for a query name that they don't take.
12. Repeating a request within a day, with the same key, never ends a token.
13. Every sample is invented. No real person or real teaching is in this project.

## Other rules
### Lessons and variations
- Only who taught whom decides whether a line is unbroken. Dates don't.
- The elder records the past, so her lessons, variations and permissions aren't checked against
  anyone's permission, line or admission.
- A teacher needs permission to record, correct, remove or withdraw anything, but needn't be
  available.
- A teacher's lesson is in a variation where their own line is unbroken. A variation that they add
  has them as its source, and is based on such a one.
- In a restricted skill, a teacher gives lessons and permission only to those who are admitted.
- A lesson or its correction gets 400 if its teacher is its learner, or else if its date hasn't
  begun anywhere, and then 404 for an unknown person or variation. A teacher's is then refused over
  name, permission, line and admission, then as `elders_lesson`, and then as `own_line`. A quota
  comes last, and refuses no correction.
- Anyone who may not remove a lesson gets the same answer on correcting it, whatever the body says.
- A teacher may correct their lesson's date and note even if they couldn't record that lesson today.
- A corrected lesson keeps its `id`, its `recorded_at` and its place in the list.
- Every answer follows a correction or a removal at once, even where that breaks a line. No other
  record changes with it, and no history is kept.
- If the elder really changes a lesson's teacher, learner or variation, or a variation's source or
  base, she becomes its `recorded_by`. It then leaves its teacher's quota, and they can no longer
  correct or remove it. Otherwise `recorded_by` stays.
- A variation's correction gets 404 for an unknown person or a base that isn't in this skill, and
  then 409 `based_on_itself` for a loop. A refused one changes nothing.
- A skill can be removed only while it has no variations, and a variation only while it has no
  lessons and nothing is based on it.

### Permissions
- The elder has permission for each skill that she names, until she withdraws it. She counts as one
  of its teachers only where she's in a line.
- A teacher gives permission only to someone who has none, and whom they've taught in a variation
  where their own line is unbroken.
- The elder's word replaces any teacher's. Once she gives or withdraws a permission, only she can
  change it, even if a teacher had done the same.
- A withdrawal stays in `/permissions`, with `is_standing` false and whoever made it as `decided_by`.
  Any other teacher who gives it back gets 409 `withdrawn_by_elder` or `withdrawn_by_teacher`, after
  every other refusal. A teacher who withdraws it again gets 404 if it was a teacher's, as for a
  permission that isn't on record, and 403 if it was the elder's. The lessons and permissions that
  its person gave stand.

### Whom to ask
- "Nearest" and `lessons_away` go by the fewest lessons between two people in that variation, going
  up or down the line. So a fellow learner is two away. If no lessons join us, `lessons_away` is null.
- Someone is my own learner in a variation if its lessons lead down from me to them, by any number
  of steps, and none lead down from them to me.
- Of teachers who are equally near, or whom no lessons join to me, the one who has taught me directly
  in the most skills of this craft is suggested. Then it's the one fewest lessons below the source,
  and then the one who was added first.
- In that count, a skill counts once, for a lesson in any of its variations, even on a broken line.
  It counts only if both the caller and I may see it. That goes for the skill that's asked about too.

### Needs and the path
- A need gets 404 unless both skills are of one craft, and then 409 for a loop. Saying it again
  changes nothing, and taking back one that isn't there gets 404.
- Removing a skill removes its admissions, its permissions and the needs that name it. What needed
  it doesn't take over its needs.
- Each place in a path goes to a skill whose needs are all listed already. Of several, it goes to the
  one that `GET /skills` lists first. An entry's `needs` are in the path's order.
- A variation is learned if the person is its source, or has given or had a lesson in it, even on a
  broken line. A skill is `learned` if any of its variations is. Otherwise it's `ready` if each skill
  in its `needs` is learned, whatever those need in turn, and `waiting` if not.
- A skill's `needed_by` in `/at-risk` has each skill once, in the order of `GET /skills`, whether or
  not that one is at risk.

### Requests, names and limits
- A query's unknown name is refused after a hidden skill's 404 and the report's 403, and before the
  query's values are looked at.
- An `Idempotency-Key` belongs to whoever sent it, and only a write that was done uses it up. A
  refused one is judged afresh if it's sent again.
- Once a token is ended or replaced, a request that came with it and is still waiting gets 401. One
  that's already being carried out may finish, and so may one whose permission or admission ends.
- Names of crafts, of a craft's skills and of a skill's variations are unique, whatever their case.
  People may share a name.
- Every member sees the names of all crafts and people, even a craft whose skills are all
  restricted. So those names shouldn't hold anything restricted.
- A name that's sent again just as it's saved isn't changed, so it's accepted even with an invisible
  character. Renaming a person or craft gets a bad name's 400 before a missing one's 404.
- A name has at most 200 characters, and a note 2,000. A skill holds 50,000 lessons and 500
  variations, of which one teacher may record 10,000 and 100.
