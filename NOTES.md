# Notes

## Open questions for the owner
SPEC.md is silent on these. Each has the answer that the service gives today.

- **Where does a line begin?** At the person whom the elder names as a variation's source. A
  teacher's own variation branches from one that they carry, and its line runs back through that one.
- **What is "nearest"?** The fewest lessons between two people in that variation, going up or down
  the line. So a fellow learner is two away, and one's own learner is one away.
- **When a teacher's permission is withdrawn, what happens to their learners?** Nothing. The lessons
  and permissions that they gave stand until someone removes them.
- **Do dates decide whether a line is unbroken?** No. Old lessons often have no date, and a teacher's
  first lessons may be recorded late, so only who taught whom counts.
- **Should a craft be hidden when all of its skills are restricted?** It isn't. Every member sees the
  names of all crafts and people, so those names shouldn't hold anything restricted.

## Rules that must always hold
1. Whoever I'm told to ask has permission for that very skill, has an unbroken recorded line in the
   variation that I asked about, and is available.
2. If someone could teach me, I'm told of them, and of nobody farther away first.
3. Each available teacher counts once, however many people taught them, so the elder is never told
   that a skill is safe when it depends on one teacher.
4. Unless the elder has admitted me, I can't see a restricted skill or tell that it exists.
5. Nobody but the elder can put themselves in a line, give themselves permission, record a lesson in
   another's name, or bring back a permission that she withdrew.
6. Every sample is invented. No real person or real teaching is in this project.
