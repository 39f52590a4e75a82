# mixins

An interpreter for a small object language in which dishes and customer changes are stacked as
mixins. SPEC.md has the brief, and NOTES.md the rules.
