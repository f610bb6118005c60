# Notes

## Open questions
- **What do the logs look like?** SPEC.md doesn't say. A record is taken to be one line, such as
  `@1042 boot=3 mode=ASCENT pitch=1.25`, whose number is the bench's control cycle.
- **Do two computers "agree" field by field, or as whole records?** As whole records, which blames
  less. If A is alone on one field and B on another, no two agree, and nobody is blamed.

## Rules that must always hold
1. A log that's merely slow to flush is never accused of a wrong value.
2. Only records from the same cycle are compared.
3. Each cycle gets one verdict.
4. A computer is blamed only when the other two agree and it differs from both.
5. Every disagreement is saved with the cycles around it, and names the odd one out if there is one.
6. A computer that drops out or reboots doesn't stop the other two from being compared, and it's
   compared again when it rejoins.
