# Notes

## Open questions
SPEC.md is a brief, so these were decided here. The owner may want other answers.

- **When is a sensor stuck?** When it gives exactly the same reading for an hour, or for the time
  that the user chooses. One that's frozen but flickers in its last digit isn't caught.
- **Should one stuck inlet sensor stop the advice for a whole hall?** It does, since nobody knows how
  hot that rack was.
- **How well does sealing work?** No log can say. The default is that it removes 80% of the heat
  that leaks.
- **Can a hall have several supply sensors?** A run has one. Run each cooling zone on its own.

## Rules that must always hold
1. A rack's degree-minutes are exactly what I'd get by adding up its readings one at a time.
2. A stuck sensor is reported, and is never the reason that I'm told to use warmer air.
3. At a suggested supply temperature, no rack's predicted inlet is above its limit, at any moment of
   the log.
4. Sealing is never credited with more than it could do: it can't make an inlet colder than the
   supply air, and it does nothing for a rack whose leak wasn't measured.
5. The racks that hold the supply temperature down the most are the first that I'm told to seal.
6. A log that's damaged or misaligned, or that leaves out a rack, is refused. I never get advice
   from a part of it.
