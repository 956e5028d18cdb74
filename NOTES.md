# Notes

## Open questions
None so far.

## Rules that must always hold
1. Once a total has been reported, no later startup reports a smaller one.
2. An interrupted increment counts fully or not at all, and that choice never changes afterward.
3. No energy is made up: a total only grows by what was added to it.
4. A sector whose erase was interrupted is erased again before use.
5. However often the power fails, the meter starts once the power stays on.
6. Thousands of increments fit between erases.
7. A startup makes only a few reads, however much has been counted.
