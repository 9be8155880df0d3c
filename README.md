# truckload

Fits a day's pallets into as few trucks as possible. SPEC.md has the brief, and NOTES.md the rules.
