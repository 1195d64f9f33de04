# dispatch
A Stet package that divides electricity demand among generators and flexible loads, by finding the price at which their responses balance. SPEC.md describes it, and NOTES.md has its rules.
