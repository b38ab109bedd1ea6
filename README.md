# gate

A Stet package that admits threads together whenever their operations commute. SPEC.md describes it, and NOTES.md lists its rules.
