# Ropesight

A silent, full-screen trainer for change ringing. SPEC.md says what it is for.
