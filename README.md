# visits

Gathers recurring maintenance jobs into as few client visits as it can. SPEC.md describes it.
