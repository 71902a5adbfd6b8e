# The Council Has the Floor

A broker for a council's text meetings, over TCP. SPEC.md describes it.
