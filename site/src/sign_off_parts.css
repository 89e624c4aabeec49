p, .alert, .decisions { margin-block: 0 }
.decisions { font-size: .9rem; overflow-wrap: anywhere }
q { display: block; font-style: italic; white-space: pre-line }
.faults { margin: .2rem 0 0; padding-inline-start: 1.2rem }
