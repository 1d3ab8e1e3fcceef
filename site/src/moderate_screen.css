a, .shut-out { white-space: normal; overflow-wrap: anywhere }
.shut-out { display: grid; gap: .75rem; margin: 0; padding: 0; list-style: none }
.shut-out li { margin: 0 }
.shut-out button { margin-top: .25rem }
