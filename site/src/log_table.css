#log { grid-template-columns: minmax(0, 1fr); margin-top: 16px; outline: none }

.actions { display: flex; align-items: center; justify-content: end; gap: 2px }

/* Names and lists of weights can be long, and mustn't push the buttons out of sight. */
#log :global(:is(td, th)) { white-space: normal }
#log :global(td b) { display: block; min-width: 6em; overflow-wrap: anywhere }
#log :global(td .note) { max-width: 15em }
