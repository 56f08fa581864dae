form { display: grid; gap: 10px }
form button { width: 100% }

.checks { margin: 0; padding: 0; list-style: none }
.checks li { display: flex; align-items: center; justify-content: space-between; margin: 0 }
.checks .stray { padding-bottom: 4px }

/* In one column, it follows the first two runs. */
@media screen and (max-width: 760px) {
  .check-run { order: 1 }
}
