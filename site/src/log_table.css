#log { grid-template-columns: minmax(0, 1fr); margin-top: 16px; outline: none }
