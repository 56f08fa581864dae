.mass { display: inline-flex; flex-direction: row-reverse; align-items: center; gap: 8px; vertical-align: middle; font-weight: 600 }
.token { width: 26px }
.count { width: 4.6em }

form { display: grid; grid-template-columns: minmax(0, 1fr) auto; gap: 8px; align-items: end }
form button { align-self: end }
